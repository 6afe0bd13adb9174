// The route that gives an operator the results of a closed study.
import error
import json { Json }
import server/http { Request, SignedIn }
import server/verbs { Verbs }
import ./access { Viewer }
import ./draws { DrawResult, Outcome }
import ./figures { Demand, FollowThrough, PayingLater }
import ./plans { Plan }
import ./queries
import ./sheets { Visit }
import ./state { database, peek, State, Study }

pub fn add_routes(edit router: http.Router<Text>) {
  router.read("GET /studies/:study/report", show)
}

// Each household is `counted`, `flagged` or `unanswered`.
pub data PlanReport {
  plan: Text,
  weeks: Int,
  counted: Int,
  flagged: Int,
  unanswered: Int,
  demand: Demand,
  paying_later: PayingLater,
}

pub data Report is Json {
  study: Text,
  currency: Text,
  households: Int,
  plans: List<PlanReport>,
  follow_through: FollowThrough,
}

// An empty `group` is one that nobody is in, and doesn't stand for the whole study.
pub data Scope { group: Text? }
pub Scope is http.Query { null_is_none = false }

fn show(caller: SignedIn<Text>, request: Request, study: Str, scope: Scope) -> Report {
  shown =
    database.read(request, state => report(state, access.viewer_for(state, caller, study), scope))
  queries.require_only(request, queries.names_in<Scope>)  // Every other refusal comes first.
  shown
}

pub fn report(state: State, viewer: Viewer, scope: Scope) -> Report {
  claim succeeds
    == (viewer.role is :operator
      and viewer.study.lottery.closed_at is not none
      and is_known(state, viewer.study_id(), scope))

  // It's made from all of the study's or the group's households, each once, and from nobody else's.
  claim if succeeds {
    result.is_made_from(state, viewer.study, saved_households(state, viewer.study_id(), scope))
  }

  viewer.require_operator()
  viewer.study.require_closed()
  gather(state, viewer, households_in(state, viewer, scope))
}

// Returns the keys of the households to count. A group that has none gets 404.
pub fn households_in(state: State, viewer: Viewer, scope: Scope) -> List<(Text, Text)> {
  claim succeeds == is_known(state, viewer.study_id(), scope)
  claim if succeeds { result == saved_households(state, viewer.study_id(), scope) }
  claim if succeeds {
    every key in result { key.0 == viewer.study_id() }
  }

  everyone = state.households.keys_in(:under(viewer.study_id()))
  group = scope.group else return everyone
  members = everyone.filter(key => {
    viewer.household(state.households.get(key) else panic("a listed key has a row")).group == group
  })

  if members.is_empty() { fail error.not_found() }
  members
}

pub spec fn saved_households(state: State, study_id: Str, scope: Scope) -> [(Text, Text)] {
  everyone = state.households.keys_in(:under(study_id))
  match scope.group {
    some(group) => everyone.filter(key => peek(state.households.row(key))?.group == group)
    none => everyone
  }
}

pub spec fn is_known(state: State, study_id: Str, scope: Scope) -> Bool {
  scope.group is none or saved_households(state, study_id, scope).size > 0
}

fn gather(state: State, viewer: Viewer, households: [(Text, Text)]) -> Report {
  proved require viewer.role is :operator and viewer.study.lottery.is_closed()
  proved require every key in households { key.0 == viewer.study_id() }

  claim result.is_made_from(state, viewer.study, households)

  plans = viewer.study.plans.map(plan => {
    plan_report(plan, latest_visits(state, viewer, households, plan.code), households.size)
  })

  Report {
    study: viewer.study.name,
    currency: viewer.study.currency,
    households: households.size,
    plans,
    follow_through: figures.follow_through(draw_results(state, viewer, households)),
  }
}

spec fn Report.is_made_from(self, state: State, study: Study, keys: [(Text, Text)]) -> Bool {
  @study == study.name
    and @currency == study.currency
    and @households == keys.size
    and @plans.size == study.plans.size
    and @follow_through == figures.follow_through(saved_results(state, keys))
    and every i, plan in study.plans {
      @plans[i].is_made_from(plan, saved_visits(state, keys, plan.code), keys.size)
    }
}

fn plan_report(plan: Plan, visits: [Visit], households: Int) -> PlanReport {
  claim result.is_made_from(plan, visits, households)

  counted = figures.count_sealed(visits)
  PlanReport {
    plan: plan.code,
    weeks: plan.weeks,
    counted,
    flagged: visits.size - counted,
    unanswered: households - visits.size,
    demand: figures.demand(plan, visits),
    paying_later: figures.paying_later(plan, visits),
  }
}

spec fn PlanReport.is_made_from(self, plan: Plan, visits: [Visit], households: Int) -> Bool {
  @plan == plan.code
    and @weeks == plan.weeks
    and @counted == figures.unflagged(visits)
    and @flagged == visits.count(visit => visit.flagged.size > 0)
    and @counted + @flagged + @unanswered == households
    and @demand == figures.demand(plan, visits)
    and @paying_later == figures.paying_later(plan, visits)
}

pub fn latest_visits(
  state: State,
  viewer: Viewer,
  households: [(Text, Text)],
  plan: Str,
) -> List<Visit> {
  proved require viewer.role is :operator and viewer.study.lottery.is_closed()

  claim result == saved_visits(state, households, plan)

  var visits = List<Visit>()
  for done, (study, household) in households {
    invariant visits == saved_visits(state, households[..done], plan)

    stored = state.sheets.get((study, household, plan)) else continue
    visits.push(viewer.unsealed(stored).latest)
  }

  visits
}

// The last visit of each household that has answered the plan.
pub spec fn saved_visits(state: State, households: [(Text, Text)], plan: Str) -> [Visit] {
  households.filter_map(key => peek(state.sheets.row((key.0, key.1, plan)))?.latest)
}

pub fn draw_results(state: State, viewer: Viewer, households: [(Text, Text)]) -> List<DrawResult> {
  proved require every key in households { key.0 == viewer.study_id() }

  claim result == saved_results(state, households)

  households.map(key => {
    draw = viewer.draw(state.draws.get(key) else panic("closing draws for every household"))
    DrawResult { outcome: draw.outcome, followed_through: viewer.followed_through(state, key.1) }
  })
}

// Each household's outcome, and the last word on whether it followed through.
pub spec fn saved_results(state: State, households: [(Text, Text)]) -> [DrawResult] {
  households.map(key => DrawResult {
    outcome: peek(state.draws.row(key))?.outcome else Outcome.unanswered,
    followed_through: peek(state.follow_ups.row(key))?.followed_through,
  })
}
