// The route that gives an operator the results of a closed study.
import json { Json }
import server/http { Request, SignedIn }
import server/verbs { Verbs }
import ./access { Viewer }
import ./evidence { Scope }
import ./figures { Demand, FollowThrough, PayingLater }
import ./plans { Plan }
import ./queries
import ./sheets { Visit }
import ./state { database, State, Study }

pub fn add_routes(edit router: http.Router<Text>) {
  router.read("GET /studies/:study/report", show)
}

// Each household is `counted`, `flagged` or `unanswered`.
pub data PlanReport {
  plan: Text,
  weeks: Int,
  counted: Int,
  flagged: Int,
  unanswered: Int,
  demand: Demand,
  paying_later: PayingLater,
}

pub data Report is Json {
  study: Text,
  currency: Text,
  households: Int,
  plans: List<PlanReport>,
  follow_through: FollowThrough,
}

fn show(caller: SignedIn<Text>, request: Request, study: Str, scope: Scope) -> Report {
  shown =
    database.read(request, state => report(state, access.viewer_for(state, caller, study), scope))
  queries.require_only(request, queries.names_in<Scope>)  // Every other refusal comes first.
  shown
}

pub fn report(state: State, viewer: Viewer, scope: Scope) -> Report {
  claim succeeds
    == (viewer.role is :operator
      and viewer.study.lottery.closed_at is not none
      and evidence.is_known(state, viewer.study_id(), scope))

  // It's made from all of the study's or the group's households, each once, and from nobody else's.
  spec keys = evidence.saved_households(state, viewer.study_id(), scope)
  claim if succeeds { result.is_made_from(state, viewer.study, keys) }

  viewer.require_operator()
  viewer.study.require_closed()
  gather(state, viewer, evidence.households_in(state, viewer, scope))
}

fn gather(state: State, viewer: Viewer, households: [(Text, Text)]) -> Report {
  proved require viewer.role is :operator and viewer.study.lottery.is_closed()
  proved require every key in households { key.0 == viewer.study_id() }

  claim result.is_made_from(state, viewer.study, households)

  plans = viewer.study.plans.map(plan => {
    plan_report(plan, evidence.latest_visits(state, viewer, households, plan.code), households.size)
  })

  Report {
    study: viewer.study.name,
    currency: viewer.study.currency,
    households: households.size,
    plans,
    follow_through: figures.follow_through(evidence.draw_results(state, viewer, households)),
  }
}

spec fn Report.is_made_from(self, state: State, study: Study, keys: [(Text, Text)]) -> Bool {
  @study == study.name
    and @currency == study.currency
    and @households == keys.size
    and @plans.size == study.plans.size
    and @follow_through == figures.follow_through(evidence.saved_results(state, keys))
    and every i, plan in study.plans {
      @plans[i].is_made_from(plan, evidence.saved_visits(state, keys, plan.code), keys.size)
    }
}

fn plan_report(plan: Plan, visits: [Visit], households: Int) -> PlanReport {
  claim result.is_made_from(plan, visits, households)

  counted = figures.count_sealed(visits)
  PlanReport {
    plan: plan.code,
    weeks: plan.weeks,
    counted,
    flagged: visits.size - counted,
    unanswered: households - visits.size,
    demand: figures.demand(plan, visits),
    paying_later: figures.paying_later(plan, visits),
  }
}

spec fn PlanReport.is_made_from(self, plan: Plan, visits: [Visit], households: Int) -> Bool {
  @plan == plan.code
    and @weeks == plan.weeks
    and @counted == figures.unflagged(visits)
    and @flagged == visits.count(visit => visit.flagged.size > 0)
    and @counted + @flagged + @unanswered == households
    and @demand == figures.demand(plan, visits)
    and @paying_later == figures.paying_later(plan, visits)
}
