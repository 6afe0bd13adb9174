// Reads what the report and the tariffs are made from: which households count, what they last said,
// and what came of their draws. Each reader has a spec function that says the same for claims.
import error
import server/http
import ./access { Viewer }
import ./draws { DrawResult, Outcome }
import ./sheets { Visit }
import ./state { peek, State, Study }

// An empty `group` is one that nobody is in, and doesn't stand for the whole study.
pub data Scope { group: Text? }
pub Scope is http.Query { null_is_none = false }

// Returns the keys of the households to count. A group that has none gets 404.
pub fn households_in(state: State, viewer: Viewer, scope: Scope) -> List<(Text, Text)> {
  claim succeeds == is_known(state, viewer.study_id(), scope)
  claim if succeeds { result == saved_households(state, viewer.study_id(), scope) }
  claim if succeeds {
    every key in result { key.0 == viewer.study_id() }
  }

  everyone = state.households.keys_in(:under(viewer.study_id()))
  group = scope.group else return everyone
  members = everyone.filter(key => {
    viewer.household(state.households.get(key) else panic("a listed key has a row")).group == group
  })

  if members.is_empty() { fail error.not_found() }
  members
}

pub spec fn saved_households(state: State, study_id: Str, scope: Scope) -> [(Text, Text)] {
  everyone = state.households.keys_in(:under(study_id))
  match scope.group {
    some(group) => everyone.filter(key => peek(state.households.row(key))?.group == group)
    none => everyone
  }
}

pub spec fn is_known(state: State, study_id: Str, scope: Scope) -> Bool {
  scope.group is none or saved_households(state, study_id, scope).size > 0
}

pub fn latest_visits(
  state: State,
  viewer: Viewer,
  households: [(Text, Text)],
  plan: Str,
) -> List<Visit> {
  proved require viewer.role is :operator and viewer.study.lottery.is_closed()

  claim result == saved_visits(state, households, plan)

  var visits = List<Visit>()
  for done, (study, household) in households {
    invariant visits == saved_visits(state, households[..done], plan)

    stored = state.sheets.get((study, household, plan)) else continue
    visits.push(viewer.unsealed(stored).latest)
  }

  visits
}

// The last visit of each household that has answered the plan.
pub spec fn saved_visits(state: State, households: [(Text, Text)], plan: Str) -> [Visit] {
  households.filter_map(key => peek(state.sheets.row((key.0, key.1, plan)))?.latest)
}

pub fn draw_results(state: State, viewer: Viewer, households: [(Text, Text)]) -> List<DrawResult> {
  proved require every key in households { key.0 == viewer.study_id() }

  claim result == saved_results(state, households)

  households.map(key => {
    draw = viewer.draw(state.draws.get(key) else panic("closing draws for every household"))
    DrawResult { outcome: draw.outcome, followed_through: viewer.followed_through(state, key.1) }
  })
}

// Each household's outcome, and the last word on whether it followed through.
pub spec fn saved_results(state: State, households: [(Text, Text)]) -> [DrawResult] {
  households.map(key => DrawResult {
    outcome: peek(state.draws.row(key))?.outcome else Outcome.unanswered,
    followed_through: peek(state.follow_ups.row(key))?.followed_through,
  })
}

// The households whose drawn row is one of this plan's.
pub fn drawn_for(
  state: State,
  viewer: Viewer,
  households: [(Text, Text)],
  plan: Str,
) -> List<(Text, Text)> {
  claim result == saved_drawn_for(state, viewer.study, households, plan)

  households.filter(key => {
    draw = viewer.draw(state.draws.get(key) else panic("closing draws for every household"))
    viewer.study.plans[draw.place.plan].code == plan
  })
}

pub spec fn saved_drawn_for(
  state: State,
  study: Study,
  households: [(Text, Text)],
  plan: Str,
) -> [(Text, Text)] {
  households.filter(key => {
    peek(state.draws.row(key)) is some(draw) and study.plans.get(draw.place.plan)?.code == plan
  })
}
