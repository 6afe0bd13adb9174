// The route that shows an operator what each of a plan's prices would earn.
import error
import json { Json }
import server/http { Later, Request, SignedIn }
import server/verbs { Verbs }
import ./access { Viewer }
import ./earnings { Assumptions, Earnings }
import ./evidence { Scope }
import ./plans { Payment, Plan, Price }
import ./queries
import ./state { database, peek, State, Study }

pub fn add_routes(edit router: http.Router<Text>) {
  router.read("GET /studies/:study/tariffs/:plan", show)
}

pub data TariffsView is Json { plan: Text, households: Int, up_front: Earnings, weekly: Earnings }

fn show(
  caller: SignedIn<Text>,
  request: Request,
  study: Str,
  plan: Str,
  scope: Scope,
  query: Later<Assumptions>,
) -> TariffsView {
  shown = database.read(request, state => {
    tariffs_view(state, access.viewer_for(state, caller, study), plan, scope, query)
  })

  // Every other refusal comes first.
  queries.require_only(request, queries.names_in<Scope> + queries.names_in<Assumptions>)
  shown
}

// The operator's figures are read last, so that every other refusal comes before theirs.
pub fn tariffs_view(
  state: State,
  viewer: Viewer,
  plan_code: Str,
  scope: Scope,
  query: Later<Assumptions>,
) -> TariffsView {
  claim if succeeds {
    viewer.role is :operator and viewer.study.lottery.closed_at is not none
  }

  // It's made from all of the study's or the group's households, each once, and from nobody else's.
  spec keys = evidence.saved_households(state, viewer.study_id(), scope)
  claim if succeeds {
    viewer.study.plan(plan_code) is some(asked)
      and query.read() returns assumed
      and result.is_made_from(state, viewer.study, asked, keys, assumed)
  }

  // The harm, from the operator's side: they're told that a price is safe, when nobody has paid as
  // much. This goes by the saved offers and follow-ups, and not by any count or share of them.
  claim if succeeds and query.read() returns assumed and assumed.take_up is none {
    result.suggests_only_what_was_paid(state, viewer.study, keys)
  }

  viewer.require_operator()
  viewer.study.require_closed()
  plan = error.found(viewer.study.plan(plan_code))
  households = evidence.households_in(state, viewer, scope)
  gather(state, viewer, plan, households, query.read())
}

fn gather(
  state: State,
  viewer: Viewer,
  plan: Plan,
  households: [(Text, Text)],
  assumed: Assumptions,
) -> TariffsView {
  proved require viewer.role is :operator and viewer.study.lottery.is_closed()
  proved require every key in households { key.0 == viewer.study_id() }

  claim result.is_made_from(state, viewer.study, plan, households, assumed)
  claim if assumed.take_up is none {
    result.suggests_only_what_was_paid(state, viewer.study, households)
  }

  visits = evidence.latest_visits(state, viewer, households, plan.code)
  drawn = evidence.drawn_for(state, viewer, households, plan.code)
  results = evidence.draw_results(state, viewer, drawn)
  prove every way: Payment, suggested: Price? {
    if earnings.is_backed(suggested, results, way) {
      was_paid(state, viewer.study, households, plan.code, way, suggested)
    }
  }

  TariffsView {
    plan: plan.code,
    households: households.size,
    up_front: earnings.earnings(plan, :up_front, visits, households.size, results, assumed),
    weekly: earnings.earnings(plan, :weekly, visits, households.size, results, assumed),
  }
}

spec fn TariffsView.is_made_from(
  self,
  state: State,
  study: Study,
  plan: Plan,
  keys: [(Text, Text)],
  assumed: Assumptions,
) -> Bool {
  visits = evidence.saved_visits(state, keys, plan.code)
  drawn = evidence.saved_drawn_for(state, study, keys, plan.code)
  results = evidence.saved_results(state, drawn)
  @plan == plan.code
    and @households == keys.size
    and @up_front == earnings.earnings(plan, :up_front, visits, keys.size, results, assumed)
    and @weekly == earnings.earnings(plan, :weekly, visits, keys.size, results, assumed)
}

spec fn TariffsView.suggests_only_what_was_paid(
  self,
  state: State,
  study: Study,
  keys: [(Text, Text)],
) -> Bool {
  was_paid(state, study, keys, @plan, :up_front, @up_front.cheapest)
    and was_paid(state, study, keys, @plan, :up_front, @up_front.most_profit)
    and was_paid(state, study, keys, @plan, :weekly, @weekly.cheapest)
    and was_paid(state, study, keys, @plan, :weekly, @weekly.most_profit)
}

// Whether one of these households followed through on the plan, paying this way, at the suggested
// price or higher.
spec fn was_paid(
  state: State,
  study: Study,
  keys: [(Text, Text)],
  plan: Str,
  way: Payment,
  suggested: Price?,
) -> Bool {
  price = suggested else return true
  any key in keys {
    peek(state.follow_ups.row(key))?.followed_through == true
      and peek(state.draws.row(key)) is some(draw)
      and study.plans.get(draw.place.plan)?.code == plan
      and match draw.outcome {
        :up_front(paid) => way is :up_front and paid >= price
        :weekly(paid) => way is :weekly and paid >= price
        :unanswered | :declined => false
      }
  }
}
