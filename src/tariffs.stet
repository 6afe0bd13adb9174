// The route that shows an operator what each of a plan's prices would earn.
import error
import json { Json }
import server/http { Later, Request, SignedIn }
import server/verbs { Verbs }
import ./access { Viewer }
import ./earnings { Assumptions, Earnings }
import ./figures
import ./plans { Plan }
import ./report { Scope }
import ./state { database, State }

pub fn add_routes(edit router: http.Router<Text>) {
  router.read("GET /studies/:study/tariffs/:plan", show)
}

pub data TariffsView is Json { plan: Text, households: Int, up_front: Earnings, weekly: Earnings }

fn show(
  caller: SignedIn<Text>,
  request: Request,
  study: Str,
  plan: Str,
  scope: Scope,
  query: Later<Assumptions>,
) -> TariffsView {
  database.read(request, state => {
    tariffs_view(state, access.viewer_for(state, caller, study), plan, scope, query)
  })
}

// The operator's figures are read last, so that every other refusal comes before theirs.
pub fn tariffs_view(
  state: State,
  viewer: Viewer,
  plan_code: Str,
  scope: Scope,
  query: Later<Assumptions>,
) -> TariffsView {
  viewer.require_operator()
  viewer.study.require_closed()
  plan = error.found(viewer.study.plan(plan_code))
  households = report.households_in(state, viewer, scope)
  gather(state, viewer, plan, households, query.read())
}

fn gather(
  state: State,
  viewer: Viewer,
  plan: Plan,
  households: [(Text, Text)],
  assumed: Assumptions,
) -> TariffsView {
  proved require viewer.role is :operator and viewer.study.lottery.is_closed()
  proved require every key in households { key.0 == viewer.study_id() }

  visits = report.latest_visits(state, viewer, households, plan.code)
  drew_plan = households.filter(key => {
    draw = viewer.draw(state.draws.get(key) else panic("closing draws for every household"))
    viewer.study.plans[draw.place.plan].code == plan.code
  })

  offers = figures.follow_through(report.outcomes(state, viewer, drew_plan))
  TariffsView {
    plan: plan.code,
    households: households.size,
    up_front: earnings.earnings(plan, :up_front, visits, households.size, offers.up_front, assumed),
    weekly: earnings.earnings(plan, :weekly, visits, households.size, offers.weekly, assumed),
  }
}
