// The route that gives an operator the results of a closed study.
import json { Json }
import server/http { Request, SignedIn }
import server/verbs { Verbs }
import ./access
import ./figures { Demand, FollowThrough, PayingLater }
import ./plans { Plan }
import ./sheets { Visit }
import ./state { database }

pub fn add_routes(edit router: http.Router<Text>) {
  router.read("GET /studies/:study/report", show)
}

// Each household is `counted`, `flagged` or `unanswered`.
data PlanReport {
  plan: Text,
  weeks: Int,
  counted: Int,
  flagged: Int,
  unanswered: Int,
  demand: Demand,
  paying_later: PayingLater,
}

data Report is Json {
  study: Text,
  currency: Text,
  households: Int,
  plans: List<PlanReport>,
  follow_through: FollowThrough,
}

fn plan_report(plan: Plan, visits: [Visit], households: Int) -> PlanReport {
  counted = figures.count_sealed(visits)
  PlanReport {
    plan: plan.code,
    weeks: plan.weeks,
    counted,
    flagged: visits.size - counted,
    unanswered: households - visits.size,
    demand: figures.demand(plan, visits),
    paying_later: figures.paying_later(plan, visits),
  }
}

fn show(caller: SignedIn<Text>, request: Request, study: Str) -> Report {
  database.read(request, state => {
    viewer = access.viewer_for(state, caller, study)
    viewer.require_operator()
    viewer.study.require_closed()

    households = state.households.keys_in(:under(study))
    var plans = List<PlanReport>()
    for plan in viewer.study.plans {
      var visits = List<Visit>()
      for (_, household) in households {
        stored = state.sheets.get((study, household, plan.code)) else continue
        visits.push(viewer.unsealed(stored).latest)
      }

      plans.push(plan_report(plan, visits, households.size))
    }

    outcomes = households.map(key => {
      draw = viewer.draw(state.draws.get(key) else panic("closing draws for every household"))
      (draw.outcome, viewer.followed_through(state, key.1))
    })

    Report {
      study: viewer.study.name,
      currency: viewer.study.currency,
      households: households.size,
      plans,
      follow_through: figures.follow_through(outcomes),
    }
  })
}
