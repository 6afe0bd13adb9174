// The routes that show what was drawn for each household, and record what came of its offer.
import error
import json { Json }
import server/http { Request, Response, SignedIn }
import server/private_rows { Private }
import server/verbs { Verbs }
import ./access
import ./draws { Draw, FollowUp }
import ./paging { Paging }
import ./plans { Money, Plans, Price }
import ./state { database }

pub fn add_routes(edit router: http.Router<Text>) {
  router.read("GET /studies/:study/draws", list)
  router.read("GET /studies/:study/households/:household/draw", show)
  router.write("PUT /studies/:study/households/:household/follow-up", follow_up)
}

type OutcomeName = unanswered | declined | offered
type Payment = up_front | weekly

// `price` is for each of the `payments`.
data OfferView { pay: Payment, price: Price, payments: Int, total: Money }

data DrawView is Json {
  household: Text,
  plan: Text,
  row: Int,
  outcome: OutcomeName,
  offer: OfferView?,
  contradicted: Bool,
  followed_through: Bool?,
}

fn draw_view(plans: Plans, household: Str, draw: Draw, followed_through: Bool?) -> DrawView {
  // The reply has the offer that was saved, and no other.
  claim match draw.outcome {
    :up_front(price) => result.offer is some(offer)
      and offer.pay is :up_front
      and offer.price == price
      and offer.total == price
    :weekly(price) => result.offer is some(offer)
      and offer.pay is :weekly
      and offer.price == price
      and offer.payments == plans[draw.place.plan].weeks
      and offer.total == price * offer.payments
    :unanswered | :declined => result.offer is none
  }

  plan = plans[draw.place.plan]
  (outcome, offer): (OutcomeName, OfferView?) = match draw.outcome {
    :unanswered => (:unanswered, none)
    :declined => (:declined, none)
    :up_front(price) => (:offered, OfferView { pay: :up_front, price, payments: 1, total: price })
    :weekly(price) =>
      (:offered, OfferView { pay: :weekly, price, payments: plan.weeks, total: price * plan.weeks })
  }

  DrawView {
    household,
    plan: plan.code,
    row: draw.place.row + 1,
    outcome,
    offer,
    contradicted: draw.is_contradicted,
    followed_through,
  }
}

fn show(caller: SignedIn<Text>, request: Request, study: Str, household: Str) -> DrawView {
  database.read(request, state => {
    viewer = access.viewer_for(state, caller, study)
    viewer.study.require_closed()
    draw = viewer.draw(error.found(state.draws.get(viewer.key(household))))
    draw_view(viewer.study.plans, household, draw, viewer.followed_through(state, household))
  })
}

data DrawsView is Json { draws: List<DrawView>, next: Text? }

fn list(caller: SignedIn<Text>, request: Request, study: Str, paging: Paging) -> DrawsView {
  database.read(request, state => {
    viewer = access.viewer_for(state, caller, study)
    viewer.study.require_closed()
    page = state.draws.all()
      .under(study)
      .page(paging.from, paging.limit, ((_, household), stored) => {
        draw_view(
          viewer.study.plans,
          household,
          viewer.draw(stored),
          viewer.followed_through(state, household),
        )
      })

    DrawsView { draws: page.items, next: page.next }
  })
}

data NewFollowUp is Json { followed_through: Bool }

// A later follow-up replaces an earlier one, since a household may pay late.
fn follow_up(
  caller: SignedIn<Text>,
  request: Request,
  study: Str,
  household: Str,
  new: NewFollowUp,
) -> Response {
  database.write(request, caller, (state, tx) => {
    viewer = access.writer_for(state, tx, study)
    viewer.study.require_closed()
    draw = viewer.draw(error.found(state.draws.get(viewer.key(household))))
    if not draw.is_offer() {
      fail error.conflict("that household has no offer", code: "no_offer")
    }

    row = FollowUp {
      followed_through: new.followed_through,
      recorded_by: tx.user_id,
      recorded_at: tx.now,
    }

    state.follow_ups.put(viewer.key(household), Private(study, row))
    http.json_of(200, draw_view(viewer.study.plans, household, draw, new.followed_through))
  })
}
