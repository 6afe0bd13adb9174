// The routes that show what was drawn for each household, and record what came of its offer.
import error
import json { Json }
import server/http { Request, Response, SignedIn }
import server/private_rows { Private }
import server/verbs { Verbs }
import ./access { Viewer }
import ./draws { Draw, FollowUp }
import ./paging { Paging }
import ./plans { Money, Payment, Plans, Price }
import ./state { database, peek, State }

pub fn add_routes(edit router: http.Router<Text>) {
  router.read("GET /studies/:study/draws", list)
  router.read("GET /studies/:study/households/:household/draw", show)
  router.write("PUT /studies/:study/households/:household/follow-up", follow_up)
}

pub type OutcomeName = unanswered | declined | offered

// `price` is for each of the `payments`.
pub data OfferView { pay: Payment, price: Price, payments: Int, total: Money }

pub data DrawView is Json {
  household: Text,
  plan: Text,
  row: Int,
  outcome: OutcomeName,
  offer: OfferView?,
  contradicted: Bool,
  followed_through: Bool?,
}

// Whether the reply names the plan and the row that were drawn, and has the offer that was saved
// and no other.
spec fn DrawView.shows(self, plans: Plans, draw: Draw) -> Bool {
  plan = plans.get(draw.place.plan) else return false
  @plan == plan.code
    and @row == draw.place.row + 1
    and @contradicted == draw.is_contradicted
    and match draw.outcome {
      :up_front(price) => @outcome is :offered
        and @offer is some(offer)
        and offer.pay is :up_front
        and offer.price == price
        and offer.payments == 1
        and offer.total == price
      :weekly(price) => @outcome is :offered
        and @offer is some(offer)
        and offer.pay is :weekly
        and offer.price == price
        and offer.payments == plan.weeks
        and offer.total == price * plan.weeks
      :unanswered => @outcome is :unanswered and @offer is none
      :declined => @outcome is :declined and @offer is none
    }
}

// The harm, from the household's side: the reply's offer is one that it didn't choose, or isn't at
// the price on the row that the reply names. This goes by the reply and the saved answers alone.
spec fn DrawView.offers_only_what_was_chosen(self, state: State, study_id: Str) -> Bool {
  offer = @offer else return true
  study = peek(state.studies.row(study_id)) else return false
  sheet = peek(state.sheets.row((study_id, @household, @plan))) else return false
  any plan in study.plans {
    plan.code == @plan and plan.rows().get(@row - 1) is some(row) and match offer.pay {
      :up_front =>
        sheet.latest.choices.get(@row - 1) is some(:up_front) and row.up_front == offer.price
      :weekly => sheet.latest.choices.get(@row - 1) is some(:weekly) and row.weekly == offer.price
    }
  }
}

// Every route that shows a draw makes its reply here.
pub fn draw_view(state: State, viewer: Viewer, household: Str) -> DrawView {
  spec key = (viewer.study_id(), household)
  claim succeeds == (viewer.study.lottery.is_closed() and state.draws.row(key) is not none)
  claim if succeeds {
    result.household == household
      and peek(state.draws.row(key)) is some(saved)
      and result.shows(viewer.study.plans, saved)
      and result.followed_through == peek(state.follow_ups.row(key))?.followed_through
  }

  claim if succeeds and state.is_valid() and viewer.is_current(state) {
    result.offers_only_what_was_chosen(state, viewer.study_id())
  }

  viewer.study.require_closed()
  draw = viewer.draw(error.found(state.draws.get(viewer.key(household))))
  plan = viewer.study.plans[draw.place.plan]
  (outcome, offer): (OutcomeName, OfferView?) = match draw.outcome {
    :unanswered => (:unanswered, none)
    :declined => (:declined, none)
    :up_front(price) => (:offered, OfferView { pay: :up_front, price, payments: 1, total: price })
    :weekly(price) =>
      (:offered, OfferView { pay: :weekly, price, payments: plan.weeks, total: price * plan.weeks })
  }

  DrawView {
    household,
    plan: plan.code,
    row: draw.place.row + 1,
    outcome,
    offer,
    contradicted: draw.is_contradicted,
    followed_through: viewer.followed_through(state, household),
  }
}

fn show(caller: SignedIn<Text>, request: Request, study: Str, household: Str) -> DrawView {
  database.read(
    request,
    state => draw_view(state, access.viewer_for(state, caller, study), household),
  )
}

pub data DrawsView is Json { draws: List<DrawView>, next: Text? }

fn list(caller: SignedIn<Text>, request: Request, study: Str, paging: Paging) -> DrawsView {
  database.read(
    request,
    state => draws_view(state, access.viewer_for(state, caller, study), paging),
  )
}

pub fn draws_view(state: State, viewer: Viewer, paging: Paging) -> DrawsView {
  viewer.study.require_closed()
  page = state.draws.all()
    .under(viewer.study_id())
    .page(paging.from, paging.limit, ((_, household), _) => draw_view(state, viewer, household))

  DrawsView { draws: page.items, next: page.next }
}

data NewFollowUp is Json { followed_through: Bool }

// A later follow-up replaces an earlier one, since a household may pay late.
fn follow_up(
  caller: SignedIn<Text>,
  request: Request,
  study: Str,
  household: Str,
  new: NewFollowUp,
) -> Response {
  database.write(request, caller, (state, tx) => {
    claim if succeeds {
      peek(state.follow_ups.row((study, household)))?.followed_through == new.followed_through
    }

    viewer = access.writer_for(state, tx, study)
    viewer.study.require_closed()
    draw = viewer.draw(error.found(state.draws.get(viewer.key(household))))
    if not draw.is_offer() {
      fail error.conflict("that household has no offer", code: "no_offer")
    }

    row = FollowUp {
      followed_through: new.followed_through,
      recorded_by: tx.user_id,
      recorded_at: tx.now,
    }

    state.follow_ups.put(viewer.key(household), Private(study, row))
    http.json_of(200, draw_view(state, viewer, household))
  })
}
