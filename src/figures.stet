// The figures of the operator's report. Demand and premiums come from counting the choices on rows
// that households were really asked, so no price is ever estimated, and they leave a flagged visit
// out whole.
import ./answers { Choice }
import ./draws { Outcome }
import ./plans { Money, Plan, Price, Row }
import ./sheets { Visit }

pub type Share = Decimal(4)

// Returns none if there's nobody to take a share of.
pub fn share(part: Int, whole: Int) -> Share? {
  require 0 <= part <= whole

  if whole == 0 {
    none
  } else {
    Share.from_ratio(part, whole, :half_even) else panic("a share is at most 1")
  }
}

pub fn count_sealed(visits: [Visit]) -> Int { visits.count(visit => visit.flagged.is_empty()) }

fn count_choosing(visits: [Visit], at: Int, choice: Choice) -> Int {
  visits.count(visit => visit.flagged.is_empty() and visit.choices.get(at) == choice)
}

pub data Point { price: Price, buyers: Int, share: Share? }
pub data Demand { up_front: List<Point>, weekly: List<Point> }

// `visits` has each household's latest for the plan.
pub fn demand(plan: Plan, visits: [Visit]) -> Demand {
  claim result.up_front.size == plan.up_front.size and result.weekly.size == plan.weekly.size
  claim every i in 0..plan.up_front.size {
    is_true_point(result.up_front[i], plan, visits, i, :up_front)
  }

  claim every i in 0..plan.weekly.size {
    is_true_point(result.weekly[i], plan, visits, plan.up_front.size + i, :weekly)
  }

  Demand {
    up_front: curve(plan.up_front, visits, 0, :up_front),
    weekly: curve(plan.weekly, visits, plan.up_front.size, :weekly),
  }
}

fn curve(prices: [Price], visits: [Visit], first_row: Int, payment: Choice) -> List<Point> {
  List.filled_by(prices.size, step => {
    buyers = count_choosing(visits, first_row + step, payment)
    Point { price: prices[step], buyers, share: share(buyers, count_sealed(visits)) }
  })
}

// Whether the point has the price on row `at`, and counts just the unflagged households that chose
// to pay it there.
spec fn is_true_point(point: Point, plan: Plan, visits: [Visit], at: Int, payment: Choice) -> Bool {
  plan.rows().get(at) is some(row)
    and answers.price_of(row, payment) == point.price
    and point.buyers == stated(visits, at, payment)
}

spec fn stated(visits: [Visit], at: Int, choice: Choice) -> Int {
  visits.count(
    visit => visit.flagged.size == 0
      and 0 <= at < visit.choices.size
      and visit.choices[at] == choice
  )
}

pub type Percent = Decimal(2)

// What paying weekly adds to the price up front. A discount is negative, and there's no percentage
// of a price of 0.
pub data Premium { weekly: Price, total: Money, extra: Money, extra_percent: Percent? }

pub data PremiumStep { premium: Premium, chose_weekly: Int, chose_up_front: Int, declined: Int }

// `buyers` bought on at least one of the steps. `median` is the highest premium that at least half
// of them chose to pay, and is none if fewer than half paid even the lowest.
pub data PayingLater {
  up_front: Price,
  steps: List<PremiumStep>,
  buyers: Int,
  median: Premium?,
  median_is_top_step: Bool,  // If so, the ladder stopped too soon to find their limit.
}

fn premium(plan: Plan, weekly: Price) -> Premium {
  claim result.weekly == weekly and result.extra == weekly * plan.weeks - plan.either.up_front

  (total, up_front) = (weekly * plan.weeks, plan.either.up_front)
  extra = total - up_front
  extra_percent: Percent? = if up_front == 0 {
    none
  } else {
    Percent.from_ratio(100 * extra.units, up_front.units, :half_even)
      else panic("prices are bounded")
  }

  Premium { weekly, total, extra, extra_percent }
}

// This reads the ladder that offers both ways to pay.
pub fn paying_later(plan: Plan, visits: [Visit]) -> PayingLater {
  claim result.steps.size == plan.either.weekly.size
  claim every i in 0..plan.either.weekly.size {
    result.steps[i].premium.weekly == plan.either.weekly[i]
      and result.steps[i].chose_weekly
        == stated(visits, plan.up_front.size + plan.weekly.size + i, :weekly)
  }

  // The median is a premium that someone agreed to, and never a figure between two.
  claim if result.median is some(median) {
    any step in result.steps {
      step.premium == median and step.chose_weekly > 0 and 2 * step.chose_weekly >= result.buyers
    }
  }

  first_row = plan.up_front.size + plan.weekly.size
  steps = List.filled_by(plan.either.weekly.size, step => PremiumStep {
    premium: premium(plan, plan.either.weekly[step]),
    chose_weekly: count_choosing(visits, first_row + step, :weekly),
    chose_up_front: count_choosing(visits, first_row + step, :up_front),
    declined: count_choosing(visits, first_row + step, :decline),
  })

  buyers = visits.count(
    visit => visit.flagged.is_empty()
      and visit.choices[first_row..].any(choice => choice is not :decline)
  )
  median_step =
    steps.find_last_where(step => step.chose_weekly > 0 and 2 * step.chose_weekly >= buyers)
  PayingLater {
    up_front: plan.either.up_front,
    buyers,
    median: median_step.map(at => steps[at].premium),
    median_is_top_step: median_step == steps.size - 1,
    steps,
  }
}

// `share` is of all of the offers, so it can only be too low while some are `pending`.
pub data Tally { offers: Int, followed_through: Int, did_not: Int, pending: Int, share: Share? }
pub data FollowThrough { all: Tally, up_front: Tally, weekly: Tally }

// Each household's outcome comes with whether it followed through, if that's known yet.
pub fn follow_through(outcomes: [(Outcome, Bool?)]) -> FollowThrough {
  up_front = outcomes.filter(it => it.0 is :up_front(_)).map(it => it.1)
  weekly = outcomes.filter(it => it.0 is :weekly(_)).map(it => it.1)
  FollowThrough { all: tally(up_front + weekly), up_front: tally(up_front), weekly: tally(weekly) }
}

fn tally(offers: [Bool?]) -> Tally {
  followed_through = offers.count(it => it == true)
  Tally {
    offers: offers.size,
    followed_through,
    did_not: offers.count(it => it == false),
    pending: offers.count(it => it is none),
    share: share(followed_through, offers.size),
  }
}

// The harm that flags are there to prevent: a curve which says that a higher price sells more.
pub proof fn demand_never_rises(plan: Plan, visits: [Visit], step: Size) {
  require every visit in visits { visit.is_true_to(plan) }

  claim if step + 1 < plan.up_front.size {
    demand(plan, visits).up_front[step + 1].buyers <= demand(plan, visits).up_front[step].buyers
  }

  claim if step + 1 < plan.weekly.size {
    demand(plan, visits).weekly[step + 1].buyers <= demand(plan, visits).weekly[step].buyers
  }

  if step + 1 < plan.up_front.size { cheaper_row_sells_as_many(plan, visits, step, :up_front) }
  if step + 1 < plan.weekly.size {
    cheaper_row_sells_as_many(plan, visits, plan.up_front.size + step, :weekly)
  }
}

proof fn cheaper_row_sells_as_many(plan: Plan, visits: [Visit], at: Size, payment: Choice) {
  require every visit in visits { visit.is_true_to(plan) }
  require at + 1 < plan.rows().size, is_next_step(plan.rows()[at], plan.rows()[at + 1], payment)

  claim stated(visits, at + 1, payment) <= stated(visits, at, payment)
}

// Whether `row` offers just this way to pay, and `next` offers it at a higher price.
spec fn is_next_step(row: Row, next: Row, payment: Choice) -> Bool {
  match payment {
    :up_front => row.weekly is none
      and row.up_front is some(low)
      and next.up_front is some(high)
      and low < high
    :weekly =>
      row.up_front is none and row.weekly is some(low) and next.weekly is some(high) and low < high
    :decline => false
  }
}
