// The figures of the operator's report. Demand and premiums come from counting the choices on rows
// that households were really asked, so no price is ever estimated, and they leave a flagged visit
// out whole.
import ./answers { buying, Choice }
import ./draws { DrawResult, Outcome }
import ./plans { Money, Payment, Plan, Price, Row }
import ./sheets { Visit }

pub type Share = Decimal(4)

// Returns none if there's nobody to take a share of.
pub fn share(part: Int, whole: Int) -> Share? {
  require 0 <= part <= whole

  claim is_share(result, part, whole)

  if whole == 0 {
    none
  } else {
    Share.from_ratio(part, whole, :half_even) else panic("a share is at most 1")
  }
}

// Whether it's as near to `part / whole` as four places allow.
spec fn is_share(given: Share?, part: Int, whole: Int) -> Bool {
  match given {
    some(it) => whole > 0 and is_nearest(it.units, 10_000 * part, whole)
    none => whole == 0
  }
}

spec fn is_nearest(rounded: Int, dividend: Int, divisor: Int) -> Bool {
  -divisor <= 2 * (rounded * divisor - dividend) <= divisor
}

pub fn count_sealed(visits: [Visit]) -> Int {
  claim result == unflagged(visits)

  visits.count(visit => visit.flagged.is_empty())
}

pub spec fn unflagged(visits: [Visit]) -> Int { visits.count(visit => visit.flagged.size == 0) }

fn count_choosing(visits: [Visit], at: Int, choice: Choice) -> Int {
  visits.count(visit => visit.flagged.is_empty() and visit.choices.get(at) == choice)
}

pub data Point { price: Price, buyers: Int, share: Share? }
pub data Demand { up_front: List<Point>, weekly: List<Point> }

// `visits` has each household's latest for the plan.
pub fn demand(plan: Plan, visits: [Visit]) -> Demand {
  claim result.up_front.size == plan.up_front.size and result.weekly.size == plan.weekly.size
  claim every step, point in result.up_front { is_true_point(point, plan, :up_front, step, visits) }
  claim every step, point in result.weekly { is_true_point(point, plan, :weekly, step, visits) }

  Demand { up_front: curve(plan, :up_front, visits), weekly: curve(plan, :weekly, visits) }
}

fn curve(plan: Plan, way: Payment, visits: [Visit]) -> List<Point> {
  prices = plan.ladder(way)
  first_row = plan.ladder_start(way)
  List.filled_by(prices.size, step => {
    buyers = count_choosing(visits, first_row + step, answers.choice_to_pay(way))
    Point { price: prices[step], buyers, share: share(buyers, count_sealed(visits)) }
  })
}

// The position among a plan's rows of a step on this way's own ladder. Claims work this out for
// themselves, so that they'd notice a slip in `Plan.ladder_start`.
pub spec fn row_at(plan: Plan, way: Payment, step: Int) -> Int {
  if way is :up_front { step } else { plan.up_front.size + step }
}

// Whether the point has the price on its row, and counts just the unflagged households that chose
// to pay it there, as a number and as a share of all the unflagged ones.
spec fn is_true_point(point: Point, plan: Plan, way: Payment, step: Int, visits: [Visit]) -> Bool {
  at = row_at(plan, way, step)
  plan.rows().get(at) is some(row)
    and answers.price_of(row, buying(way)) == point.price
    and point.buyers == stated(visits, at, buying(way))
    and is_share(point.share, point.buyers, unflagged(visits))
}

spec fn stated(visits: [Visit], at: Int, choice: Choice) -> Int {
  visits.count(
    visit => visit.flagged.size == 0
      and 0 <= at < visit.choices.size
      and visit.choices[at] == choice
  )
}

pub type Percent = Decimal(2)

// What paying weekly adds to the price up front. A discount is negative, and there's no percentage
// of a price of 0.
pub data Premium { weekly: Price, total: Money, extra: Money, extra_percent: Percent? }

pub data PremiumStep {
  premium: Premium,
  chose_weekly: Int,
  chose_up_front: Int,
  declined: Int,
  buyers_chose_weekly: Int,
}

// `buyers` never turned down the price up front, and `weekly_only` did but chose weekly on a step.
// `median` is the highest premium that at least half of the buyers chose to pay, and is none if
// there's no such step, or no buyer.
pub data PayingLater {
  up_front: Price,
  steps: List<PremiumStep>,
  buyers: Int,
  weekly_only: Int,
  median: Premium?,
  median_is_top_step: Bool,  // If so, the ladder stopped too soon to find their limit.
}

fn premium(plan: Plan, weekly: Price) -> Premium {
  claim is_true_premium(result, plan, weekly)

  (total, up_front) = (weekly * plan.weeks, plan.either.up_front)
  extra = total - up_front
  extra_percent: Percent? = if up_front == 0 {
    none
  } else {
    Percent.from_ratio(100 * extra.units, up_front.units, :half_even)
      else panic("prices are bounded")
  }

  Premium { weekly, total, extra, extra_percent }
}

spec fn is_true_premium(given: Premium, plan: Plan, weekly: Price) -> Bool {
  up_front = plan.either.up_front
  given.weekly == weekly
    and given.total == weekly * plan.weeks
    and given.extra == weekly * plan.weeks - up_front
    and match given.extra_percent {
      some(percent) =>
        up_front > 0 and is_nearest(percent.units, 10_000 * given.extra.units, up_front.units)
      none => up_front == 0
    }
}

// This reads the ladder that offers both ways to pay.
pub fn paying_later(plan: Plan, visits: [Visit]) -> PayingLater {
  claim result.up_front == plan.either.up_front
  claim result.steps.size == plan.either.weekly.size
  claim every i in 0..plan.either.weekly.size { is_true_step(result.steps[i], plan, visits, i) }
  claim result.buyers == buyers_among(plan, visits).size
  claim result.weekly_only == visits.count(visit => is_weekly_only(plan, visit))

  // The median is the highest step that half of the buyers chose, and never a figure between two.
  claim match result.median {
    some(median) => any i in 0..result.steps.size {
      result.steps[i].premium == median
        and has_half(result.steps[i], result.buyers)
        and every higher in i + 1..result.steps.size {
          not has_half(result.steps[higher], result.buyers)
        }
    }
    none => every step in result.steps { not has_half(step, result.buyers) }
  }

  claim result.median_is_top_step == has_half(result.steps[result.steps.size - 1], result.buyers)

  first_row = plan.either_start()
  rows = plan.rows()
  buyers = visits.filter(
    visit => visit.flagged.is_empty() and not turns_down(rows, visit.choices, plan.either.up_front)
  )
  weekly_only = visits.count(
    visit => visit.flagged.is_empty()
      and turns_down(rows, visit.choices, plan.either.up_front)
      and visit.choices[first_row..].has(:weekly)
  )

  prove buyers == buyers_among(plan, visits)
  steps = List.filled_by(plan.either.weekly.size, step => PremiumStep {
    premium: premium(plan, plan.either.weekly[step]),
    chose_weekly: count_choosing(visits, first_row + step, :weekly),
    chose_up_front: count_choosing(visits, first_row + step, :up_front),
    declined: count_choosing(visits, first_row + step, :decline),
    buyers_chose_weekly: count_choosing(buyers, first_row + step, :weekly),
  })

  median_step = steps.find_last_where(
    step => step.buyers_chose_weekly > 0 and 2 * step.buyers_chose_weekly >= buyers.size
  )
  PayingLater {
    up_front: plan.either.up_front,
    buyers: buyers.size,
    weekly_only,
    median: median_step.map(at => steps[at].premium),
    median_is_top_step: median_step == steps.size - 1,
    steps,
  }
}

// Whether the household declined a row that offers the plan up front for `price` or less.
fn turns_down(rows: [Row], choices: [Choice], price: Price) -> Bool {
  any at, row in rows {
    choices[at] is :decline and row.up_front is some(asked) and asked <= price
  }
}

// Whether step `i` has its row's prices, and counts just the unflagged households' choices there.
spec fn is_true_step(step: PremiumStep, plan: Plan, visits: [Visit], i: Int) -> Bool {
  at = plan.up_front.size + plan.weekly.size + i
  plan.either.weekly.get(i) is some(weekly)
    and is_true_premium(step.premium, plan, weekly)
    and step.chose_weekly == stated(visits, at, :weekly)
    and step.chose_up_front == stated(visits, at, :up_front)
    and step.declined == stated(visits, at, :decline)
    and step.buyers_chose_weekly == stated(buyers_among(plan, visits), at, :weekly)
}

spec fn buyers_among(plan: Plan, visits: [Visit]) -> [Visit] {
  visits.filter(visit => is_buyer(plan, visit))
}

spec fn is_buyer(plan: Plan, visit: Visit) -> Bool {
  visit.flagged.size == 0 and every at, row in plan.rows() {
    if row.up_front is some(price) and price <= plan.either.up_front {
      visit.choices.get(at) is not some(:decline)
    }
  }
}

spec fn is_weekly_only(plan: Plan, visit: Visit) -> Bool {
  visit.flagged.size == 0
    and not is_buyer(plan, visit)
    and any at in plan.up_front.size + plan.weekly.size..visit.choices.size {
      visit.choices[at] is :weekly
    }
}

spec fn has_half(step: PremiumStep, buyers: Int) -> Bool {
  buyers > 0 and step.buyers_chose_weekly >= buyers - step.buyers_chose_weekly
}

// `share` is of all of the offers, so it can only be too low while some are `pending`.
pub data Tally { offers: Int, followed_through: Int, did_not: Int, pending: Int, share: Share? }
pub data FollowThrough { all: Tally, up_front: Tally, weekly: Tally }

// `results` has one for each household.
pub fn follow_through(results: [DrawResult]) -> FollowThrough {
  claim is_true_tally(result.all, results, [:up_front, :weekly])
  claim is_true_tally(result.up_front, results, [:up_front])
  claim is_true_tally(result.weekly, results, [:weekly])

  FollowThrough {
    all: tally(results, [:up_front, :weekly]),
    up_front: tally(results, [:up_front]),
    weekly: tally(results, [:weekly]),
  }
}

pub fn tally(results: [DrawResult], ways: [Payment]) -> Tally {
  claim is_true_tally(result, results, ways)

  offers = results.filter(
    it => (it.outcome is :up_front(_) and ways.has(:up_front))
      or (it.outcome is :weekly(_) and ways.has(:weekly))
  )
  followed_through = offers.count(it => it.followed_through == true)
  Tally {
    offers: offers.size,
    followed_through,
    did_not: offers.count(it => it.followed_through == false),
    pending: offers.count(it => it.followed_through is none),
    share: share(followed_through, offers.size),
  }
}

// Whether the tally counts just the offers that are paid in one of these ways.
pub spec fn is_true_tally(given: Tally, results: [DrawResult], ways: [Payment]) -> Bool {
  given.offers == results.count(it => is_paid_by(it.outcome, ways))
    and given.followed_through
      == results.count(it => is_paid_by(it.outcome, ways) and it.followed_through == true)
    and given.did_not
      == results.count(it => is_paid_by(it.outcome, ways) and it.followed_through == false)
    and given.pending == given.offers - given.followed_through - given.did_not
    and is_share(given.share, given.followed_through, given.offers)
}

spec fn is_paid_by(outcome: Outcome, ways: [Payment]) -> Bool {
  match outcome {
    :up_front(_) => ways.has(:up_front)
    :weekly(_) => ways.has(:weekly)
    :unanswered | :declined => false
  }
}

// The harm, from the operator's side: a household that said no to the price up front, or to a lower
// one, isn't paying extra to pay later. So the median is the same without it, whatever else it
// said.
pub proof fn refuser_never_moves_the_median(
  plan: Plan,
  visits: [Visit],
  refuser: Size,
  at: Size,
  others: [Visit],
) {
  require refuser < visits.size, others == visits[..refuser] + visits[refuser + 1..]
  require visits[refuser].choices.get(at) is some(:decline)
  require plan.rows().get(at)?.up_front is some(declined) and declined <= plan.either.up_front

  claim if paying_later(plan, visits) returns with_it {
    if paying_later(plan, others) returns without_it {
      with_it.median == without_it.median
        and with_it.median_is_top_step == without_it.median_is_top_step
    }
  }

  prove buyers_among(plan, visits) == buyers_among(plan, others)
  prove if paying_later(plan, visits) returns with_it {
    if paying_later(plan, others) returns without_it {
      every i in 0..plan.either.weekly.size {
        with_it.steps[i].premium == without_it.steps[i].premium
          and with_it.steps[i].buyers_chose_weekly == without_it.steps[i].buyers_chose_weekly
      }
    }
  }
}

// The harm that flags are there to prevent: a curve which says that a higher price sells more.
pub proof fn demand_never_rises(plan: Plan, visits: [Visit], step: Size) {
  require every visit in visits { visit.is_true_to(plan) }

  claim if step + 1 < plan.up_front.size {
    demand(plan, visits).up_front[step + 1].buyers <= demand(plan, visits).up_front[step].buyers
  }

  claim if step + 1 < plan.weekly.size {
    demand(plan, visits).weekly[step + 1].buyers <= demand(plan, visits).weekly[step].buyers
  }

  if step + 1 < plan.up_front.size {
    cheaper_row_sells_as_many(plan, visits, row_at(plan, :up_front, step), :up_front)
  }

  if step + 1 < plan.weekly.size {
    cheaper_row_sells_as_many(plan, visits, row_at(plan, :weekly, step), :weekly)
  }
}

proof fn cheaper_row_sells_as_many(plan: Plan, visits: [Visit], at: Size, way: Payment) {
  require every visit in visits { visit.is_true_to(plan) }
  require at + 1 < plan.rows().size, is_next_step(plan.rows()[at], plan.rows()[at + 1], way)

  claim stated(visits, at + 1, buying(way)) <= stated(visits, at, buying(way))
}

// Whether `row` offers just this way to pay, and `next` offers it at a higher price.
spec fn is_next_step(row: Row, next: Row, way: Payment) -> Bool {
  match way {
    :up_front => row.weekly is none
      and row.up_front is some(low)
      and next.up_front is some(high)
      and low < high
    :weekly =>
      row.up_front is none and row.weekly is some(low) and next.weekly is some(high) and low < high
  }
}
