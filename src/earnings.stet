// What a plan would earn at each price that households were asked. Unlike the report, this leaves
// nobody out: a household whose answer is flagged or missing widens the range.
import server/http
import ./answers { buying, Choice }
import ./draws { DrawResult, Outcome }
import ./figures { row_at, Tally }
import ./plans { Money, Payment, Plan, Price }
import ./sheets { Visit }

pub type Percentage = Int where 0 <= it <= 100

// The operator's own figures. `cost` is of serving one household for the whole plan, `repaid` is
// how much of the weekly payments they expect to collect, and `take_up` is how many of those who
// say yes they expect to follow through.
pub data Assumptions {
  cost: Price = 0,
  fixed_cost: Price = 0,
  repaid: Percentage = 100,
  take_up: Percentage? = none,
}

pub Assumptions is http.Query { null_is_none = false }

pub data Customers { low: Int, high: Int } where low <= high
pub data Profit { low: Money, high: Money }

// Each household is a `yes`, a `no` or `unsure`.
pub data Tariff {
  price: Price,
  yes: Int,
  no: Int,
  unsure: Int,
  customers: Customers,
  margin: Money,
  profit: Profit,
}

// Whether someone buys and nothing is lost, even at the low end.
fn Tariff.is_safe(self) -> Bool { @customers.low >= 1 and @profit.low >= 0 }

// What selling a plan in one way alone would earn. The two suggestions are safe prices, and are
// none if no price is safe.
pub data Earnings {
  follow_through: Tally,
  prices: List<Tariff>,
  cheapest: Price?,
  most_profit: Price?,
}

// `visits` has the latest for the plan of each of the `households` that has answered it, and
// `results` has those of their draws that fell on the plan.
pub fn earnings(
  plan: Plan,
  way: Payment,
  visits: [Visit],
  households: Int,
  results: [DrawResult],
  assumed: Assumptions,
) -> Earnings {
  require visits.size <= households

  claim figures.is_true_tally(result.follow_through, results, [way])
  claim result.prices.size == (if way is :up_front { plan.up_front } else { plan.weekly }).size
  claim every step, tariff in result.prices {
    as_dear = tally_as_dear(results, way, tariff.price)
    tariff.counts_row(plan, way, step, visits, households)
      and tariff.customers.are_from(
        tariff.yes, tariff.unsure, result.follow_through, as_dear, assumed.take_up,
      )
      and tariff.has_true_margin(plan, way, assumed)
      and tariff.profit.is_from(tariff.customers, tariff.margin, assumed.fixed_cost)
  }

  claim is_cheapest(result.cheapest, result.prices)
  claim is_most_profit(result.most_profit, result.prices)
  claim if assumed.take_up is none {
    is_backed(result.cheapest, results, way) and is_backed(result.most_profit, results, way)
  }

  ladder = plan.ladder(way)
  first_row = plan.ladder_start(way)
  overall = figures.tally(results, [way])
  prices = List.filled_by(ladder.size, step => {
    yes = count_unflagged(visits, first_row + step, answers.choice_to_pay(way))
    no = count_unflagged(visits, first_row + step, :decline)
    unsure = households - yes - no
    as_dear = tally_as_dear(results, way, ladder[step])
    customers = customer_range(yes, unsure, take_up(overall, as_dear, assumed.take_up))
    proof customers_follow_the_tallies(yes, unsure, overall, as_dear, assumed.take_up)
    margin = income(plan, way, ladder[step], assumed.repaid) - assumed.cost
    profit = profit_range(customers, margin, assumed.fixed_cost)
    Tariff { price: ladder[step], yes, no, unsure, customers, margin, profit }
  })

  // A price that's sure of a customer has been paid.
  prove every tariff in prices {
    if assumed.take_up is none and tariff.customers.low > 0 {
      is_backed(tariff.price, results, way)
    }
  }

  Earnings {
    follow_through: overall,
    cheapest: cheapest(prices),
    most_profit: most_profit(prices),
    prices,
  }
}

fn cheapest(prices: [Tariff]) -> Price? {
  claim is_cheapest(result, prices)

  prices.filter(tariff => tariff.is_safe()).min_by(tariff => tariff.price)?.price
}

// A tie goes to the lower price.
fn most_profit(prices: [Tariff]) -> Price? {
  claim is_most_profit(result, prices)

  prices
    .filter(tariff => tariff.is_safe())
    .min_by(tariff => (-tariff.profit.low, tariff.price))?.price
}

// A flag on another row doesn't matter.
fn count_unflagged(visits: [Visit], at: Size, choice: Choice) -> Int {
  visits.count(visit => not visit.flagged.has(at) and visit.choices[at] == choice)
}

// Unlike a `Share`, this isn't rounded.
data Fraction { part: Int, whole: Int } where 0 <= part <= whole and whole > 0

const nobody = Fraction { part: 0, whole: 1 }
const everybody = Fraction { part: 1, whole: 1 }

fn smaller(one: Fraction, other: Fraction) -> Fraction {
  if one.part * other.whole <= other.part * one.whole { one } else { other }
}

// Of those who would buy at one price, the least and the most that follow through.
data TakeUp { low: Fraction, high: Fraction } where low.part * high.whole <= high.part * low.whole

// The whole rule for one price's take-up. `overall` tallies the plan's offers that are paid this
// way, and `as_dear` those of them that are at this price or higher.
fn take_up(overall: Tally, as_dear: Tally, assumed: Percentage?) -> TakeUp {
  if assumed is some(percent) {
    given = Fraction { part: percent, whole: 100 }
    return TakeUp { low: given, high: given }
  }

  if overall.offers == 0 { return TakeUp { low: nobody, high: everybody } }

  // Paying a low price is no evidence for a high one, so the low end has to hold of both tallies.
  low = if as_dear.offers == 0 {
    nobody
  } else {
    smaller(
      Fraction { part: overall.followed_through, whole: overall.offers },
      Fraction { part: as_dear.followed_through, whole: as_dear.offers },
    )
  }

  // Any offer that's pending may still be followed through.
  high = Fraction { part: overall.followed_through + overall.pending, whole: overall.offers }
  TakeUp { low, high }
}

// Tallies the offers that are paid this way, at this price or higher.
fn tally_as_dear(results: [DrawResult], way: Payment, price: Price) -> Tally {
  claim result.offers == results.count(it => is_as_dear(it.outcome, way, price))
  claim result.followed_through
    == results.count(it => is_as_dear(it.outcome, way, price) and it.followed_through == true)

  as_dear =
    results.filter(it => it.outcome is :up_front(offered) | :weekly(offered) and offered >= price)
  figures.tally(as_dear, [way])
}

// Only the high end counts the households that are unsure.
fn customer_range(yes: Size, unsure: Int, share: TakeUp) -> Customers {
  Customers {
    low: (yes * share.low.part).floor_div(share.low.whole),
    high: ((yes + unsure) * share.high.part).ceil_div(share.high.whole),
  }
}

// What one customer brings in over the whole plan.
fn income(plan: Plan, way: Payment, price: Price, repaid: Percentage) -> Money {
  match way {
    :up_front => price
    :weekly => (price * plan.weeks * repaid).div(100, :floor)
  }
}

// If the margin is negative, the most customers make the least profit.
fn profit_range(customers: Customers, margin: Money, fixed_cost: Price) -> Profit {
  claim result.is_from(customers, margin, fixed_cost)

  with_fewest = margin * customers.low - fixed_cost
  with_most = margin * customers.high - fixed_cost
  Profit { low: min(with_fewest, with_most), high: max(with_fewest, with_most) }
}

// Whether the tariff has its row's price, and counts each household once, by its answer there.
spec fn Tariff.counts_row(
  self,
  plan: Plan,
  way: Payment,
  step: Int,
  visits: [Visit],
  households: Int,
) -> Bool {
  at = row_at(plan, way, step)
  plan.rows().get(at) is some(row)
    and answers.price_of(row, buying(way)) == @price
    and @yes == visits.count(visit => stands_by(visit, at, buying(way)))
    and @no == visits.count(visit => stands_by(visit, at, :decline))
    and @yes + @no + @unsure == households
}

spec fn stands_by(visit: Visit, at: Int, choice: Choice) -> Bool {
  visit.choices.get(at) == choice and every flag in visit.flagged { flag != at }
}

spec fn is_as_dear(outcome: Outcome, way: Payment, price: Price) -> Bool {
  match outcome {
    :up_front(offered) => way is :up_front and offered >= price
    :weekly(offered) => way is :weekly and offered >= price
    :unanswered | :declined => false
  }
}

spec fn Customers.are_from(
  self,
  yes: Int,
  unsure: Int,
  overall: Tally,
  as_dear: Tally,
  assumed: Percentage?,
) -> Bool {
  opaque

  match assumed {
    some(percent) =>
      is_floor(@low, yes * percent, 100) and is_ceiling(@high, (yes + unsure) * percent, 100)
    none if overall.offers == 0 => @low == 0 and @high == yes + unsure
    none => is_fewest(@low, yes, overall, as_dear)
      and is_ceiling(
        @high,
        (yes + unsure) * (overall.followed_through + overall.pending),
        overall.offers,
      )
  }
}

// Whether `low` is `yes` times the smaller of the two shares that were followed through, rounded
// down.
spec fn is_fewest(low: Int, yes: Int, overall: Tally, as_dear: Tally) -> Bool {
  if as_dear.offers == 0 { return low == 0 }
  low * overall.offers <= yes * overall.followed_through
    and low * as_dear.offers <= yes * as_dear.followed_through
    and (is_floor(low, yes * overall.followed_through, overall.offers)
      or is_floor(low, yes * as_dear.followed_through, as_dear.offers))
}

spec fn is_floor(rounded: Int, dividend: Int, divisor: Int) -> Bool {
  rounded * divisor <= dividend < (rounded + 1) * divisor
}

spec fn is_ceiling(rounded: Int, dividend: Int, divisor: Int) -> Bool {
  (rounded - 1) * divisor < dividend <= rounded * divisor
}

spec fn Tariff.has_true_margin(self, plan: Plan, way: Payment, assumed: Assumptions) -> Bool {
  cents_in = @margin.units + assumed.cost.units
  match way {
    :up_front => cents_in == @price.units
    :weekly => is_floor(cents_in, @price.units * plan.weeks * assumed.repaid, 100)
  }
}

spec fn Profit.is_from(self, customers: Customers, margin: Money, fixed_cost: Price) -> Bool {
  opaque

  (worst, best) = if margin < 0 {
    (customers.high, customers.low)
  } else {
    (customers.low, customers.high)
  }

  @low.units == worst * margin.units - fixed_cost.units
    and @high.units == best * margin.units - fixed_cost.units
}

spec fn may_suggest(tariff: Tariff) -> Bool { tariff.customers.low > 0 and tariff.profit.low >= 0 }

spec fn is_cheapest(suggested: Price?, prices: [Tariff]) -> Bool {
  price = suggested else return every tariff in prices { not may_suggest(tariff) }
  (any tariff in prices { tariff.price == price and may_suggest(tariff) })
    and every other in prices { other.price >= price or not may_suggest(other) }
}

spec fn is_most_profit(suggested: Price?, prices: [Tariff]) -> Bool {
  price = suggested else return every tariff in prices { not may_suggest(tariff) }
  any best in prices {
    best.price == price and may_suggest(best) and every other in prices {
      not may_suggest(other)
        or other.profit.low < best.profit.low
        or (other.profit.low == best.profit.low and other.price >= price)
    }
  }
}

// Whether someone followed through at the suggested price or higher, paying this way.
pub spec fn is_backed(suggested: Price?, results: [DrawResult], way: Payment) -> Bool {
  price = suggested else return true
  any it in results {
    is_as_dear(it.outcome, way, price) and it.followed_through == true
  }
}

// The next two say what would hurt the operator. They go by the answers, and not by the counts, the
// flags or the rounding above.

// Suppose that `buyers` households turn out to want the plan at a price, and `part` in `whole` of
// them follow through. So long as that agrees with what's known, the profit is within its range.
pub proof fn profit_stays_in_range(
  plan: Plan,
  way: Payment,
  visits: [Visit],
  households: Int,
  results: [DrawResult],
  assumed: Assumptions,
  step: Size,
  buyers: Int,
  part: Int,
  whole: Int,
) {
  require visits.size <= households, every visit in visits { visit.is_true_to(plan) }
  require step < (if way is :up_front { plan.up_front } else { plan.weekly }).size
  require buyers >= uncontradicted(plan, visits, row_at(plan, way, step), buying(way))
  require buyers <= households - uncontradicted(plan, visits, row_at(plan, way, step), :decline)
  require is_possible_take_up(part, whole, figures.tally(results, [way]), assumed.take_up)

  claim if earnings(plan, way, visits, households, results, assumed) returns earned {
    tariff = earned.prices[step]
    tariff.profit.low.units * whole
      <= buyers * part * tariff.margin.units - assumed.fixed_cost.units * whole
      <= tariff.profit.high.units * whole
  }

  at = row_at(plan, way, step)
  flags_mark_contradictions(plan, visits, at, buying(way))
  flags_mark_contradictions(plan, visits, at, :decline)
  if earnings(plan, way, visits, households, results, assumed) returns earned {
    tariff = earned.prices[step]
    as_dear = tally_as_dear(results, way, tariff.price)
    customers_stay_in_range(
      tariff, earned.follow_through, as_dear, assumed.take_up, buyers, part, whole,
    )
    profit_follows_customers(tariff, assumed.fixed_cost, buyers * part, whole)
  }
}

// A suggested price was asked on a row of its own. Someone said yes to it there without
// contradicting that, and those who did would cover the costs by themselves.
pub proof fn suggestion_rests_on_uncontradicted_answers(
  plan: Plan,
  way: Payment,
  visits: [Visit],
  households: Int,
  results: [DrawResult],
  assumed: Assumptions,
  price: Price,
) {
  require visits.size <= households, every visit in visits { visit.is_true_to(plan) }

  claim if earnings(plan, way, visits, households, results, assumed) returns earned {
    if earned.cheapest == price or earned.most_profit == price {
      any step, tariff in earned.prices {
        sure = uncontradicted(plan, visits, row_at(plan, way, step), buying(way))
        plan.rows().get(row_at(plan, way, step)) is some(row)
          and answers.price_of(row, buying(way)) == price
          and tariff.price == price
          and sure >= 1
          and sure * tariff.margin.units >= assumed.fixed_cost.units
      }
    }
  }

  if earnings(plan, way, visits, households, results, assumed) returns earned {
    prove every step, tariff in earned.prices {
      if may_suggest(tariff) {
        tariff.yes == uncontradicted(plan, visits, row_at(plan, way, step), buying(way))
          and tariff.yes >= 1
          and tariff.yes * tariff.margin.units >= assumed.fixed_cost.units
      }
    } by {
      flags_mark_contradictions(plan, visits, row_at(plan, way, step), buying(way))
      as_dear = tally_as_dear(results, way, tariff.price)
      yeses_cover_a_safe_price(tariff, earned.follow_through, as_dear, assumed)
    }
  }
}

// How many households made this choice on row `at`, and none that contradicts it on another row.
spec fn uncontradicted(plan: Plan, visits: [Visit], at: Int, choice: Choice) -> Int {
  visits.count(visit => is_uncontradicted(plan, visit, at, choice))
}

spec fn is_uncontradicted(plan: Plan, visit: Visit, at: Int, choice: Choice) -> Bool {
  rows = plan.rows()
  visit.choices.size == rows.size
    and 0 <= at < rows.size
    and visit.choices[at] == choice
    and not answers.is_contradicted(rows, visit.choices, at)
}

// Any of the pending offers may be followed through. With no offers, any share is possible.
spec fn is_possible_take_up(part: Int, whole: Int, overall: Tally, assumed: Percentage?) -> Bool {
  0 <= part <= whole and whole > 0 and match assumed {
    some(percent) => part == percent and whole == 100
    none => overall.offers == 0
      or (whole == overall.offers and 0 <= part - overall.followed_through <= overall.pending)
  }
}

// `take_up` and `customer_range` together give the range that README.md describes, for any tallies.
pub proof fn customers_follow_the_tallies(
  yes: Size,
  unsure: Int,
  overall: Tally,
  as_dear: Tally,
  assumed: Percentage?,
) {
  claim if take_up(overall, as_dear, assumed) returns share {
    if customer_range(yes, unsure, share) returns customers {
      customers.are_from(yes, unsure, overall, as_dear, assumed)
    }
  }
}

proof fn flags_mark_contradictions(plan: Plan, visits: [Visit], at: Int, choice: Choice) {
  require every visit in visits { visit.is_true_to(plan) }

  claim visits.count(visit => stands_by(visit, at, choice))
    == uncontradicted(plan, visits, at, choice)
}

proof fn customers_stay_in_range(
  tariff: Tariff,
  overall: Tally,
  as_dear: Tally,
  assumed: Percentage?,
  buyers: Int,
  part: Int,
  whole: Int,
) {
  require tariff.customers.are_from(tariff.yes, tariff.unsure, overall, as_dear, assumed)
  require 0 <= tariff.yes <= buyers <= tariff.yes + tariff.unsure
  require is_possible_take_up(part, whole, overall, assumed)

  claim tariff.customers.low * whole <= buyers * part <= tariff.customers.high * whole
}

proof fn yeses_cover_a_safe_price(
  tariff: Tariff,
  overall: Tally,
  as_dear: Tally,
  assumed: Assumptions,
) {
  require tariff.customers.are_from(tariff.yes, tariff.unsure, overall, as_dear, assumed.take_up)
  require tariff.profit.is_from(tariff.customers, tariff.margin, assumed.fixed_cost)
  require tariff.yes >= 0, 0 <= overall.followed_through <= overall.offers

  claim if may_suggest(tariff) {
    tariff.yes >= 1 and tariff.yes * tariff.margin.units >= assumed.fixed_cost.units
  }
}

// There are `customers / whole` customers.
proof fn profit_follows_customers(tariff: Tariff, fixed_cost: Price, customers: Int, whole: Int) {
  require tariff.profit.is_from(tariff.customers, tariff.margin, fixed_cost)
  require tariff.customers.low * whole <= customers <= tariff.customers.high * whole

  claim tariff.profit.low.units * whole
    <= customers * tariff.margin.units - fixed_cost.units * whole
    <= tariff.profit.high.units * whole
}
