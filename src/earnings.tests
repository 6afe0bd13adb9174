import ./samples { readme_lights }

fn offers_at(
  outcome: Outcome,
  followed_through: Size,
  did_not: Size,
  pending: Size,
) -> List<DrawResult> {
  List.filled(followed_through, DrawResult { outcome, followed_through: true })
    + List.filled(did_not, DrawResult { outcome, followed_through: false })
    + List.filled(pending, DrawResult { outcome })
}

// These are all at the highest price up front, so they count for every price.
fn top_offers(followed_through: Size, did_not: Size, pending: Size) -> List<DrawResult> {
  offers_at(:up_front(1000), followed_through, did_not, pending)
}

// The fourth household is flagged on rows 3 to 5, the fifth on rows 1, 2 and 6, and a sixth never
// answered.
fn village(way: Payment, assumed: Assumptions) -> Earnings {
  answered = ["UU WW WW", "UU WW UU", "UD WD DD", "UU DW WU", "DU WW WU"]
  earnings(readme_lights(), way, samples.visits(answered, readme_lights()), 6, [], assumed)
}

// At 500 and 1,000 up front, and then at 60 and 120 weekly.
fn village_prices(assumed: Assumptions) -> List<Tariff> {
  village(:up_front, assumed).prices + village(:weekly, assumed).prices
}

fn customers_at(prices: [Tariff]) -> List<(Int, Int)> {
  prices.map(tariff => (tariff.customers.low, tariff.customers.high))
}

fn profits_at(prices: [Tariff]) -> List<(Money, Money)> {
  prices.map(tariff => (tariff.profit.low, tariff.profit.high))
}

test "a household is unsure on a row that's flagged or unanswered, and counts on the others" {
  prices = village_prices(Assumptions { take_up: 100 })
  expect prices.map(tariff => tariff.price) == [500, 1000, 60, 120]
  expect prices.map(tariff => (tariff.yes, tariff.no, tariff.unsure))
    == [(4, 0, 2), (3, 1, 2), (4, 0, 2), (3, 1, 2)]
  expect customers_at(prices) == [(4, 6), (3, 5), (4, 6), (3, 5)]
  expect profits_at(prices) == [(2000, 3000), (3000, 5000), (2400, 3600), (3600, 6000)]
}

test "costs come off to the cent" {
  assumed = Assumptions { take_up: 100, cost: 300, fixed_cost: 800 }
  expect village_prices(assumed)[0].margin == 200
  expect profits_at(village_prices(assumed))[0] == (0, 400)
  expect profits_at(village_prices(Assumptions { ..assumed, fixed_cost: 800.01 }))[0]
    == (-0.01, 399.99)
}

test "at a loss on each customer, the most customers make the least profit" {
  prices = village_prices(Assumptions { take_up: 100, cost: 700, repaid: 75, fixed_cost: 601 })
  expect prices.map(tariff => tariff.margin) == [-200, 300, -250, 200]
  expect profits_at(prices) == [(-1801, -1401), (299, 899), (-2101, -1601), (-1, 399)]
}

test "customers are rounded down at the low end, and up at the high end" {
  expect customers_at(village(:up_front, Assumptions { take_up: 60 }).prices) == [(2, 4), (1, 3)]
  nobody = village_prices(Assumptions { take_up: 0 })
  expect customers_at(nobody).all(it => it == (0, 0)) and profits_at(nobody).all(it => it == (0, 0))
}

fn all_say_yes(
  households: Int,
  offers: [DrawResult],
  assumed: Assumptions = Assumptions {},
) -> Earnings {
  visits = List.filled(households, samples.visit("UU WW WW", readme_lights()))
  earnings(readme_lights(), :up_front, visits, households, offers, assumed)
}

test "take-up runs from the offers that were followed through to those that still may be" {
  expect customers_at(all_say_yes(10, top_offers(1, 1, 1)).prices)[0] == (3, 7)
  expect customers_at(all_say_yes(10, top_offers(2, 1, 0)).prices)[0] == (6, 7)
  expect customers_at(all_say_yes(10, top_offers(0, 3, 0)).prices)[0] == (0, 0)
  expect customers_at(all_say_yes(10, []).prices)[0] == (0, 10)
  expect customers_at(all_say_yes(10, top_offers(0, 3, 0), Assumptions { take_up: 50 }).prices)[0]
    == (5, 5)

  // Shares of 0.3333 and 0.6667 would give 0 to 3.
  expect customers_at(all_say_yes(3, top_offers(1, 1, 1)).prices)[0] == (1, 2)
}

test "an offer is evidence only for its own way of paying, at its price or less" {
  cheap_paid = offers_at(:up_front(999.99), 3, 0, 0)
  expect customers_at(all_say_yes(10, cheap_paid).prices) == [(10, 10), (0, 10)]
  expect customers_at(all_say_yes(10, cheap_paid + top_offers(0, 0, 1)).prices)
    == [(7, 10), (0, 10)]
  expect customers_at(all_say_yes(10, cheap_paid + top_offers(1, 1, 0)).prices) == [(8, 8), (5, 8)]

  // Neither a weekly offer nor a household that has no offer counts for a price up front.
  others = offers_at(:weekly(5000), 3, 0, 0) + offers_at(:declined, 0, 0, 3)
  expect customers_at(all_say_yes(10, others + cheap_paid).prices) == [(10, 10), (0, 10)]
  expect customers_at(all_say_yes(10, others + top_offers(1, 1, 0)).prices) == [(5, 5), (5, 5)]
}

test "weekly income is rounded down once, before the cost comes off" {
  plan = Plan { ..readme_lights(), weeks: 3, weekly: [0.99] }
  (cost, margin): (Price, Money) = each((0, 1.48), (2, -0.52))
  weekly = earnings(plan, :weekly, [], 0, [], Assumptions { repaid: 50, cost })
  expect weekly.prices[0].margin == margin
}

test "the profit is exact for the largest study and prices" {
  plan = Plan { ..readme_lights(), weeks: 520, weekly: [1_000_000_000] }
  visits = List.filled(5_000, samples.visit("UU W WW", plan))
  assumed = Assumptions { take_up: 100, repaid: 99, fixed_cost: 0.01 }
  expect profits_at(earnings(plan, :weekly, visits, 5_000, [], assumed).prices)
    == [(2_573_999_999_999_999.99, 2_573_999_999_999_999.99)]
}

fn suggested(earned: Earnings) -> (Price?, Price?) { (earned.cheapest, earned.most_profit) }

test "the suggestions are the lowest safe price, and the one with the best low profit" {
  expect suggested(village(:up_front, Assumptions { take_up: 100 })) == (500, 1000)
  expect suggested(village(:weekly, Assumptions { take_up: 100 })) == (60, 120)
}

test "a price is safe if it breaks even, and isn't if it could lose a cent" {
  assumed = Assumptions { take_up: 100, cost: 300, fixed_cost: 800 }
  expect village(:up_front, assumed).cheapest == 500
  expect village(:up_front, Assumptions { ..assumed, fixed_cost: 800.01 }).cheapest == 1000

  costly = Assumptions { take_up: 100, cost: 700, repaid: 75, fixed_cost: 601 }
  expect suggested(village(:up_front, costly)) == (1000, 1000)
  expect suggested(village(:weekly, costly)) == (none, none)
}

test "a tie goes to the lower price, even if the higher one could earn more" {
  tied = village(:up_front, Assumptions { take_up: 60 })
  expect profits_at(tied.prices) == [(1000, 2000), (1000, 3000)] and tied.most_profit == 500
}

test "a price isn't safe unless it's sure of a customer" {
  way = each(Payment.all)
  expect suggested(village(way, Assumptions { take_up: 0 })) == (none, none)
  expect suggested(village(way, Assumptions {})) == (none, none)
  expect suggested(earnings(readme_lights(), way, [], 0, [], Assumptions {})) == (none, none)
}

test "a contradicted yes supports no suggestion, even if the no is on another ladder" {
  visits = List.filled(9, samples.visit("UU DD DD", readme_lights()))
  earned = earnings(readme_lights(), :up_front, visits, 9, top_offers(9, 0, 0), Assumptions {})
  expect earned.prices.map(tariff => tariff.yes) == [9, 0] and suggested(earned) == (500, 500)
}
