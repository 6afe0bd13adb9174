import ./plans
import ./samples { lights, visits }

test "a curve counts the buyers at each price" {
  curves = demand(lights(), visits(["UUD WWD WWU", "UDD WWW WWW", "DDD DDD DDD"]))
  expect curves.up_front == [
    Point { price: 500, buyers: 2, share: 0.6667 },
    Point { price: 1000, buyers: 1, share: 0.3333 },
    Point { price: 1500, buyers: 0, share: 0 },
  ]
  expect curves.weekly.map(point => (point.price, point.buyers)) == [(60, 2), (120, 2), (180, 1)]
}

test "a flagged household is left out, even on the rows that agree" {
  expect demand(lights(), visits(["UDD WWW WWW", "UUD WDW UUU"]))
    == demand(lights(), visits(["UDD WWW WWW"]))
}

test "with nobody to count there's no share, which isn't a share of 0" {
  expect demand(lights(), []).weekly[0] == Point { price: 60, buyers: 0, share: none }
}

test "each step of paying later has its premium, and who chose what" {
  later =
    paying_later(lights(), visits(["UUD WWD WWU", "UDD WWD WWD", "UUU DDD UUU", "UUD WWD UWU"]))
  expect later.steps[2].premium
    == Premium { weekly: 130, total: 1300, extra: 300, extra_percent: 30 }
  expect later.steps.map(step => (step.chose_weekly, step.chose_up_front, step.declined))
    == [(2, 1, 0), (2, 1, 0), (0, 2, 1)]

  // The second household turned down 1,000 up front, and the fourth is flagged.
  expect later.buyers == 2 and later.weekly_only == 1
  expect later.steps.map(step => step.buyers_chose_weekly) == [1, 1, 0]
}

fn median_extra(households: [Str]) -> Money? {
  paying_later(lights(), visits(households)).median?.extra
}

test "the median premium is the highest that half of the buyers chose to pay" {
  (never_later, up_to_100, always_later) = ("UUU DDD UUU", "UUD WWD WWU", "UUD WWW WWW")
  expect median_extra([never_later, up_to_100, always_later]) == 100
  expect median_extra([never_later, always_later]) == 300  // Exactly half is enough.
  expect median_extra([up_to_100, "DDD DDD DDD", "DDD DDD DDD"]) == 100
  expect median_extra([never_later, never_later, always_later]) is none
  expect median_extra(["DDD DDD DDD"]) is none and median_extra([]) is none

  expect paying_later(lights(), visits([always_later])).median_is_top_step
  expect not paying_later(lights(), visits([up_to_100])).median_is_top_step
}

test "a household that turned down the price up front doesn't move the median" {
  refuser = each("UDD WWW WWW", "UDD WDD WDD", "DDD WDD DDD", "DDD DDD DDD")
  expect median_extra(["UUD WWD WWU", refuser, refuser]) == 100
  expect median_extra([refuser]) is none
}

test "declining a row of the third ladder turns its price down too, and a cent more doesn't" {
  plan = Plan { ..samples.readme_lights(), up_front: [500, 1000.01] }
  answered = visits(["UD WW WW", "UD WD WD", "UD WD DD"], plan)
  expect count_sealed(answered) == 3
  later = paying_later(plan, answered)
  expect later.buyers == 1 and later.weekly_only == 1
}

fn against(up_front: Price) -> Plan {
  Plan { ..lights(), weeks: 520, either: plans.Either { up_front, weekly: [1] } }
}

test "a premium may be a discount, or be over a price of nothing" {
  expect premium(against(780), 1)
    == Premium { weekly: 1, total: 520, extra: -260, extra_percent: -33.33 }
  expect premium(against(0), 1).extra_percent is none
  expect premium(against(0.01), 1_000_000_000).extra_percent == 5_199_999_999_999_900
}

test "the share who followed through is of those who had an offer" {
  figures = follow_through([
    DrawResult { outcome: :up_front(500), followed_through: true },
    DrawResult { outcome: :up_front(1000), followed_through: false },
    DrawResult { outcome: :weekly(60), followed_through: true },
    DrawResult { outcome: :weekly(60), followed_through: true },
    DrawResult { outcome: :weekly(110) },
    DrawResult { outcome: :declined },
    DrawResult { outcome: :unanswered },
  ])

  expect figures.all == Tally { offers: 5, followed_through: 3, did_not: 1, pending: 1, share: 0.6 }
  expect figures.up_front
    == Tally { offers: 2, followed_through: 1, did_not: 1, pending: 0, share: 0.5 }
  expect figures.weekly
    == Tally { offers: 3, followed_through: 2, did_not: 0, pending: 1, share: 0.6667 }
  expect follow_through([DrawResult { outcome: :declined }]).all.share is none
}
