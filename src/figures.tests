import ./samples { lights }

fn visits(households: [Str]) -> List<Visit> {
  households.map(letters => samples.sheet(letters).latest)
}

test "a curve counts the buyers at each price" {
  curves = demand(lights(), visits(["UUD WWD WWU", "UDD WWW WWW", "DDD DDD DDD"]))
  expect curves.up_front == [
    Point { price: 500, buyers: 2, share: 0.6667 },
    Point { price: 1000, buyers: 1, share: 0.3333 },
    Point { price: 1500, buyers: 0, share: 0 },
  ]
  expect curves.weekly.map(point => (point.price, point.buyers)) == [(60, 2), (120, 2), (180, 1)]
}

test "a flagged household is left out, even on the rows that agree" {
  expect demand(lights(), visits(["UDD WWW WWW", "UUD WDW UUU"]))
    == demand(lights(), visits(["UDD WWW WWW"]))
}

test "with nobody to count there's no share, which isn't a share of 0" {
  expect demand(lights(), []).weekly[0] == Point { price: 60, buyers: 0, share: none }
}
