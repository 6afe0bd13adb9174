import ./samples { fridge, lights }

test "the seed is hidden until closing, and its commitment never changes" {
  open = Lottery([0xab, 0xcd])
  closed = open.closed(Moment.epoch())
  expect open.revealed_seed() is none and closed.revealed_seed() == "abcd"
  expect open.commitment() == "88d4266fd4e6338d13b845fcf289579d209c897823b9217da3e161936f031589"
  expect closed.commitment() == open.commitment()
}

// These were worked out with Python's hashlib, from the recipe in README.md.
test "the draw follows the published recipe" {
  expect drawn_place("abcd", "h1", [lights(), fridge()]) == Place { plan: 0, row: 3 }
  expect drawn_place("abcd", "h2", [lights(), fridge()]) == Place { plan: 0, row: 6 }
  expect drawn_place("abcd", "h3", [lights(), fridge()]) == Place { plan: 1, row: 1 }
  expect drawn_place("abce", "h1", [lights(), fridge()]) == Place { plan: 0, row: 7 }
  expect drawn_place("abce", "h2", [lights(), fridge()]) == Place { plan: 1, row: 0 }
}

test "each plan is drawn about as often, and so is each of its rows" {
  var counts = Map<(Int, Int), Int>()
  for number in 0..18_000 {
    place = drawn_place("abcd", "h{number}", [lights(), fridge()])
    counts.increment((place.plan, place.row))
  }

  // Both allow about four standard deviations.
  for row in 0..9 {
    expect counts.get((0, row)) is some(count) and (count - 1000).abs() < 125
  }

  for row in 0..3 {
    expect counts.get((1, row)) is some(count) and (count - 3000).abs() < 200
  }
}
