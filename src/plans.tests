import ./samples { fridge, lights }

test "a plan's rows are its three ladders in turn" {
  expect fridge().rows()
    == [Row { up_front: 9000 }, Row { weekly: 199.99 }, Row { up_front: 8000, weekly: 175.50 }]
  expect lights().rows().size == 9
}

test "each ladder is found where its rows begin" {
  plan = Plan { ..lights(), weekly: [60, 120] }
  rows = plan.rows()
  expect plan.ladder(:up_front) == [500, 1000, 1500] and plan.ladder(:weekly) == [60, 120]
  expect rows[plan.ladder_start(:up_front)] == Row { up_front: 500 }
  expect rows[plan.ladder_start(:weekly)] == Row { weekly: 60 }
  expect rows[plan.either_start()] == Row { up_front: 1000, weekly: 100 }
}

test "a ladder has to rise, and can't be empty" {
  expect json.try_decode<Ladder>("[0, 0.01, 1000000000]") is not none
  for ladder in ["[]", "[5, 5]", "[5, 4]", "[-1]", "[0.001]", "[1000000000.01]"] {
    expect json.try_decode<Ladder>(ladder) is none
  }
}

test "two plans can't share a code" {
  expect Plans.of([lights(), fridge()]) is not none
  expect Plans.of([lights(), fridge(), lights()]) is none
}
