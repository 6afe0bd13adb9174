import ./samples { fridge, lights }

test "a plan's rows are its three ladders in turn" {
  expect fridge().rows()
    == [Row { up_front: 9000 }, Row { weekly: 199.99 }, Row { up_front: 8000, weekly: 175.50 }]
  expect lights().rows().size == 9
}

test "a ladder has to rise, and can't be empty" {
  expect json.try_decode<Ladder>("[0, 0.01, 1000000000]") is not none
  for ladder in ["[]", "[5, 5]", "[5, 4]", "[-1]", "[0.001]", "[1000000000.01]"] {
    expect json.try_decode<Ladder>(ladder) is none
  }
}

test "two plans can't share a code" {
  expect Plans.of([lights(), fridge()]) is not none
  expect Plans.of([lights(), fridge(), lights()]) is none
}
