import ./samples { lights, sheet }

fn draw_row(number: Int, letters: Str) -> Draw {
  draw_at([lights()], Place { plan: 0, row: number - 1 }, sheet(letters))
}

test "the drawn row's choice is offered at that row's price" {
  outcomes = List.filled_by(9, at => draw_row(at + 1, "UUD WWD WWU").outcome)
  expect outcomes == [
    :up_front(500),
    :up_front(1000),
    :declined,
    :weekly(60),
    :weekly(120),
    :declined,
    :weekly(100),
    :weekly(110),
    :up_front(1000),
  ]
}

test "a contradicted choice stands as it was stated, and is marked" {
  expect draw_row(5, "UUD WDW UUU") is Draw { outcome: :declined, is_contradicted: true, .. }
  expect draw_row(6, "UUD WDW UUU").outcome == :weekly(180)
    and draw_row(6, "UUD WDW UUU").is_contradicted
  expect not draw_row(4, "UUD WDW UUU").is_contradicted
}

test "a household that hasn't answered the plan is offered nothing" {
  expect draw_at([lights()], Place { plan: 0, row: 0 }, none).outcome == :unanswered
}
