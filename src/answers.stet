// A household's choices on a plan's rows, and which of them contradict each other.
import json { Json }
import ./plans { Payment, Price, Row }

pub type Choice = up_front | weekly | decline
pub Choice is Json

// The choice of a household that buys the plan, paying this way.
pub fn choice_to_pay(way: Payment) -> Choice {
  match way {
    :up_front => :up_front
    :weekly => :weekly
  }
}

// The same, for claims. It's kept apart, so that they'd notice a slip in the code's.
pub spec fn buying(way: Payment) -> Choice {
  if way is :up_front { :up_front } else { :weekly }
}

// Returns none if the row doesn't offer that choice.
pub fn price_of(row: Row, choice: Choice) -> Price? {
  match choice {
    :up_front => row.up_front
    :weekly => row.weekly
    :decline => 0
  }
}

// Whether there's one choice for each row, among those that it offers.
pub fn fit(rows: [Row], choices: [Choice]) -> Bool {
  claim result
    == (choices.size == rows.size and every at, choice in choices {
      match choice {
        :up_front => rows[at].up_front is not none
        :weekly => rows[at].weekly is not none
        :decline => true
      }
    })

  choices.size == rows.size
    and every at in 0..rows.size { price_of(rows[at], choices[at]) is not none }
}

pub data Answer { row: Row, choice: Choice }

// Whether `answer` passed over what `other` chose, on terms that favored it at least as much: it
// cost no more than on the other's row, and what was chosen in its place cost no less.
//
// This doesn't compare a price up front with the sum of the weekly ones. To prefer either, at any
// premium, is an opinion that the study is there to learn.
pub fn contradict(answer: Answer, other: Answer) -> Bool {
  answer.choice != other.choice
    and is_at_most(price_of(answer.row, other.choice), price_of(other.row, other.choice))
    and is_at_most(price_of(other.row, answer.choice), price_of(answer.row, answer.choice))
}

fn is_at_most(first: Price?, second: Price?) -> Bool {
  first is some(lower) and second is some(higher) and lower <= higher
}

// Returns the position of each row whose answer contradicts another, in order.
pub fn flagged_rows(rows: [Row], choices: [Choice]) -> List<Size> {
  require choices.size == rows.size

  claim every at in 0..rows.size { result.has(at) == is_contradicted(rows, choices, at) }
  claim every at in result { at < rows.size }

  var flagged = List<Size>()
  for at in 0..rows.size {
    invariant every done in flagged { done < at }

    if is_contradicted(rows, choices, at) { flagged.push(at) }
  }

  flagged
}

pub fn is_contradicted(rows: [Row], choices: [Choice], at: Size) -> Bool {
  require choices.size == rows.size, at < rows.size

  answer = Answer { row: rows[at], choice: choices[at] }
  any other in 0..rows.size {
    contradict(answer, Answer { row: rows[other], choice: choices[other] })
  }
}

// The next three say what would hurt, without looking at the rule.

// A household that would buy at one price, and declines the same or a lower one, is flagged on both
// rows, whichever ladders they're on.
pub proof fn yes_above_no_is_flagged(rows: [Row], choices: [Choice], yes: Size, no: Size) {
  require choices.size == rows.size, yes < rows.size, no < rows.size
  require choices[yes] is not :decline, choices[no] is :decline
  require price_of(rows[yes], choices[yes]) is some(accepted)
    and price_of(rows[no], choices[yes]) is some(declined)
    and declined <= accepted

  claim flagged_rows(rows, choices).has(yes) and flagged_rows(rows, choices).has(no)
}

// So is one that pays up front, but would pay weekly if that cost more.
pub proof fn switching_back_is_flagged(rows: [Row], choices: [Choice], now: Size, later: Size) {
  require choices.size == rows.size, now < rows.size, later < rows.size
  require choices[now] is :up_front, choices[later] is :weekly
  require rows[now].up_front is not none, rows[now].up_front == rows[later].up_front
  require rows[now].weekly is some(declined)
    and rows[later].weekly is some(accepted)
    and declined <= accepted

  claim flagged_rows(rows, choices).has(now) and flagged_rows(rows, choices).has(later)
}

// A household that knows its own mind is never flagged, whatever the plan is worth to it and
// however much it minds paying either way.
pub proof fn steady_household_is_not_flagged(rows: [Row], choices: [Choice], mind: Mind) {
  require choices.size == rows.size, mind.weight_up_front > 0, mind.weight_weekly > 0
  require every at in 0..rows.size { choices[at] == best_choice(mind, rows[at]) }

  claim flagged_rows(rows, choices).is_empty()

  prove if flagged_rows(rows, choices).first() is some(at) { is_contradicted(rows, choices, at) }
}

// What a plan is worth to a household, and what each cent that it pays counts against that.
pub data Mind { worth: Int, weight_up_front: Int, weight_weekly: Int }

pub spec fn best_choice(mind: Mind, row: Row) -> Choice {
  gain_up_front = if row.up_front is some(price) {
    mind.worth - mind.weight_up_front * price.units
  } else {
    -1
  }

  gain_weekly = if row.weekly is some(price) {
    mind.worth - mind.weight_weekly * price.units
  } else {
    -1
  }

  if gain_up_front >= max(gain_weekly, 0) {
    :up_front
  } else if gain_weekly >= 0 {
    :weekly
  } else {
    :decline
  }
}
