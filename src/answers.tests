import ./samples { choices, lights }

// These count from 1, as clients do.
fn flagged(letters: Str) -> List<Int> {
  flagged_rows(lights().rows(), choices(letters)).map(at => at + 1)
}

test "choices have to fit the rows" {
  expect fit(lights().rows(), choices("UUD WWD WUD"))
  for letters in ["", "UUD WWD WW", "UUD WWD WWUU", "WUD WWD WWU", "UUD UWD WWU"] {
    expect not fit(lights().rows(), choices(letters))
  }
}

test "answers that switch once, or never, aren't flagged" {
  for letters in ["UUD WWD WWU", "DDD DDD DDD", "UUU WWW WWW", "UUU DDD UUU", "UDD WWD WWD"] {
    expect flagged(letters) == []
  }
}

test "a yes above a no flags just the rows that disagree" {
  expect flagged("DUU DDD UUU") == [1, 2, 3, 7, 8, 9]
  expect flagged("UUD WDW UUU") == [5, 6]
  expect flagged("UUD WWD UWU") == [7, 8]
}

test "ladders can contradict each other" {
  expect flagged("UDD WWD WWU") == [2, 9]  // It declines 1000 up front, and then picks it.
  expect flagged("UDD WWD WDD") == [5, 8]  // It would pay 120 a week, and then declines 110.
}

// A model that asks another question: could any ranking of the purchases, in which cheaper is
// always better, give these choices? None could if some purchase would have to rank above itself.
fn can_be_ranked(answers: [Answer]) -> Bool {
  var purchases: List<(Choice, Int)> = [(:decline, 0)]
  var preferred = List<((Choice, Int), (Choice, Int))>()
  for answer in answers {
    var menu: List<(Choice, Int)> = [(:decline, 0)]
    if answer.row.up_front is some(price) { menu.push((:up_front, price.units)) }
    if answer.row.weekly is some(price) { menu.push((:weekly, price.units)) }
    chosen =
      menu.first_where(item => item.0 == answer.choice) else panic("the choice is on the row")
    for item in menu {
      purchases.push_unique(item)
      if item != chosen { preferred.push((chosen, item)) }
    }
  }

  // Take away a purchase that nothing left has to rank above, for as long as there is one.
  while purchases.find_where(item => {
    purchases.all(
      other => not (other.0 == item.0 and other.1 < item.1) and not preferred.has((other, item))
    )
  }) is some(best) {
    _ = purchases.remove(best)
  }

  purchases.is_empty()
}

fn agrees_with_model(answers: [Answer]) -> Bool {
  flagged_rows(answers.map(it => it.row), answers.map(it => it.choice)).is_empty()
    == can_be_ranked(answers)
}

test "every way to answer a plan is flagged just if no ranking explains it" {
  var ways: List<List<Answer>> = [[]]
  for row in lights().rows() {
    offered = Choice.all.filter(choice => price_of(row, choice) is not none)
    ways = ways.flat_map(way => offered.map(choice => way + [Answer { row, choice }]))
  }

  expect ways.size == 1728
  for way in ways { expect agrees_with_model(way) }
}

// There are few prices, so that they often tie.
type FewPrices = Price where it <= 0.03

test "so is any set of rows, in any order" (drawn: List<(FewPrices?, FewPrices?, Choice)>) {
  answers =
    drawn.map(((up_front, weekly, choice)) => Answer { row: Row { up_front, weekly }, choice })
  expect agrees_with_model(answers.filter(it => price_of(it.row, it.choice) is not none))
}
