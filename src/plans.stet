// Solar power plans, their ladders of prices, and the rows that a household is asked about.
import json { Json }

// A code has only one spelling, so that "H1" and "h1" can't be two households.
pub type Code = Text
  where 1 <= it.size <= 40 and it.bytes.all(c => c is 'a'..='z' | '0'..='9' | '-'),
    "must be 1 to 40 lower-case letters, digits or hyphens"

pub type Description = Text
  where not it.is_blank() and it.char_count() <= 500, "must be 1 to 500 characters"

pub type Money = Decimal(2)
pub type Price = Money where 0 <= it <= 1_000_000_000
pub type Weeks = Int where 1 <= it <= 520
pub type Payment = up_front | weekly

pub type Ladder = List<Price>
  where 1 <= it.size <= 20 and every i in 1..it.size { it[i - 1] < it[i] },
    "must have 1 to 20 prices, each higher than the last"

// The ladder that sets one price up front against each of several weekly prices.
pub data Either { up_front: Price, weekly: Ladder }

// `weeks` is how many payments are made at a weekly price.
pub data Plan is Json {
  code: Code,
  description: Description,
  weeks: Weeks,
  up_front: Ladder,
  weekly: Ladder,
  either: Either,
}

pub type Plans = List<Plan>
  where 1 <= it.size <= 10 and has_unique_codes(it),
    "must have 1 to 10 plans, each with its own code"

fn has_unique_codes(plans: [Plan]) -> Bool {
  plans.all(plan => plans.count(other => other.code == plan.code) == 1)
}

// One question: the price of each way to pay that's on offer. A household may always decline.
pub data Row { up_front: Price? = none, weekly: Price? = none }

// The plan's three ladders, one after another.
pub fn Plan.rows(self) -> List<Row> {
  claim result.size == @up_front.size + @weekly.size + @either.weekly.size
  claim every i in 0..@up_front.size { result[i] == Row { up_front: @up_front[i] } }
  claim every i in 0..@weekly.size { result[@up_front.size + i] == Row { weekly: @weekly[i] } }
  claim every i in 0..@either.weekly.size {
    result[@up_front.size + @weekly.size + i]
      == Row { up_front: @either.up_front, weekly: @either.weekly[i] }
  }

  @up_front.map(price => Row { up_front: price })
    + @weekly.map(price => Row { weekly: price })
    + @either.weekly.map(price => Row { up_front: @either.up_front, weekly: price })
}

// The prices on the ladder that offers just this way to pay.
pub fn Plan.ladder(self, way: Payment) -> read Ladder {
  match way {
    :up_front => @up_front
    :weekly => @weekly
  }
}

// The position in `rows` at which that ladder begins.
pub fn Plan.ladder_start(self, way: Payment) -> Size {
  match way {
    :up_front => 0
    :weekly => @up_front.size
  }
}

// The position in `rows` at which the ladder that offers both ways begins.
pub fn Plan.either_start(self) -> Size { @up_front.size + @weekly.size }

// A row as clients see it. They count rows from 1.
pub data RowView is Json { row: Int, up_front: Price?, weekly: Price? }

pub fn Row.view(self, position: Size) -> RowView {
  RowView { row: position + 1, up_front: @up_front, weekly: @weekly }
}
