// A study's seed, and the row that it draws for each household. Nothing here is given any answers.
import codec
import sha256
import server/store
import ./plans { Plan, Plans }

// The seed is fixed before anyone answers, and is private to this module until the study closes.
pub type Lottery { seed: Text, pub readonly closed_at: Moment? = none }
pub Lottery is store.Row, Equal

pub fn Lottery.new(random_bytes: [u8]) -> Lottery {
  // Every byte counts. A seed that kept just a few could be found by guessing at its hash.
  claim codec.from_hex(result.seed) is some(kept) and kept == random_bytes

  Lottery { seed: codec.hex(random_bytes) }
}

// This is shown from the start, so that anyone who notes it can tell that the seed wasn't swapped.
pub fn Lottery.commitment(self) -> Text { codec.hex(sha256.sha256(@seed)) }

pub fn Lottery.is_closed(self) -> Bool { @closed_at is not none }

pub fn Lottery.closed(self, now: Moment) -> Lottery {
  claim result.seed == @seed and result.closed_at == now

  Lottery { seed: @seed, closed_at: now }
}

pub fn Lottery.revealed_seed(self) -> Text? {
  claim (result is not none) == (@closed_at is not none)
  claim if result is some(seed) { seed == @seed }

  if @is_closed() { @seed } else { none }
}

// The positions of a plan in its study, and of a row in that plan.
pub data Place { plan: Size, row: Size }

// Draws a plan and then one of its rows, whether or not the household has answered it. README.md
// gives this recipe to those who check a draw, so it can't change.
pub fn drawn_place(seed: Str, household: Str, plans: Plans) -> Place {
  claim result.plan < plans.size and result.row < plans[result.plan].rows().size

  (first, second) = tickets(seed, household)
  plan = Int(first) % plans.size
  Place { plan, row: Int(second) % plans[plan].rows().size }
}

fn tickets(seed: Str, household: Str) -> (u32, u32) {
  digest = sha256.sha256("{seed}:{household}")
  (digest.load_be32(0), digest.load_be32(4))
}
