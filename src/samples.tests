// Plans and answers that several files' tests use.
import ./answers { Choice }
import ./plans { Either, Plan }
import ./sheets { Sheet, Visit }

// Rows 1 to 3 are up front, 4 to 6 are weekly, and 7 to 9 offer both.
pub fn lights() -> Plan {
  Plan {
    code: "lights",
    description: "Two lights and a phone charger for a year",
    weeks: 10,
    up_front: [500, 1000, 1500],
    weekly: [60, 120, 180],
    either: Either { up_front: 1000, weekly: [100, 110, 130] },
  }
}

// The plan in README.md's example, which has two rows on each ladder.
pub fn readme_lights() -> Plan {
  Plan {
    ..lights(),
    up_front: [500, 1000],
    weekly: [60, 120],
    either: Either { up_front: 1000, weekly: [110, 130] },
  }
}

// This has one row on each ladder.
pub fn fridge() -> Plan {
  Plan {
    code: "fridge",
    description: "A small fridge for a year",
    weeks: 52,
    up_front: [9000],
    weekly: [199.99],
    either: Either { up_front: 8000, weekly: [175.50] },
  }
}

// Rows 3 and 4 offer both ways to pay.
pub fn radio() -> Plan {
  Plan {
    code: "radio",
    description: "A radio for a month",
    weeks: 4,
    up_front: [300],
    weekly: [80],
    either: Either { up_front: 250, weekly: [70, 75] },
  }
}

// Reads a letter for each row, such as "UUD WDD WWU". Spaces only set the ladders apart.
pub fn choices(letters: Str) -> List<Choice> {
  letters.replace(" ", "").bytes.map(letter => match letter {
    'U' => Choice.up_front
    'W' => Choice.weekly
    'D' => Choice.decline
    else => panic("a choice is U, W or D")
  })
}

// A visit that Wen recorded, with any contradiction flagged.
pub fn visit(letters: Str, plan: Plan = lights()) -> Visit {
  sheets.visit_of(plan, choices(letters), "wen", Moment.epoch()) else panic("the letters fit")
}

// A visit to each of several households.
pub fn visits(households: [Str], plan: Plan = lights()) -> List<Visit> {
  households.map(letters => visit(letters, plan))
}

// A sheet for `lights`, from one visit.
pub fn sheet(letters: Str) -> Sheet { Sheet { latest: visit(letters) } }
