// These tests break each rule in `State.rules` on purpose. The routes never do, so nothing else
// would notice if a rule were weakened or removed.
import sha256
import ./samples { lights }
import ./sheets { Visit }

// Returns the name of the first rule that the edit breaks.
fn broken_rule(before: State, user_id: Str, make_edit: fn(edit State)) -> Text? {
  var after = copy before, tx = saved_state.fake_tx(user_id, Moment.epoch())
  make_edit(edit after)
  saved_state.run_rules(before, after, edit tx)
  tx.broken_rule.map(broken => "{broken.text()}")
}

fn is_allowed(before: State, user_id: Str, make_edit: fn(edit State)) -> Bool {
  broken_rule(before, user_id, make_edit) is none
}

fn sample_study() -> Study {
  Study { name: "Kijiji", currency: "KES", plans: [lights()], lottery: Lottery([3]) }
}

fn add_to_crew(edit state: State, member_id: Str) {
  state.crew.put(("s", member_id), Private("s", CrewMember { name: member_id }))
}

fn enroll(edit state: State, code: Str) {
  state.households.put(("s", code), Private("s", Household { name: "Amina" }))
}

// Ann runs the study "s", Wen is its field worker, and "h1" is enrolled.
fn open_state() -> State {
  var state = State {}
  state.studies.put("s", Private("ann", sample_study()))
  for member_id in ["ann", "wen"] { add_to_crew(edit state, member_id) }
  enroll(edit state, "h1")
  state
}

test "only its operator changes a study, and nobody removes one" {
  anns = Private("ann", sample_study())
  expect is_allowed(State {}, "ann", state => state.studies.put("s", anns))
  expect not is_allowed(State {}, "bo", state => state.studies.put("s", anns))
  expect not is_allowed(
    open_state(),
    "bo",
    state => state.studies.put("s", Private("bo", sample_study())),
  )
  expect not is_allowed(open_state(), "ann", state => state.studies.remove("s"))
}

test "only its operator chooses a study's crew" {
  key = ("s", sha256.sha256("code"))
  expect is_allowed(open_state(), "ann", state => state.invitations.put(key, Moment.epoch()))
  expect not is_allowed(open_state(), "wen", state => state.invitations.put(key, Moment.epoch()))
  expect not is_allowed(open_state(), "wen", state => state.crew.remove(("s", "ann")))

  var invited = open_state()
  invited.invitations.put(key, Moment.epoch())
  expect not is_allowed(invited, "bo", state => add_to_crew(edit state, "bo"))
  expect is_allowed(invited, "bo", state => {
    state.invitations.remove(key)
    add_to_crew(edit state, "bo")
  })
}

test "only the crew enrolls a household, and it then stays" {
  expect is_allowed(open_state(), "wen", state => enroll(edit state, "h2"))
  expect not is_allowed(open_state(), "bo", state => enroll(edit state, "h2"))
  expect not is_allowed(open_state(), "ann", state => state.households.remove(("s", "h1")))
}

fn visit(letters: Str) -> Visit { samples.sheet(letters).latest }

fn record(edit state: State, sheet: Sheet, household: Str = "h1") {
  state.sheets.put(("s", household, "lights"), Private("s", sheet))
}

fn answered_state(letters: Str) -> State {
  var state = open_state()
  record(edit state, Sheet { latest: visit(letters) })
  state
}

const steady = "UUD WWD WWU"
const muddled = "UUD WDW UUU"

test "only the crew records answers, for enrolled households" {
  sheet = Sheet { latest: visit(steady) }
  expect is_allowed(open_state(), "wen", state => record(edit state, sheet))
  strangers = Sheet { latest: Visit { ..visit(steady), recorded_by: "bo" } }
  expect not is_allowed(open_state(), "bo", state => record(edit state, strangers))
  expect not is_allowed(open_state(), "wen", state => record(edit state, sheet, "h2"))
}

test "a visit says who recorded it, and when" {
  for latest in [
    Visit { ..visit(steady), recorded_by: "ann" },
    Visit { ..visit(steady), recorded_at: Moment.epoch() + 1s },
  ] {
    expect not is_allowed(open_state(), "wen", state => record(edit state, Sheet { latest }))
  }
}

test "only flagged answers are revisited, and they're kept" {
  for first in [steady, muddled] {
    (before, latest) = (answered_state(first), visit("DDD DDD DDD"))
    revisited = Sheet { earlier: [visit(first)], latest }
    expect is_allowed(before, "wen", state => record(edit state, revisited)) == (first == muddled)
    expect not is_allowed(before, "wen", state => record(edit state, Sheet { latest }))
    expect not is_allowed(before, "ann", state => state.sheets.remove(("s", "h1", "lights")))
  }
}

test "answers fit their plan, and each contradiction is flagged" {
  for latest in [Visit { ..visit(muddled), flagged: [] }, Visit { ..visit(steady), choices: [] }] {
    expect not is_allowed(open_state(), "wen", state => record(edit state, Sheet { latest }))
  }
}

fn closed_study() -> Study {
  Study { ..sample_study(), lottery: sample_study().lottery.closed(Moment.epoch()) }
}

// The sample's seed draws row 8 for "h1".
const true_draw = Draw { place: lottery.Place { plan: 0, row: 7 }, outcome: :weekly(110) }

fn close(edit state: State, study: Study = closed_study(), draw: Draw? = true_draw) {
  state.studies.put("s", Private("ann", study))
  if draw is some(made) { state.draws.put(("s", "h1"), Private("s", made)) }
}

fn closed_state() -> State {
  var state = answered_state(steady)
  close(edit state)
  state
}

test "a study's only change is to close, once" {
  repriced = Study { ..sample_study(), plans: [Plan { ..lights(), up_front: [1, 2, 3] }] }
  for study in [repriced, Study { ..sample_study(), lottery: Lottery([0]) }] {
    expect not is_allowed(
      open_state(),
      "ann",
      state => state.studies.put("s", Private("ann", study)),
    )
  }

  expect not is_allowed(
    closed_state(),
    "ann",
    state => state.studies.put("s", Private("ann", sample_study())),
  )
}

test "closing draws the seed's row for every household, and offers what was chosen there" {
  before = answered_state(steady)
  expect is_allowed(before, "ann", state => close(edit state))
  expect not is_allowed(before, "ann", state => close(edit state, draw: none))
  expect not is_allowed(before, "ann", state => close(edit state, sample_study()))
  for draw in [
    Draw { place: lottery.Place { plan: 0, row: 0 }, outcome: :up_front(500) },
    Draw { ..true_draw, outcome: :weekly(110.01) },
    Draw { ..true_draw, outcome: :up_front(1000) },
    Draw { ..true_draw, outcome: :declined },
    Draw { ..true_draw, outcome: :unanswered },
    Draw { ..true_draw, is_contradicted: true },
  ] {
    expect not is_allowed(before, "ann", state => close(edit state, draw: draw))
  }
}

test "after closing, the households, answers and draws are fixed" {
  expect not is_allowed(closed_state(), "wen", state => enroll(edit state, "h2"))
  expect not is_allowed(closed_state(), "ann", state => state.draws.remove(("s", "h1")))

  var unanswered = open_state()
  close(edit unanswered, draw: Draw { ..true_draw, outcome: :unanswered })
  expect not is_allowed(unanswered, "wen", state => record(edit state, samples.sheet(steady)))
}

test "only the crew follows up, and only on an offer" {
  paid = Private("s", FollowUp {
    followed_through: true,
    recorded_by: "wen",
    recorded_at: Moment.epoch(),
  })

  var declined = answered_state("DDD DDD DDD")
  close(edit declined, draw: Draw { ..true_draw, outcome: :declined })
  expect is_allowed(closed_state(), "wen", state => state.follow_ups.put(("s", "h1"), paid))
  expect not is_allowed(closed_state(), "bo", state => state.follow_ups.put(("s", "h1"), paid))
  expect not is_allowed(declined, "wen", state => state.follow_ups.put(("s", "h1"), paid))
}

test "a study's rows are private to it" {
  rule = "a study's rows are private to it"
  (member, household) = (CrewMember { name: "bo" }, Household { name: "Amina" })
  expect broken_rule(
    open_state(),
    "ann",
    state => state.crew.put(("s", "bo"), Private("t", member)),
  ) == rule
  expect broken_rule(
    open_state(),
    "wen",
    state => state.households.put(("s", "h2"), Private("t", household)),
  ) == rule
  expect broken_rule(
    open_state(),
    "wen",
    state => state.sheets.put(("s", "h1", "lights"), Private("t", samples.sheet(steady))),
  ) == rule
  expect broken_rule(answered_state(steady), "ann", state => {
    close(edit state)
    state.draws.put(("s", "h1"), Private("t", true_draw))
  }) == rule

  paid = FollowUp { followed_through: true, recorded_by: "wen", recorded_at: Moment.epoch() }
  expect broken_rule(
    closed_state(),
    "wen",
    state => state.follow_ups.put(("s", "h1"), Private("t", paid)),
  ) == rule
}
