// These tests break each rule in `State.rules` on purpose. The routes never do, so nothing else
// would notice if a rule were weakened or removed. Each names the rule that it expects to break,
// since another could otherwise stand in for it.
import sha256
import ./samples { lights, visit }
import ./sheets { Visit }

// Returns the name of the first rule that the edit breaks.
fn broken_rule(before: State, user_id: Str, make_edit: fn(edit State)) -> Text? {
  var after = copy before, tx = saved_state.fake_tx(user_id, Moment.epoch())
  make_edit(edit after)
  saved_state.run_rules(before, after, edit tx)
  tx.broken_rule.map(broken => "{broken.text()}")
}

fn is_allowed(before: State, user_id: Str, make_edit: fn(edit State)) -> Bool {
  broken_rule(before, user_id, make_edit) is none
}

fn sample_study() -> Study {
  Study { name: "Kijiji", currency: "KES", plans: [lights()], lottery: Lottery([3]) }
}

fn add_to_crew(edit state: State, member_id: Str) {
  state.crew.put(("s", member_id), Private("s", CrewMember { name: member_id }))
}

fn enroll(edit state: State, code: Str) {
  state.households.put(("s", code), Private("s", Household { name: "Amina" }))
}

// Ann runs the study "s", Wen is its field worker, and "h1" is enrolled.
fn open_state() -> State {
  var state = State {}
  state.studies.put("s", Private("ann", sample_study()))
  for member_id in ["ann", "wen"] { add_to_crew(edit state, member_id) }
  enroll(edit state, "h1")
  state
}

fn record(edit state: State, sheet: Sheet, household: Str = "h1") {
  state.sheets.put(("s", household, "lights"), Private("s", sheet))
}

fn answered_state(letters: Str) -> State {
  var state = open_state()
  record(edit state, Sheet { latest: visit(letters) })
  state
}

const steady = "UUD WWD WWU"
const muddled = "UUD WDW UUU"

fn closed_study() -> Study {
  Study { ..sample_study(), lottery: sample_study().lottery.closed(Moment.epoch()) }
}

// The sample's seed draws row 8 for "h1".
const true_draw = Draw { place: lottery.Place { plan: 0, row: 7 }, outcome: :weekly(110) }

fn close(edit state: State, study: Study = closed_study(), draw: Draw? = true_draw) {
  state.studies.put("s", Private("ann", study))
  if draw is some(made) { state.draws.put(("s", "h1"), Private("s", made)) }
}

fn closed_state() -> State {
  var state = answered_state(steady)
  close(edit state)
  state
}

fn put_study(edit state: State, study: Study, owner: Str = "ann") {
  state.studies.put("s", Private(owner, study))
}

test "only its operator changes a study, and nobody removes one" {
  rule = "only its operator changes a study, and nobody removes one"
  expect is_allowed(State {}, "ann", state => put_study(edit state, sample_study()))
  expect broken_rule(State {}, "bo", state => put_study(edit state, sample_study())) == rule
  expect broken_rule(open_state(), "bo", state => put_study(edit state, sample_study(), "bo"))
    == rule
  expect broken_rule(open_state(), "ann", state => put_study(edit state, sample_study(), "bo"))
    == rule
  expect broken_rule(answered_state(steady), "wen", state => close(edit state)) == rule
  expect broken_rule(open_state(), "ann", state => state.studies.remove("s")) == rule
}

test "only its operator chooses a study's crew" {
  rule = "only its operator chooses a study's crew"
  key = ("s", sha256.sha256("code"))
  expect is_allowed(open_state(), "ann", state => state.invitations.put(key, Moment.epoch()))
  expect broken_rule(open_state(), "wen", state => state.invitations.put(key, Moment.epoch()))
    == rule
  expect broken_rule(open_state(), "wen", state => state.crew.remove(("s", "ann"))) == rule

  var invited = open_state()
  invited.invitations.put(key, Moment.epoch())
  expect broken_rule(invited, "bo", state => add_to_crew(edit state, "bo")) == rule
  for joiner in ["bo", "yao"] {
    expect broken_rule(invited, "bo", state => {
      state.invitations.remove(key)
      add_to_crew(edit state, joiner)
    }) == if joiner == "bo" { none } else { rule }
  }
}

test "only the crew enrolls a household, and nobody edits one" {
  rule = "only the crew enrolls a household, and nobody edits one"
  renamed = Private("s", Household { name: "Baraka" })
  regrouped = Private("s", Household { name: "Amina", group: "hill" })
  expect is_allowed(open_state(), "wen", state => enroll(edit state, "h2"))
  expect broken_rule(open_state(), "bo", state => enroll(edit state, "h2")) == rule
  for changed in [renamed, regrouped] {
    expect broken_rule(open_state(), "ann", state => state.households.put(("s", "h1"), changed))
      == rule
  }
}

fn remove(edit state: State, code: Str = "h1") { state.households.remove(("s", code)) }

test "only the operator removes a household" {
  rule = "only the operator removes a household"
  expect is_allowed(open_state(), "ann", state => remove(edit state))
  for member_id in ["wen", "bo"] {
    expect broken_rule(open_state(), member_id, state => remove(edit state)) == rule
  }
}

test "a household that has been visited stays" {
  rule = "a household that has been visited stays"
  var before = answered_state(each(steady, muddled))
  expect broken_rule(before, "ann", state => remove(edit state)) == rule
  expect broken_rule(before, "ann", state => {
    remove(edit state)
    state.sheets.remove(("s", "h1", "lights"))
  }) == rule

  // A visit to "h1" isn't one to "h".
  enroll(edit before, "h")
  expect is_allowed(before, "ann", state => remove(edit state, "h"))
}

test "only the crew records answers, for enrolled households" {
  rule = "only the crew records answers, for enrolled households"
  sheet = Sheet { latest: visit(steady) }
  strangers = Sheet { latest: Visit { ..visit(steady), recorded_by: "bo" } }
  expect is_allowed(open_state(), "wen", state => record(edit state, sheet))
  expect broken_rule(open_state(), "bo", state => record(edit state, strangers)) == rule
  expect broken_rule(open_state(), "wen", state => record(edit state, sheet, "h2")) == rule
}

test "a visit says who recorded it, and when" {
  rule = "a visit says who recorded it, and when"
  for latest in [
    Visit { ..visit(steady), recorded_by: "ann" },
    Visit { ..visit(steady), recorded_at: Moment.epoch() + 1s },
  ] {
    expect broken_rule(open_state(), "wen", state => record(edit state, Sheet { latest })) == rule
  }
}

test "only flagged answers are revisited, and they're kept" {
  rule = "only flagged answers are revisited, and they're kept"
  latest = visit("DDD DDD DDD")
  for first in [steady, muddled] {
    before = answered_state(first)
    revisited = Sheet { earlier: [visit(first)], latest }
    expect broken_rule(before, "wen", state => record(edit state, revisited))
      == if first == muddled { none } else { rule }
    expect broken_rule(before, "wen", state => record(edit state, Sheet { latest })) == rule
    expect broken_rule(before, "ann", state => state.sheets.remove(("s", "h1", "lights"))) == rule
  }

  made_up = Sheet { earlier: [visit("DUU DDD UUU")], latest }
  for before in [open_state(), answered_state(muddled)] {
    expect broken_rule(before, "wen", state => record(edit state, made_up)) == rule
  }
}

test "answers fit their plan, and each contradiction is flagged" {
  rule = "answers fit their plan, and each contradiction is flagged"
  for latest in [
    Visit { ..visit(muddled), flagged: [] },
    Visit { ..visit(muddled), flagged: [4] },
    Visit { ..visit(steady), flagged: [0] },
    Visit { ..visit(steady), choices: [] },
    Visit { ..visit(steady), choices: samples.choices("WWD WWD WWU") },
  ] {
    expect broken_rule(open_state(), "wen", state => record(edit state, Sheet { latest })) == rule
  }

  stray = Private("s", samples.sheet(steady))
  expect broken_rule(open_state(), "wen", state => state.sheets.put(("s", "h1", "fridge"), stray))
    == rule
}

test "a study's only change is to close, once" {
  rule = "a study's only change is to close, once"
  repriced = Plan { ..lights(), up_front: [1, 2, 3] }
  for study in [
    Study { ..sample_study(), plans: [repriced] },
    Study { ..sample_study(), lottery: Lottery([0]) },
    Study { ..closed_study(), plans: [repriced] },
    Study { ..closed_study(), lottery: Lottery([0]).closed(Moment.epoch()) },
  ] {
    expect broken_rule(open_state(), "ann", state => put_study(edit state, study)) == rule
  }

  expect broken_rule(State {}, "ann", state => put_study(edit state, closed_study())) == rule
  expect broken_rule(closed_state(), "ann", state => put_study(edit state, sample_study())) == rule

  var closed_before = answered_state(steady)
  close(edit closed_before, Study {
    ..sample_study(),
    lottery: sample_study().lottery.closed(Moment.epoch() - 1s),
  })

  expect broken_rule(closed_before, "ann", state => put_study(edit state, closed_study())) == rule
}

test "the seed picks the row, and the offer is what was chosen there" {
  rule = "the seed picks the row, and the offer is what was chosen there"
  before = answered_state(steady)
  expect is_allowed(before, "ann", state => close(edit state))
  expect broken_rule(before, "ann", state => close(edit state, sample_study())) == rule
  for draw in [
    Draw { place: lottery.Place { plan: 0, row: 0 }, outcome: :up_front(500) },
    Draw { ..true_draw, outcome: :weekly(110.01) },
    Draw { ..true_draw, outcome: :up_front(1000) },
    Draw { ..true_draw, outcome: :declined },
    Draw { ..true_draw, outcome: :unanswered },
    Draw { ..true_draw, is_contradicted: true },
  ] {
    expect broken_rule(before, "ann", state => close(edit state, draw: draw)) == rule
  }

  expect broken_rule(open_state(), "ann", state => close(edit state)) == rule
}

test "the seed picks the plan too" {
  study = Study { ..sample_study(), plans: [lights(), Plan { ..lights(), code: "lamps" }] }
  closed = Study { ..study, lottery: study.lottery.closed(Moment.epoch()) }
  var before = open_state()
  put_study(edit before, study)
  allowed = [0, 1].map(plan => {
    draw = Draw { place: lottery.Place { plan, row: 7 }, outcome: :unanswered }
    is_allowed(before, "ann", state => close(edit state, closed, draw))
  })

  expect allowed == [false, true]
}

test "closing draws for every household" {
  rule = "closing draws for every household"
  expect broken_rule(answered_state(steady), "ann", state => close(edit state, draw: none)) == rule

  // A draw for someone who isn't enrolled doesn't make up the number.
  place = lottery.drawn_place("03", "h2", [lights()])
  expect broken_rule(answered_state(steady), "ann", state => {
    close(edit state, draw: none)
    state.draws.put(("s", "h2"), Private("s", Draw { place, outcome: :unanswered }))
  }) == rule
}

test "households and answers only change before closing" {
  rule = "households and answers only change before closing"
  expect broken_rule(closed_state(), "wen", state => enroll(edit state, "h2")) == rule

  var unanswered = open_state()
  close(edit unanswered, draw: Draw { ..true_draw, outcome: :unanswered })
  expect broken_rule(unanswered, "wen", state => record(edit state, samples.sheet(steady))) == rule
  expect broken_rule(unanswered, "ann", state => remove(edit state)) == rule
}

test "a draw is made at closing, and never changes" {
  rule = "a draw is made at closing, and never changes"
  other = Private("s", Draw { ..true_draw, outcome: :declined })
  expect broken_rule(closed_state(), "ann", state => state.draws.remove(("s", "h1"))) == rule
  expect broken_rule(closed_state(), "ann", state => state.draws.put(("s", "h1"), other)) == rule
  expect broken_rule(closed_state(), "ann", state => state.draws.put(("s", "h2"), other)) == rule
}

const paid = FollowUp { followed_through: true, recorded_by: "wen", recorded_at: Moment.epoch() }

fn follow_up(edit state: State) { state.follow_ups.put(("s", "h1"), Private("s", paid)) }

test "only the crew follows up, and only on an offer" {
  rule = "only the crew follows up, and only on an offer"
  var declined = answered_state("DDD DDD DDD"), followed_up = closed_state()
  close(edit declined, draw: Draw { ..true_draw, outcome: :declined })
  follow_up(edit followed_up)
  expect is_allowed(closed_state(), "wen", state => follow_up(edit state))
  expect broken_rule(closed_state(), "bo", state => follow_up(edit state)) == rule
  expect broken_rule(declined, "wen", state => follow_up(edit state)) == rule
  expect broken_rule(answered_state(steady), "wen", state => follow_up(edit state)) == rule
  expect broken_rule(followed_up, "wen", state => state.follow_ups.remove(("s", "h1"))) == rule
}

test "a study's rows are private to it" {
  rule = "a study's rows are private to it"
  (member, household) = (CrewMember { name: "bo" }, Household { name: "Amina" })
  expect broken_rule(
    open_state(),
    "ann",
    state => state.crew.put(("s", "bo"), Private("t", member)),
  ) == rule
  expect broken_rule(
    open_state(),
    "wen",
    state => state.households.put(("s", "h2"), Private("t", household)),
  ) == rule
  expect broken_rule(
    open_state(),
    "wen",
    state => state.sheets.put(("s", "h1", "lights"), Private("t", samples.sheet(steady))),
  ) == rule
  expect broken_rule(answered_state(steady), "ann", state => {
    close(edit state)
    state.draws.put(("s", "h1"), Private("t", true_draw))
  }) == rule

  expect broken_rule(
    closed_state(),
    "wen",
    state => state.follow_ups.put(("s", "h1"), Private("t", paid)),
  ) == rule
}
