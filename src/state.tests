// These tests break each rule in `State.rules` on purpose. The routes never do, so nothing else
// would notice if a rule were weakened or removed.
import ./samples { lights }

fn is_allowed(before: State, user_id: Str, make_edit: fn(edit State)) -> Bool {
  var after = copy before, tx = saved_state.fake_tx(user_id, Moment.epoch())
  make_edit(edit after)
  saved_state.run_rules(before, after, edit tx)
  tx.broken_rule is none
}

fn sample_study() -> Study { Study { name: "Kijiji", currency: "KES", plans: [lights()] } }

// Ann runs the study "s".
fn open_state() -> State {
  var state = State {}
  state.studies.put("s", Private("ann", sample_study()))
  state
}

test "only its operator changes a study, and nobody removes one" {
  anns = Private("ann", sample_study())
  expect is_allowed(State {}, "ann", state => state.studies.put("s", anns))
  expect not is_allowed(State {}, "bo", state => state.studies.put("s", anns))
  expect not is_allowed(
    open_state(),
    "bo",
    state => state.studies.put("s", Private("bo", sample_study())),
  )
  expect not is_allowed(open_state(), "ann", state => state.studies.remove("s"))
}
