// Recording a visit or a revisit, and listing them after closing.
import json
import tasks
import server/scenarios { kill, start, TestClient, wait }
import ../main { with_server }
import ../samples { choices, fridge, lights, readme_lights }
import ./helpers {
  close, close_unfinished, create_study, enroll, enroll_as, hire, is_refused, remove, sign_up,
  study_with_household, visit,
}

test "contradictory answers are flagged until a revisit settles them" with scenarios {
  with_server(() => {
    (ann, study) = study_with_household([lights(), fridge()])
    expect visit(ann, study, "h1", "UUD WDW UUU").json_at("flagged")
      == `[{"row":5,"weekly":120.00,"choice":"decline","contradicts":[6]},`
        + `{"row":6,"weekly":180.00,"choice":"weekly","contradicts":[5]}]`
    expect ann.get("{study}/revisits").json_at("revisits")
      == `[{"household":"h1","plan":"lights","visits":1,"rows":[5,6]}]`

    expect visit(ann, study, "h1", "UUD WWD WWU", number: 2).status() == 201
    expect ann.get("{study}/revisits").json_at("revisits") == "[]"
    expect ann.get("{study}/households/h1").json_at("plans")
      == `[{"plan":"lights","status":"sealed","visits":2,"flagged":[]},`
        + `{"plan":"fridge","status":"unanswered","visits":0,"flagged":[]}]`
  })
}

test "a visit needs a household, a plan and a choice that each row offers" with scenarios {
  with_server(() => {
    (ann, study) = study_with_household()
    expect visit(ann, study, "h2", "UUD WWD WWU").status() == 404
    expect is_refused(visit(ann, study, "h1", "U W U", "fridge"), 400, "unknown_plan")
    expect is_refused(visit(ann, study, "h1", "UUD WWD WW"), 400, "bad_choices")
    expect is_refused(visit(ann, study, "h1", "WWD WWD WWU"), 400, "bad_choices")
  })
}

test "of two visits at the same time, the first to be saved seals the answers" with scenarios {
  with_server(() => {
    (ann, study) = study_with_household()
    answers = ["UUD WWD WWU", "DDD DDD DDD"]
    replies = simulate(only: [], () => tasks.map_index(2, i => visit(ann, study, "h1", answers[i])))
    expect replies.count(reply => reply.status() == 201) == 1
    expect replies.count(reply => is_refused(reply, 409, "sealed")) == 1
  })
}

test "a visit is saved only with the next number, however late it's sent again" with scenarios {
  with_server(() => {
    (ann, study) = study_with_household([readme_lights()])
    (one, two) = (ann.with_header("idempotency-key", "1"), ann.with_header("idempotency-key", "2"))
    first = visit(one, study, "h1", "UU DW WU")
    expect first.text_at("status") == "flagged" and first.int_at("visits") == 1
    second = visit(two, study, "h1", "DU WD WD", number: 2)
    expect second.text_at("status") == "flagged" and second.int_at("visits") == 2

    wait(48h)
    expect is_refused(visit(one, study, "h1", "UU DW WU"), 409, "wrong_number")
    expect is_refused(visit(two, study, "h1", "DU WD WD", number: 2), 409, "wrong_number")
    expect ann.get("{study}/revisits").json_at("revisits")
      == `[{"household":"h1","plan":"lights","visits":2,"rows":[1,2,6]}]`

    for number in [4, 0, -1, Int.min_value(), Int.max_value()] {
      expect is_refused(visit(ann, study, "h1", "UU WW WU", number: number), 409, "wrong_number")
    }

    third = visit(ann.with_header("idempotency-key", "3"), study, "h1", "UU WW WU", number: 3)
    expect third.text_at("status") == "sealed" and third.int_at("visits") == 3
    again = visit(ann.with_header("idempotency-key", "4"), study, "h1", "UU WW WU", number: 3)
    expect is_refused(again, 409, "sealed")

    _ = enroll(ann, study, "h2")
    expect is_refused(visit(ann, study, "h2", "UU WW WU", number: 2), 409, "wrong_number")
    expect ann.get("{study}/households/h2").text_at("plans.0.status") == "unanswered"
  })
}

test "a visit's other refusals come before that of its number" with scenarios {
  with_server(() => {
    (ann, study) = study_with_household()
    expect visit(sign_up("eve"), study, "h1", "UUD WWD WWU", number: 5).status() == 404
    expect visit(ann, study, "h2", "UUD WWD WWU", number: 5).status() == 404
    expect is_refused(visit(ann, study, "h1", "U W U", "fridge", 5), 400, "unknown_plan")
    expect is_refused(visit(ann, study, "h1", "UUD", number: 5), 400, "bad_choices")
    _ = close_unfinished(ann, study)
    expect is_refused(visit(ann, study, "h1", "UUD WWD WWU", number: 5), 409, "closed")
  })
}

// A visit of "UU WW WW", with one more field that's sent just as it's written.
fn visit_json_with(field: Str) -> Text {
  "\{\"plan\":\"lights\",\"choices\":{json.encode(choices("UU WW WW"))},{field}}"
}

test "a visit's number has to be a 64-bit integer" with scenarios {
  with_server(() => {
    (ann, study) = study_with_household([readme_lights()])
    path = "{study}/households/h1/visits"
    for field in [`"number":1.5`, `"number":9223372036854775808`] {
      expect ann.post(path, visit_json_with(field)).status() == 400
    }

    expect ann.post(path, visit_json_with(`"number":1`)).status() == 201
  })
}

test "of flagged visits with one number at the same time, just one is saved" with scenarios {
  with_server(() => {
    (ann, study) = study_with_household()
    answers = ["UUD WDW UUU", "UUD WDW UUU", "DUU DDD UUU"]
    replies = simulate(only: [], () => tasks.map_index(3, i => visit(ann, study, "h1", answers[i])))
    expect replies.count(reply => is_refused(reply, 409, "wrong_number")) == 2
    saved = replies.first_where(reply => reply.status() == 201)
    expect saved?.body == ann.get("{study}/households/h1").json_at("plans.0")
  })
}

test "a household is asked about a plan at most 20 times" with scenarios {
  with_server(() => {
    (ann, study) = study_with_household()
    for number in 1..=20 {
      expect visit(ann, study, "h1", "UUD WDW UUU", number: number).status() == 201
    }

    for number in [1, 21] {
      expect is_refused(
        visit(ann, study, "h1", "UUD WWD WWU", number: number),
        409,
        "too_many_visits",
      )
    }
  })
}

// A retry that was saved again would take the place of the revisit that came after it.
test "a visit that's retried isn't saved again, even after a restart or a day" with scenarios {
  with_server(() => {
    (ann, study) = study_with_household()
    retrier = ann.with_header("idempotency-key", "first visit")
    first = visit(retrier, study, "h1", "UUD WDW UUU")
    revisit = visit(ann, study, "h1", "DUU DDD UUU", number: 2)
    kill()
    start([])
    wait(23h)
    expect visit(retrier, study, "h1", "UUD WDW UUU").body == first.body
    expect is_refused(visit(retrier, study, "h1", "UUD WWD WWU"), 409, "key_reused")
    expect ann.get("{study}/households/h1").json_at("plans.0") == revisit.body

    // By now its idempotency key has been forgotten.
    wait(2h)
    expect is_refused(visit(retrier, study, "h1", "UUD WDW UUU"), 409, "wrong_number")
    expect ann.get("{study}/households/h1").json_at("plans.0") == revisit.body
  })
}

// Returns the operator, and the path of a study in which "h7" was Amna, and is now Juma.
fn juma_in_place_of_amna() -> (TestClient, Text) {
  ann = sign_up("ann")
  study = create_study(ann, [readme_lights()])
  _ = enroll_as(ann, study, "h7", "Amna")
  expect remove(ann, study, "h7").status() == 204
  expect enroll_as(ann, study, "h7", "Juma").status() == 201
  (ann, study)
}

test "a late visit that names its family isn't saved for its code's next one" with scenarios {
  with_server(() => {
    (ann, study) = juma_in_place_of_amna()
    saved = scenarios.stored_rows()
    for name in ["Amna", "juma", "Juma ", "Jum"] {
      expect is_refused(visit(ann, study, "h7", "UU WW WW", name: name), 409, "wrong_household")
    }

    expect scenarios.stored_rows() == saved
    expect ann.get("{study}/households/h7").text_at("plans.0.status") == "unanswered"
    own = visit(ann, study, "h7", "DD DD DD", number: 1, name: "Juma")
    expect own.status() == 201 and own.text_at("status") == "sealed"
  })
}

test "a name is compared byte for byte, and a null one counts as none" with scenarios {
  (composed, decomposed) = ("Jos\u{e9}", "Jose\u{301}")
  with_server(() => {
    ann = sign_up("ann")
    study = create_study(ann, [readme_lights()])
    expect enroll_as(ann, study, "h1", composed).status() == 201
    expect is_refused(enroll_as(ann, study, "h1", decomposed), 409, "code_taken")
    expect is_refused(visit(ann, study, "h1", "UU WW WW", name: decomposed), 409, "wrong_household")

    nameless = ann.post("{study}/households/h1/visits", visit_json_with(`"name":null`))
    expect nameless.status() == 201 and nameless.text_at("status") == "sealed"
  })
}

test "a visit's name is checked after the closing and the code, and before the rest"
    with scenarios {
  with_server(() => {
    (ann, study) = juma_in_place_of_amna()
    expect visit(ann, study, "h7", "DD DD DD", name: "Juma").status() == 201
    for (letters, plan) in [("UU WW WW", "lights"), ("UU", "lights"), ("UU WW WW", "fans")] {
      expect is_refused(
        visit(ann, study, "h7", letters, plan, name: "Amna"),
        409,
        "wrong_household",
      )
    }

    expect is_refused(visit(ann, study, "h7", "UU WW WW", name: "Juma"), 409, "sealed")
    expect is_refused(visit(ann, study, "h7", "UU WW WW"), 409, "sealed")
    for name in ["", " ", "a".repeat(121)] {
      expect visit(ann, study, "h7", "UU WW WW", name: name).status() == 400
    }

    expect visit(ann, study, "h9", "UU WW WW", name: "Amna").status() == 404
    _ = enroll_as(ann, study, "h8", "Amna")
    misnumbered = visit(ann, study, "h8", "UU WW WW", number: 5, name: "Juma")
    expect is_refused(misnumbered, 409, "wrong_household")
    expect visit(ann, study, "h8", "UU WW WW").status() == 201

    expect close(ann, study).status() == 200
    expect is_refused(visit(ann, study, "h7", "UU WW WW", name: "Amna"), 409, "closed")
  })
}

test "a named visit that races its code's change of family is never the new family's"
    with scenarios {
  with_server(() => {
    ann = sign_up("ann")
    study = create_study(ann, [readme_lights()])
    _ = enroll_as(ann, study, "h7", "Amna")
    statuses = simulate(only: [], () => tasks.map_index(2, i => {
      if i == 0 { return visit(ann, study, "h7", "UU WW WW", name: "Amna") }
      _ = remove(ann, study, "h7")
      enroll_as(ann, study, "h7", "Juma")
    })).map(reply => reply.status())

    shown = ann.get("{study}/households/h7")
    family = (shown.text_at("name"), shown.text_at("plans.0.status"))
    if statuses[0] == 201 {
      expect statuses[1] == 409 and family == ("Amna", "sealed")
    } else {
      expect statuses[0] is 404 | 409 and statuses[1] == 201 and family == ("Juma", "unanswered")
    }
  })
}

test "after closing, the operator can read every visit, and a flagged draw says so" with scenarios {
  with_server(() => {
    (ann, study) = study_with_household([fridge()])
    for at, letters in ["U D D", "U W D"] { _ = visit(ann, study, "h1", letters, "fridge", at + 1) }
    expect is_refused(ann.get("{study}/households/h1/visits"), 409, "still_open")

    _ = close_unfinished(ann, study)
    listed = ann.get("{study}/households/h1/visits")
    expect listed.json_at("visits.0.choices") == `["up_front","decline","decline"]`
    expect listed.json_at("visits.1.flagged_rows") == "[1,2,3]"
    expect ann.get("{study}/households/h1/draw").json_at("contradicted") == "true"
  })
}

test "each visit is listed with who recorded it and when, even once they've left" with scenarios {
  with_server(() => {
    (ann, study) = study_with_household()
    (wen, yao) = (sign_up("wen"), sign_up("yao"))
    own_place = "{study}/crew/{ann.get("{study}/crew").text_at("crew.0.id")}"
    places = [hire(ann, study, wen), hire(ann, study, yao), own_place]
    _ = visit(wen, study, "h1", "UUD WDW UUU")
    expect ann.delete(places[0]).status() == 204
    wait(48h)
    _ = visit(yao, study, "h1", "DUU DDD UUU", number: 2)
    wait(12h)
    _ = visit(ann, study, "h1", "UUD WWD WWU", number: 3)
    wait(12h)

    _ = close(ann, study)
    listed = ann.get("{study}/households/h1/visits")
    for at, (name, age) in [("wen", 72h), ("yao", 24h), ("ann", 12h)] {
      expect "{study}/crew/{listed.text_at("visits.{at}.recorded_by")}" == places[at]
      expect listed.text_at("visits.{at}.recorded_by_name") == name
      expect listed.is_time_near("visits.{at}.recorded_at", -age)
    }
  })
}
