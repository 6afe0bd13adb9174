// Removing a household that was enrolled by mistake.
import tasks
import server/scenarios { anonymous, kill, start, TestClient }
import ../main { with_server }
import ../samples { fridge, lights, readme_lights }
import ./helpers {
  close, close_unfinished, create_study, enroll, fields_at, follow_up, hire, is_refused, read_pages,
  remove, sign_up, study_with_household, visit,
}

fn listed_codes(client: TestClient, study: Str) -> List<Text> {
  read_pages(client, "{study}/households", "households", "code", 50)
}

test "a removed household is in no list, doesn't hold up closing, and isn't counted"
    with scenarios {
  with_server(() => {
    ann = sign_up("ann")
    study = create_study(ann, [readme_lights()])
    for (code, group) in [("h1", "river"), ("h2", "river"), ("h3", "hil")] {
      _ = enroll(ann, study, code, group)
    }

    _ = visit(ann, study, "h1", "UU WW WW")
    _ = visit(ann, study, "h2", "UD WD DD")
    expect is_refused(close(ann, study), 409, "visits_left")
    removed = remove(ann, study, "h3")
    expect removed.status() == 204 and removed.body == ""
    expect listed_codes(ann, study) == ["h1", "h2"]
    expect ann.get("{study}/households/h3").status() == 404
    expect visit(ann, study, "h3", "UU WW WW").status() == 404
    expect close(ann, study).status() == 200

    expect read_pages(ann, "{study}/draws", "draws", "household", 50) == ["h1", "h2"]
    for page in ["draw", "visits"] {
      expect ann.get("{study}/households/h3/{page}").status() == 404
    }

    expect follow_up(ann, study, "h3", true).status() == 404
    report = ann.get("{study}/report")
    expect ["households", "plans.0.counted", "plans.0.unanswered"].map(name => report.int_at(name))
      == [2, 2, 0]

    tariffs = ann.get("{study}/tariffs/lights?take_up=100")
    (fields, profit) = (["yes", "no", "unsure", "profit"], `{"low":1000.00,"high":1000.00}`)
    expect fields_at(tariffs, "up_front.prices.0", fields) == ["2", "0", "0", profit]
    expect fields_at(tariffs, "up_front.prices.1", fields) == ["1", "1", "0", profit]
    for page in ["report", "tariffs/lights"] {
      expect ann.get("{study}/{page}?group=hil").status() == 404
    }
  })
}

test "a removed household's code can be enrolled again, as a new household" with scenarios {
  with_server(() => {
    ann = sign_up("ann")
    study = create_study(ann, [readme_lights()])
    _ = ann.post("{study}/households", `{"code":"h1","name":"Amna","group":"hil"}`)
    expect remove(ann, study, "h1").status() == 204
    again = ann.post("{study}/households", `{"code":"h1","name":"Amina","group":"hill"}`)
    expect again.status() == 201
    shown = ann.get("{study}/households/h1")
    expect ["name", "group", "plans.0.status"].map(name => shown.text_at(name))
      == ["Amina", "hill", "unanswered"]
    expect visit(ann, study, "h1", "UU WW WW", number: 1).status() == 201
  })
}

test "only the operator removes a household, and only one that's enrolled" with scenarios {
  with_server(() => {
    (ann, study) = study_with_household([readme_lights()])
    (wen, eve) = (sign_up("wen"), sign_up("eve"))
    _ = hire(ann, study, wen)
    saved = scenarios.stored_rows()
    for code in ["h1", "h9", "H1"] {
      expect is_refused(remove(wen, study, code), 403, "not_operator")
      expect remove(eve, study, code).status() == 404
      expect remove(anonymous(), study, code).status() == 401
    }

    for code in ["h9", "H1", "h"] { expect remove(ann, study, code).status() == 404 }
    expect scenarios.stored_rows() == saved and listed_codes(ann, study) == ["h1"]
    expect remove(ann, study, "h1").status() == 204
    expect remove(ann, study, "h1").status() == 404
  })
}

test "a removal leaves other households and studies alone, and outlasts a restart" with scenarios {
  with_server(() => {
    ann = sign_up("ann")
    studies = List.filled_by(2, _ => create_study(ann, [readme_lights()]))
    for study in studies {
      for code in ["h1", "h10"] { _ = enroll(ann, study, code) }
    }

    expect remove(ann, studies[0], "h1").status() == 204
    for _ in 0..2 {
      expect studies.map(study => listed_codes(ann, study)) == [["h10"], ["h1", "h10"]]
      kill()
      start([])
    }
  })
}

test "a page goes on from where it was, though that household has been removed" with scenarios {
  with_server(() => {
    (ann, study) = study_with_household([readme_lights()])
    for code in ["h2", "h3"] { _ = enroll(ann, study, code) }
    first = ann.get("{study}/households?limit=1")
    expect first.text_at("households.0.code") == "h1"

    // This one is before the cursor, so it would show if the list began again.
    _ = enroll(ann, study, "h0")
    for code in ["h1", "h2"] { expect remove(ann, study, code).status() == 204 }
    expect ann.get("{study}/households?limit=1&from={first.text_at("next")}").body
      == `{"households":[{"code":"h3","name":"known to ann"}]}`
  })
}

test "a household that has been visited stays, with all that it said" with scenarios {
  (letters, repeat_refusal) = each(("UUD WWD WWU", "sealed"), ("UUD WDW UUU", "wrong_number"))
  with_server(() => {
    (ann, study) = study_with_household([fridge(), lights()])
    _ = visit(ann, study, "h1", letters)
    saved = scenarios.stored_rows()
    expect is_refused(remove(ann, study, "h1"), 409, "has_visits")

    // So it can't be asked afresh, and a repeat of its visit isn't saved.
    expect is_refused(enroll(ann, study, "h1"), 409, "already_enrolled")
    expect is_refused(visit(ann, study, "h1", letters), 409, repeat_refusal)
    expect scenarios.stored_rows() == saved

    // Neither a refused visit nor another household's holds up a removal.
    _ = enroll(ann, study, "h")
    expect is_refused(visit(ann, study, "h", "UUD"), 400, "bad_choices")
    expect remove(ann, study, "h").status() == 204
  })
}

test "after closing, no household can be removed" with scenarios {
  with_server(() => {
    (ann, study) = study_with_household()
    wen = sign_up("wen")
    _ = hire(ann, study, wen)
    _ = enroll(ann, study, "h2")
    _ = visit(ann, study, "h1", "UUU WWW WWW")
    expect close_unfinished(ann, study).status() == 200
    saved = scenarios.stored_rows()
    for code in ["h1", "h2"] {
      expect is_refused(remove(ann, study, code), 409, "closed")
      expect is_refused(remove(wen, study, code), 403, "not_operator")
    }

    expect remove(ann, study, "h9").status() == 404
    expect scenarios.stored_rows() == saved
  })
}

test "of a removal and a visit at the same time, just one is saved" with scenarios {
  with_server(() => {
    (ann, study) = study_with_household()
    statuses = simulate(only: [], () => tasks.map_index(2, i => {
      if i == 0 { remove(ann, study, "h1") } else { visit(ann, study, "h1", "UUD WDW UUU") }
    })).map(reply => reply.status())

    kept = if statuses[0] == 204 { 0 } else { 1 }
    expect statuses == [204, 404] or statuses == [409, 201]
    expect listed_codes(ann, study).size == kept
    expect ann.get("{study}/revisits").int_at("revisits.size") == kept
  })
}

test "a household whose removal races the closing is either drawn for or gone" with scenarios {
  with_server(() => {
    (ann, study) = study_with_household()
    statuses = simulate(only: [], () => tasks.map_index(2, i => {
      if i == 0 { remove(ann, study, "h1") } else { close_unfinished(ann, study) }
    })).map(reply => reply.status())

    kept = if statuses[0] == 204 { 0 } else { 1 }
    expect statuses == [204, 200] or statuses == [409, 200]
    expect ann.get("{study}/draws").int_at("draws.size") == kept
    expect ann.get("{study}/report").int_at("households") == kept
  })
}

test "whatever fails, retries neither bring a household back nor remove its code's next one"
    with scenarios {
  with_server(() => {
    ann = sign_up("ann")
    study = create_study(ann)
    enroller = ann.with_header("idempotency-key", "enroll")
    remover = ann.with_header("idempotency-key", "remove")
    first = enroll(enroller, study, "h1", "hil")
    _ = simulate(() => remove(remover, study, "h1"))
    expect remove(remover, study, "h1").status() == 204

    scenarios.power_loss()
    start([])
    expect enroll(enroller, study, "h1", "hil").body == first.body
    expect enroll(ann, study, "h1", "hill").status() == 201
    expect remove(remover, study, "h1").status() == 204
    expect ann.get("{study}/households/h1").text_at("group") == "hill"
  })
}
