// These tests run the real server on a simulated network, disk and clock.
import server/access_test { Customer }
import server/request_search
import server/scenarios { anonymous, start }
import ./scenes/helpers {
  close, create_study, enroll, follow_up, hire, host_key, is_refused, log_in, remove, sign_up,
  study_json, study_with_household, visit, with_key,
}

pub fn with_server(scenario: fn()) {
  scenarios.run(main, settings: ["OPERATOR_KEY={host_key}"], scenario)
}

test "without its key the server makes no new study, and the old ones carry on" with scenarios {
  setting = each("OPERATOR_KEY=", "OPERATOR_KEY=just-sixteen-now")
  with_server(() => {
    (ann, study) = study_with_household()
    start([setting])
    for client in [ann, with_key(ann), with_key(ann, "")] {
      expect is_refused(client.post("/studies", study_json("Kijiji")), 403, "not_approved")
    }

    expect visit(ann, study, "h1", "UUD WWD WWU").status() == 201
    expect close(ann, study).status() == 200
    expect ann.get("{study}/report").int_at("households") == 1
  })
}

test "a key of under 16 characters stops the server from starting" with scenarios {
  key = each("short", "fifteen-letters", "éééééééééééééé")
  scenarios.run(main, autostart: false, () => {
    ended = scenarios.run_command("OPERATOR_KEY={key}")
    expect ended.exit_code == 2
    expect ended.stderr.contains("OPERATOR_KEY: must have at least 16 characters")
    expect not ended.stderr.contains(key)
  })
}

test "a key with a stray space or line ending stops the server from starting" with scenarios {
  key: Text = each("{host_key} ", "{host_key}\n", "{host_key}\r", " {host_key}")
  scenarios.run(main, autostart: false, settings: ["OPERATOR_KEY={key}"], () => {
    ended = scenarios.run_command("")
    expect ended.exit_code == 2 and not ended.stderr.contains(host_key)
    expect ended.stderr.contains(
      "OPERATOR_KEY: can't begin or end with a space, tab or line ending"
    )
  })
}

test "a key may have spaces inside it" with scenarios {
  key = "sixteen letters or more"
  scenarios.run(main, settings: ["OPERATOR_KEY={key}"], () => {
    expect with_key(sign_up("ann"), key).post("/studies", study_json("Kijiji")).status() == 201
  })
}

// What pasting a key, or reading it from a file, may leave at an end. The first four are sendable.
const key_ends = ["", "!", "é", "\u{a0}", " ", "\t", "\r", "\n"]

test "the server starts only with a key that can create a study" with scenarios {
  (first, last) = (each(0..key_ends.size), each(0..key_ends.size))
  key = "{key_ends[first]}sixteen letters\tor more{key_ends[last]}"
  scenarios.run(main, autostart: false, settings: ["OPERATOR_KEY={key}"], () => {
    server = scenarios.start_command("PORT=8090")
    exit_code = server.wait_for_exit(1m)
    if exit_code is none {
      expect with_key(sign_up("ann"), key).post("/studies", study_json("Kijiji")).status() == 201
    } else {
      expect exit_code == 2 and max(first, last) >= 4
      expect server.stderr().contains("OPERATOR_KEY") and not server.stderr().contains("sixteen")
    }
  })
}

test "the host's key is never shown, logged or saved" with scenarios {
  scenarios.run(main, autostart: false, () => {
    since = scenarios.checkpoint()
    start(["OPERATOR_KEY={host_key}"])
    ann = sign_up("ann").with_header("idempotency-key", "study")
    for client in [with_key(ann), with_key(ann, "{host_key}s"), with_key(anonymous())] {
      for body in [study_json("Kijiji"), study_json(" ")] {
        expect not client.post("/studies", body).contains(host_key)
      }
    }

    start([])
    expect since.places_reached(host_key) == [] and not since.output().contains(host_key)
    expect scenarios.count_writes_containing(host_key) == 0
    expect scenarios.count_writes_containing("Kijiji") > 0
  })
}

// The next two tests find each route by themselves, starting from the requests that are sent here.
fn set_up_customer(name: Str) -> Customer {
  (operator, spare, worker) = (sign_up(name), sign_up("{name}-spare"), sign_up("{name}-worker"))
  study = create_study(operator)
  spare_place = hire(operator, study, spare)
  _ = hire(operator, study, worker)
  _ = enroll(worker, study, "{name}-1", "{name}-river")
  _ = visit(worker, study, "{name}-1", "UUD WDW UUU")
  _ = visit(worker, study, "{name}-1", "DUU DDD UUU", number: 2, name: "known to {worker.name}")
  for code in ["{name}-3", "{name}-4"] { _ = enroll(worker, study, code) }
  _ = remove(operator, study, "{name}-4")

  closed = create_study(operator)
  _ = hire(operator, closed, worker)
  _ = enroll(worker, closed, "{name}-2", "{name}-hill")
  _ = visit(worker, closed, "{name}-2", "UUU WWW WWW")
  _ = operator.post("{closed}/close?leave_unfinished=false", "")
  _ = follow_up(worker, closed, "{name}-2", true)
  for query in ["", "?group={name}-hill"] {
    for page in ["report", "tariffs/lights"] { _ = operator.get("{closed}/{page}{query}") }
  }

  for page in ["draw", "visits"] { _ = operator.get("{closed}/households/{name}-2/{page}") }
  _ = operator.get("{closed}/draws")

  second_session = log_in(name)
  Customer {
    people: [operator, worker, spare],
    refused: [
      (worker, "DELETE /studies/:study/crew/:member"),
      (worker, "DELETE /studies/:study/households/:household"),
      (worker, "POST /studies/:study/close"),
      (worker, "GET /studies/:study/report"),
      (worker, "GET /studies/:study/tariffs/:plan"),
      (worker, "GET /studies/:study/households/:household/visits"),
      (worker, "POST DELETE /studies/:study/invitations"),
    ],
    leavers: [
      (spare, operator.new_request("DELETE", spare_place, "")),
      (second_session, second_session.new_request("POST", "/logout", "")),
    ],
  }
}

test "each route keeps operators apart" with scenarios {
  set_time_limit(5m)

  // An invitation is meant to work for whoever holds it.
  access_test.run(with_server, set_up_customer, [
    :shared_input("POST /studies/:study/crew", "invitation"),
  ])
}

test "no sequence of requests breaks a rule" (seed: request_search.Seed) with scenarios {
  set_time_limit(5m)
  request_search.run(with_server, seed, set_up_customer)
}
