// Starting the server, and the host's key that it's started with. The other scenes are in scenes/,
// with a file for each subject.
import server/scenarios { anonymous, start }
import ./scenes/helpers {
  close, host_key, is_refused, sign_up, study_json, study_with_household, visit, with_key,
}

// Runs a scene against the real server, on a simulated network, disk and clock.
pub fn with_server(scenario: fn()) {
  scenarios.run(main, settings: ["OPERATOR_KEY={host_key}"], scenario)
}

test "without its key the server makes no new study, and the old ones carry on" with scenarios {
  setting = each("OPERATOR_KEY=", "OPERATOR_KEY=just-sixteen-now")
  with_server(() => {
    (ann, study) = study_with_household()
    start([setting])
    for client in [ann, with_key(ann), with_key(ann, "")] {
      expect is_refused(client.post("/studies", study_json("Kijiji")), 403, "not_approved")
    }

    expect visit(ann, study, "h1", "UUD WWD WWU").status() == 201
    expect close(ann, study).status() == 200
    expect ann.get("{study}/report").int_at("households") == 1
  })
}

test "a key of under 16 characters stops the server from starting" with scenarios {
  key = each("short", "fifteen-letters", "éééééééééééééé")
  scenarios.run(main, autostart: false, () => {
    ended = scenarios.run_command("OPERATOR_KEY={key}")
    expect ended.exit_code == 2
    expect ended.stderr.contains("OPERATOR_KEY: must have at least 16 characters")
    expect not ended.stderr.contains(key)
  })
}

test "a key with a stray space or line ending stops the server from starting" with scenarios {
  key: Text = each("{host_key} ", "{host_key}\n", "{host_key}\r", " {host_key}")
  scenarios.run(main, autostart: false, settings: ["OPERATOR_KEY={key}"], () => {
    ended = scenarios.run_command("")
    expect ended.exit_code == 2 and not ended.stderr.contains(host_key)
    expect ended.stderr.contains(
      "OPERATOR_KEY: can't begin or end with a space, tab or line ending"
    )
  })
}

test "a key may have spaces inside it" with scenarios {
  key = "sixteen letters or more"
  scenarios.run(main, settings: ["OPERATOR_KEY={key}"], () => {
    expect with_key(sign_up("ann"), key).post("/studies", study_json("Kijiji")).status() == 201
  })
}

test "a key with a line ending inside it starts the server, but can't be sent" with scenarios {
  scenarios.run(main, settings: ["OPERATOR_KEY=sixteen-letters\nor-more"], () => {
    ann = sign_up("ann")
    for key in ["sixteen-letters", "sixteen-lettersor-more", "sixteen-letters or-more"] {
      refused = with_key(ann, key).post("/studies", study_json("Kijiji"))
      expect is_refused(refused, 403, "not_approved")
    }
  })
}

// What pasting a key, or reading it from a file, may leave at an end. The first four are sendable.
const key_ends = ["", "!", "é", "\u{a0}", " ", "\t", "\r", "\n"]

test "the server starts only with a key that can create a study" with scenarios {
  (first, last) = (each(0..key_ends.size), each(0..key_ends.size))
  key = "{key_ends[first]}sixteen letters\tor more{key_ends[last]}"
  scenarios.run(main, autostart: false, settings: ["OPERATOR_KEY={key}"], () => {
    server = scenarios.start_command("PORT=8090")
    exit_code = server.wait_for_exit(1m)
    if exit_code is none {
      expect with_key(sign_up("ann"), key).post("/studies", study_json("Kijiji")).status() == 201
    } else {
      expect exit_code == 2 and max(first, last) >= 4
      expect server.stderr().contains("OPERATOR_KEY") and not server.stderr().contains("sixteen")
    }
  })
}

test "the host's key is never shown, logged or saved" with scenarios {
  scenarios.run(main, autostart: false, () => {
    since = scenarios.checkpoint()
    start(["OPERATOR_KEY={host_key}"])
    ann = sign_up("ann").with_header("idempotency-key", "study")
    for client in [with_key(ann), with_key(ann, "{host_key}s"), with_key(anonymous())] {
      for body in [study_json("Kijiji"), study_json(" ")] {
        expect not client.post("/studies", body).contains(host_key)
      }
    }

    start([])
    expect since.places_reached(host_key) == [] and not since.output().contains(host_key)
    expect scenarios.count_writes_containing(host_key) == 0
    expect scenarios.count_writes_containing("Kijiji") > 0
  })
}
