// Creating a study, and showing it.
import codec
import json
import sha256
import server/scenarios { anonymous, Reply, TestClient }
import ../main { with_server }
import ../samples { fridge, lights, readme_lights }
import ./helpers {
  create_study, enroll, hire, host_key, is_refused, sign_up, study_json, visit, with_key,
}

test "a study needs an account, a name, a currency and a plan" with scenarios {
  with_server(() => {
    ann = with_key(sign_up("ann"))
    expect anonymous().post("/studies", study_json("Kijiji")).status() == 401
    expect ann.post("/studies", study_json(" ")).status() == 400
    expect ann.post("/studies", study_json("Kijiji").replace("KES", "shillings")).status() == 400
    expect ann.post("/studies", study_json("Kijiji", [])).status() == 400

    created = ann.post("/studies", study_json("Kijiji"))
    expect created.status() == 201 and created.text_at("name") == "Kijiji"
  })
}

// A plan as JSON, since a Plan can't hold what's over its limits. `prices` is how many are on its
// first ladder.
fn plan_json(number: Int = 1, weeks: Int = 10, prices: Size = 2, description: Size = 40) -> Text {
  json.object()
    .put("code", "plan-{number}")
    .put("description", "a".repeat(description))
    .put("weeks", weeks)
    .put("up_front", List.filled_by(prices, step => 500 * (step + 1)))
    .put("weekly", readme_lights().weekly)
    .object(
      "either",
      json.object().put("up_front", 1000).put("weekly", readme_lights().either.weekly),
    )
    .finish()
}

fn post_plans(operator: TestClient, plans: [Text]) -> Reply {
  with_key(operator)
    .post("/studies", `{"name":"Kijiji","currency":"KES","plans":[` + plans.join(",") + "]}")
}

test "a study has limits on its plans, and on their weeks, prices and descriptions" with scenarios {
  with_server(() => {
    ann = sign_up("ann")
    for plan in [
      plan_json(weeks: 0),
      plan_json(weeks: 521),
      plan_json(prices: 21),
      plan_json(description: 501),
    ] {
      expect post_plans(ann, [plan]).status() == 400
    }

    expect post_plans(ann, [plan_json(weeks: 520, prices: 20, description: 500)]).status() == 201
    eleven = List.filled_by(11, number => plan_json(number))
    expect post_plans(ann, eleven).status() == 400
    expect post_plans(ann, eleven[..10]).status() == 201
  })
}

test "creating a study needs the host's key, and field work doesn't" with scenarios {
  with_server(() => {
    (ann, bob, eve) = (sign_up("ann"), sign_up("bob"), sign_up("eve"))
    study = create_study(ann, [readme_lights()])
    for stranger in [eve, with_key(eve, "sixteen-letters-or-mor")] {
      expect is_refused(stranger.post("/studies", study_json("Kijiji")), 403, "not_approved")
    }

    expect eve.get("/studies").json_at("studies") == "[]"
    expect with_key(anonymous()).post("/studies", study_json("Kijiji")).status() == 401

    _ = hire(ann, study, bob)
    expect enroll(bob, study, "h1").status() == 201
    expect visit(bob, study, "h1", "UU WW WU").status() == 201
  })
}

test "any other key is refused, whatever the body, and nothing is saved" with scenarios {
  with_server(() => {
    ann = sign_up("ann").with_header("idempotency-key", "study")
    _ = create_study(ann)
    saved = scenarios.stored_rows()
    others: List<Text> = [
      "",
      host_key[1..],
      "{host_key}s",
      host_key.upper_ascii(),
      codec.hex(sha256.sha256(host_key)),
    ]

    for client in [ann] + others.map(key => with_key(ann, key)) {
      // The first of these repeats the request that worked.
      for body in [study_json("ann"), study_json("Kijiji"), study_json(" "), "not JSON"] {
        expect is_refused(client.post("/studies", body), 403, "not_approved")
      }
    }

    expect scenarios.stored_rows() == saved
  })
}

test "a study shows its numbered rows to its operator alone" with scenarios {
  with_server(() => {
    ann = sign_up("ann")
    study = create_study(ann, [lights(), fridge()])
    expect ann.get(study).json_at("plans.1.rows")
      == `[{"row":1,"up_front":9000.00},{"row":2,"weekly":199.99},{"row":3,"up_front":8000.00,"weekly":175.50}]`
    expect sign_up("bo").get(study).status() == 404
  })
}

test "each study commits to a seed of its own" with scenarios {
  with_server(() => {
    ann = sign_up("ann")
    (first, second) = (ann.get(create_study(ann)), ann.get(create_study(ann)))
    expect first.text_at("seed_sha256") != second.text_at("seed_sha256")
  })
}

test "an operator has at most 100 studies" with scenarios {
  with_server(() => {
    ann = with_key(sign_up("ann"))
    for _ in 0..100 {
      expect ann.post("/studies", study_json("Kijiji")).status() == 201
    }

    expect is_refused(ann.post("/studies", study_json("Kijiji")), 409, "too_many_studies")
    expect with_key(sign_up("bo")).post("/studies", study_json("Kijiji")).status() == 201
  })
}
