// These tests run the real server on a simulated network, disk and clock.
import json
import server/access_test { Customer }
import server/request_search
import server/scenarios { Reply, TestClient, anonymous, as_user }
import ./plans { Plan }
import ./samples { fridge, lights }

fn with_server(scenario: fn()) { scenarios.run(main, scenario) }

fn sign_up(name: Str) -> TestClient {
  as_user(name).with_login(anonymous().post("/join", "name={name}&password={name}+password", :form))
}

fn log_in(name: Str) -> TestClient {
  as_user(name)
    .with_login(anonymous().post("/login", "name={name}&password={name}+password", :form))
}

fn is_refused(reply: Reply, status: Int, code: Str) -> Bool {
  reply.status() == status and reply.text_at("error") == code
}

fn study_json(name: Str, plans: [Plan] = [lights()]) -> Text {
  json.object().put("name", name).put("currency", "KES").put("plans", plans).finish()
}

// Returns the new study's path.
fn create_study(operator: TestClient, plans: [Plan] = [lights()]) -> Text {
  "/studies/{operator.post("/studies", study_json(operator.name, plans)).text_at("id")}"
}

test "a study needs an account, a name, a currency and a plan" with scenarios {
  with_server(() => {
    ann = sign_up("ann")
    expect anonymous().post("/studies", study_json("Kijiji")).status() == 401
    expect ann.post("/studies", study_json(" ")).status() == 400
    expect ann.post("/studies", study_json("Kijiji").replace("KES", "shillings")).status() == 400
    expect ann.post("/studies", study_json("Kijiji", [])).status() == 400

    created = ann.post("/studies", study_json("Kijiji"))
    expect created.status() == 201 and created.text_at("name") == "Kijiji"
  })
}

test "a study shows its numbered rows to its operator alone" with scenarios {
  with_server(() => {
    ann = sign_up("ann")
    study = create_study(ann, [lights(), fridge()])
    expect ann.get(study).json_at("plans.1.rows")
      == `[{"row":1,"up_front":9000.00},{"row":2,"weekly":199.99},{"row":3,"up_front":8000.00,"weekly":175.50}]`
    expect sign_up("bo").get(study).status() == 404
  })
}

test "an operator has at most 100 studies" with scenarios {
  with_server(() => {
    ann = sign_up("ann")
    for _ in 0..100 {
      expect ann.post("/studies", study_json("Kijiji")).status() == 201
    }

    expect is_refused(ann.post("/studies", study_json("Kijiji")), 409, "too_many_studies")
    expect sign_up("bo").post("/studies", study_json("Kijiji")).status() == 201
  })
}

// The next two tests find each route by themselves, starting from the requests that are sent here.
fn set_up_customer(name: Str) -> Customer {
  (operator, spare) = (sign_up(name), log_in(name))
  _ = create_study(operator)
  Customer { people: [operator], leavers: [(spare, spare.new_request("POST", "/logout", ""))] }
}

test "each route keeps operators apart" with scenarios {
  set_time_limit(5m)
  access_test.run(with_server, set_up_customer)
}

test "no sequence of requests breaks a rule" (seed: request_search.Seed) with scenarios {
  request_search.run(with_server, seed, set_up_customer)
}
