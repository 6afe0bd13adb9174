// The requests, and the ways to read a reply, that the scenes share.
import codec
import json
import sha256
import server/scenarios { anonymous, as_user, Reply, TestClient }
import ../plans { Plan }
import ../samples { choices, lights, readme_lights }

pub const host_key = "sixteen-letters-or-more"

pub fn sign_up(name: Str) -> TestClient {
  as_user(name).with_login(anonymous().post("/join", "name={name}&password={name}+password", :form))
}

pub fn log_in(name: Str) -> TestClient {
  as_user(name)
    .with_login(anonymous().post("/login", "name={name}&password={name}+password", :form))
}

pub fn is_refused(reply: Reply, status: Int, code: Str) -> Bool {
  reply.status() == status and reply.text_at("error") == code
}

pub fn study_json(name: Str, plans: [Plan] = [lights()]) -> Text {
  json.object().put("name", name).put("currency", "KES").put("plans", plans).finish()
}

pub fn with_key(client: TestClient, key: Str = host_key) -> TestClient {
  client.with_header("operator-key", key)
}

// Returns the new study's path.
pub fn create_study(operator: TestClient, plans: [Plan] = [lights()]) -> Text {
  "/studies/{with_key(operator).post("/studies", study_json(operator.name, plans)).text_at("id")}"
}

pub fn invite(operator: TestClient, study: Str) -> Text {
  operator.post("{study}/invitations", "").text_at("invitation")
}

pub fn accept(worker: TestClient, study: Str, invitation: Str) -> Reply {
  worker.post("{study}/crew", json.object().put("invitation", invitation).finish())
}

// Returns the path of the worker's place on the crew. It's the last, since they signed up last.
pub fn hire(operator: TestClient, study: Str, worker: TestClient) -> Text {
  expect accept(worker, study, invite(operator, study)).status() == 204
  listed = operator.get("{study}/crew")
  "{study}/crew/{listed.text_at("crew.{listed.int_at("crew.size") - 1}.id")}"
}

pub fn enroll(worker: TestClient, study: Str, code: Str, group: Str? = none) -> Reply {
  enroll_as(worker, study, code, "known to {worker.name}", group)
}

pub fn enroll_as(
  worker: TestClient,
  study: Str,
  code: Str,
  name: Str,
  group: Str? = none,
) -> Reply {
  var household = json.object().put("code", code).put("name", name)
  if group is some(given) { household = household.put("group", given) }
  worker.post("{study}/households", household.finish())
}

pub fn remove(operator: TestClient, study: Str, household: Str) -> Reply {
  operator.delete("{study}/households/{household}")
}

pub fn visit(
  worker: TestClient,
  study: Str,
  household: Str,
  letters: Str,
  plan: Str = "lights",
  number: Int? = none,
  name: Str? = none,
) -> Reply {
  var body = json.object().put("plan", plan).put("choices", choices(letters))
  if number is some(given) { body = body.put("number", given) }
  if name is some(given) { body = body.put("name", given) }
  worker.post("{study}/households/{household}/visits", body.finish())
}

// Enrolls a household, and saves its first visit for the plan `lights`. Returns that visit's reply.
pub fn enroll_and_visit(
  worker: TestClient,
  study: Str,
  code: Str,
  letters: Str,
  group: Str? = none,
) -> Reply {
  expect enroll(worker, study, code, group).status() == 201
  visited = visit(worker, study, code, letters)
  expect visited.status() == 201
  visited
}

pub fn close(operator: TestClient, study: Str) -> Reply { operator.post("{study}/close", "") }

pub fn close_unfinished(operator: TestClient, study: Str) -> Reply {
  operator.post("{study}/close?leave_unfinished=true", "")
}

pub fn follow_up(worker: TestClient, study: Str, household: Str, followed_through: Bool) -> Reply {
  body = json.object().put("followed_through", followed_through).finish()
  worker.put("{study}/households/{household}/follow-up", body)
}

// Follows `next` through a list, and returns one field of each of its items.
pub fn read_pages(client: TestClient, path: Str, list: Str, field: Str, limit: Int) -> List<Text> {
  var found = List<Text>(), from = ""
  loop {
    page = client.get("{path}?limit={limit}&from={from}")
    size = page.int_at("{list}.size")
    for at in 0..size {
      item = page.text_at("{list}.{at}.{field}")
      expect not found.has(item)
      found.push(item)
    }

    if not page.contains(`"next"`) { return found }
    expect size == limit
    from = page.text_at("next")
  }
}

// The JSON of each of these fields under one path, such as "up_front.prices.0".
pub fn fields_at(reply: Reply, path: Str, fields: [Str]) -> List<Text> {
  fields.map(field => reply.json_at("{path}.{field}"))
}

// The plan and the row that a seed draws, worked out as README.md tells a checker to. `row_counts`
// has the number of rows in each plan. Both results count from 1.
pub fn recipe(seed: Str, household: Str, row_counts: [Int]) -> (Int, Int) {
  digest = codec.hex(sha256.sha256("{seed}:{household}"))
  plan = Int(digest[0..8].parse_digits(16) else panic("that's hex")) % row_counts.size
  (plan + 1, Int(digest[8..16].parse_digits(16) else panic("that's hex")) % row_counts[plan] + 1)
}

// The same, in a study whose only plan is `lights`.
pub fn recipe_row(seed: Str, household: Str) -> Int { recipe(seed, household, [9]).1 }

// Returns the operator, and the path of a study in which "h1" is enrolled.
pub fn study_with_household(plans: [Plan] = [lights()]) -> (TestClient, Text) {
  ann = sign_up("ann")
  study = create_study(ann, plans)
  expect enroll(ann, study, "h1").status() == 201
  (ann, study)
}

// Returns the path of an open study that has the groups `river` and `hill`. In `hill`, h4 is
// flagged on rows 3 to 5, and h5 on rows 1, 2 and 6. h6 has no group, and never answers.
pub fn river_and_hill(operator: TestClient) -> Text {
  study = create_study(operator, [readme_lights()])
  _ = enroll_and_visit(operator, study, "h1", "UU WW WW", "river")
  _ = enroll_and_visit(operator, study, "h2", "UU WW UU", "river")
  _ = enroll_and_visit(operator, study, "h3", "UD WD DD", "hill")
  _ = enroll_and_visit(operator, study, "h4", "UU DW WU", "hill")
  _ = enroll_and_visit(operator, study, "h5", "DU WW WU", "hill")
  _ = enroll(operator, study, "h6")
  study
}
