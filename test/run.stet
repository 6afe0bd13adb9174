// Takes the largest study that the limits allow through the built server, from enrolling to the
// report and the tariffs, with a removal and a kill on the way.
import exec
import json { Json }
import settings
import tasks
import unix
import web

data Login is Json { name: Text, password: Text }
data Joined is Json { token: Text }
data Study is Json { id: Text }

const host_key = "sixteen-letters-or-more"
const household_count = 5_000
const plan_count = 10
const ladder_size = 20

fn largest_study() -> Text {
  description = `\ud83c\udf1e`.repeat(500)
  ladder = json.encode(List.filled_by(ladder_size, step => 50_000_000 * (step + 1)))
  plans = List.filled_by(plan_count, number => {
    """
      \{"code":"plan-{number}","description":"{description}","weeks":520,"up_front":{ladder},
      "weekly":{ladder},"either":\{"up_front":500000000,"weekly":{ladder}}}
      """
  })

  `{"name":"Kijiji","currency":"KES","plans":[` + plans.join(",") + "]}"
}

fn longest_name(household: Int) -> Text { "🌞".repeat(116) + household.zero_pad(4) }

// Household number n buys on the first n % 21 steps of each ladder. Every hundredth says the
// opposite, which contradicts itself.
fn visit(household: Int, plan: Int) -> Text {
  var choices = List<Str>()

  // The price up front on the third ladder is the first ladder's tenth.
  fallback = if household % 21 >= 10 { "up_front" } else { "decline" }
  for (payment, otherwise) in [
    ("up_front", "decline"),
    ("weekly", "decline"),
    ("weekly", fallback),
  ] {
    for step in 0..ladder_size {
      buys = if household % 100 == 0 { step >= 10 } else { step < household % 21 }
      choices.push(if buys { payment } else { otherwise })
    }
  }

  json.object()
    .put("name", longest_name(household))
    .put("plan", "plan-{plan}")
    .put("choices", choices)
    .finish()
}

fn check(holds: Bool, what: Str) {
  if not holds { panic("it isn't so that {what}") }
}

// Starts the server, and waits until it says that it's ready.
fn start() -> exec.Child {
  program = settings.program("PROGRAM") else panic("PROGRAM isn't set")
  options = exec.Start {
    output: :pipe,
    settings: [exec.EnvVar { name: "OPERATOR_KEY", value: host_key }],
    overrides: exec.any_environment(),
  }

  :started(server) = exec.start(program, options) else panic("the server didn't start")
  if Exec.stream(server, :output)?.next() is none { panic("the server didn't start") }
  server
}

// Returns the new study's id.
fn create_study(api: web.Client, study: Str) -> Text {
  creating = web.Request {
    method: "POST",
    headers: [("operator-key", host_key)],
    body: :json(study),
  }

  json.decode<Study>(api.request("/studies", creating).body).id
}

// The group `even` has every second household.
fn enroll_and_visit(api: web.Client, id: Str, number: Int) {
  household = json.object()
    .put("code", "h{number}")
    .put("name", longest_name(number))
    .put("group", if number % 2 == 0 { "even" } else { "odd" })
    .finish()
  enrolled = api.post("/studies/{id}/households", :json(household))
  check(enrolled.status == 201, "the household is enrolled")
  for plan in 0..plan_count {
    _ = api.post("/studies/{id}/households/h{number}/visits", :json(visit(number, plan)))
  }
}

fn conflicts(api: web.Client, path: Url, body: Str, code: Str) -> Bool {
  api.send(path, web.Request { method: "POST", body: :json(body) }) is :response(reply)
    and reply.status == 409
    and reply.body.contains("\"{code}\"")
}

fn is_full(api: web.Client, id: Str) -> Bool {
  conflicts(api, "/studies/{id}/households", `{"code":"one-more","name":"Amina"}`, "study_full")
}

fn check_other_family(api: web.Client, id: Str) {
  check(
    conflicts(api, "/studies/{id}/households", `{"code":"h1","name":"Juma"}`, "code_taken"),
    "a clash is told from a full study",
  )
  check(
    conflicts(api, "/studies/{id}/households/h1/visits", visit(2, 0), "wrong_household"),
    "a name that differs only at its end is another family's",
  )
}

fn check_tariffs(api: web.Client, id: Str) {
  report = json.parse(api.get("/studies/{id}/report?group=even").body)
  check(report.at("households").int() == 2_500, "the report has the group's households")

  for (reply, spacing) in [
    (api.get("/studies/{id}/tariffs/plan-9"), 1),
    (api.get("/studies/{id}/tariffs/plan-9?group=even"), 2),
  ] {
    tariffs = json.parse(reply.body)
    for step in 0..ladder_size {
      var buyers = 0
      for number in 0..household_count / spacing {
        household = number * spacing
        if household % 100 != 0 and step < household % 21 { buyers += 1 }
      }

      for way in ["up_front", "weekly"] {
        tariff = tariffs.at(way).at("prices").item(step)
        check(
          tariff.at("yes").int() == buyers and tariff.at("unsure").int() == 50,
          "the tariffs are as answered",
        )
      }
    }
  }
}

// In a study of its own, every household says yes to the highest price, for the most weeks.
fn check_largest_profit(api: web.Client) {
  id = create_study(
    api,
    `{"name":"Kijiji","currency":"KES","plans":[{"code":"grid","description":"All of it",`
      + `"weeks":520,"up_front":[1],"weekly":[1000000000],"either":{"up_front":1,"weekly":[1]}}]}`,
  )
  _ = tasks.map_index(household_count, 64, number => {
    household = json.object().put("code", "h{number}").put("name", "Household {number}").finish()
    _ = api.post("/studies/{id}/households", :json(household))
    choices = `{"plan":"grid","choices":["up_front","weekly","up_front"]}`
    _ = api.post("/studies/{id}/households/h{number}/visits", :json(choices))
  })

  _ = api.post("/studies/{id}/close", :empty)
  largest = `"profit":{"low":2573999999999999.99,"high":2573999999999999.99}`
  tariffs = api.get("/studies/{id}/tariffs/grid?take_up=100&repaid=99&fixed_cost=0.01").body
  check(tariffs.contains(largest), "the largest profit is exact")

  _ = tasks.map_index(household_count, 64, number => {
    paid = web.Request { method: "PUT", body: :json(`{"followed_through":true}`) }
    _ = api.request("/studies/{id}/households/h{number}/follow-up", paid)
  })

  observed = api.get("/studies/{id}/tariffs/grid?repaid=99&fixed_cost=0.01").body
  check(observed.contains(largest), "it's the same once every offer has been followed through")
}

fn main() {
  url = settings.url("URL") else panic("URL isn't set")
  var api = web.Client { site: web.site(url) }, server = start()
  login = Login { name: "ann", password: "a long password" }
  token = api.post_json<Joined>("/join", json.encode(login)).token
  api.auth = web.bearer_from_secret(copy token, url)
  id = create_study(api, largest_study())

  // The last household gets its place from one that was enrolled by mistake.
  _ = api.post("/studies/{id}/households", :json(`{"code":"mistake","name":"Amna","group":"even"}`))
  _ = tasks.map_index(household_count - 1, 64, number => enroll_and_visit(api, id, number))
  check(is_full(api, id), "the study is full")
  removal = api.request("/studies/{id}/households/mistake", web.Request { method: "DELETE" })
  check(removal.status == 204, "the mistake is removed")
  enroll_and_visit(api, id, household_count - 1)
  check(is_full(api, id), "the study is full again")
  check_other_family(api, id)

  _ = api.post("/studies/{id}/close?leave_unfinished=true", :empty)
  draws = api.get("/studies/{id}/draws?limit=200").body

  _ = exec.stop(server, :kill, 0s)
  server = start()
  check(api.get("/studies/{id}/draws?limit=200").body == draws, "the draws outlast a kill")

  report = json.parse(api.get("/studies/{id}/report").body)
  for plan in report.at("plans").items() {
    check(
      plan.at("flagged").int() == 50 and plan.at("counted").int() == 4_950,
      "50 households are flagged",
    )
    for step in 0..ladder_size {
      var buyers = 0, paying_later = 0
      for number in 0..household_count {
        if number % 100 == 0 or step >= number % 21 { continue }
        buyers += 1
        if number % 21 >= 10 { paying_later += 1 }
      }

      check(
        plan.at("demand").at("weekly").item(step).at("buyers").int() == buyers,
        "the demand is as answered",
      )
      check(
        plan.at("paying_later").at("steps").item(step).at("buyers_chose_weekly").int()
          == paying_later,
        "the premium counts those who'd pay the price up front",
      )
    }
  }

  check_tariffs(api, id)
  check_largest_profit(api)

  // On Windows, :term is a kill.
  stopped = exec.stop(server, :term, 10s)
  if stopped is not :exited(0) and Process.system() is not :windows {
    panic("the server didn't stop cleanly")
  }
}
