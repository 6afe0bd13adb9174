// Checks the whole server against a model, which is a plain list of what was said. Keep it apart
// from the code that it checks, however alike they look.
import json
import server/scenarios { kill, Reply, start, TestClient }
import ../answers { Choice }
import ../main { with_server }
import ../plans { Plan, Price }
import ../samples { fridge, radio }
import ./helpers {
  close, close_unfinished, create_study, enroll, follow_up, is_refused, recipe, remove, sign_up,
}

type Few = Int where 0 <= it <= 1

// A generated visit, in one of two studies whose households have the same codes. It always fits its
// plan, so it's only refused for what was said before. If it has a `stray_number`, it's sent with
// that as well, just before it's sent with the right one. If it `follows_removal`, the operator
// first tries to remove its household.
data Said {
  study: Few,
  household: Few,
  plan: Few,
  buys: [Bool; 2],
  either: [Choice; 2],
  stray_number: Int? = none,
  follows_removal: Bool = false,
}

type Sayings = List<Said> where it.size <= 24

fn model_plans() -> List<Plan> { [fridge(), radio()] }

fn Said.choices(self) -> List<Choice> {
  var all: List<Choice> = [
    if @buys[0] { :up_front } else { :decline },
    if @buys[1] { :weekly } else { :decline },
  ]

  all.extend(@either[..@plan + 1])
  all
}

// answers.tests checks `flagged_rows` against a model of its own.
fn Said.flagged_rows(self) -> List<Int> {
  answers.flagged_rows(model_plans()[@plan].rows(), @choices()).map(at => at + 1)
}

fn visits_of(accepted: [Said], household: Int, plan: Int) -> List<Said> {
  accepted.filter(said => said.household == household and said.plan == plan)
}

// Each household's last visit for each plan that it has answered, in the order of their codes.
fn last_visits(accepted: [Said]) -> List<Said> {
  [(0, 0), (0, 1), (1, 0), (1, 1)].filter_map(((household, plan)) => {
    copy visits_of(accepted, household, plan).last()
  })
}

// Checks the revisits that are left, and closes the study. Returns its seed.
fn close_as_in_model(operator: TestClient, study: Str, accepted: [Said]) -> Text {
  flagged = last_visits(accepted).filter(said => not said.flagged_rows().is_empty())
  revisits = operator.get("{study}/revisits")
  expect revisits.int_at("revisits.size") == flagged.size
  for at, said in flagged {
    expect revisits.json_at("revisits.{at}")
      == json.object()
        .put("household", "h{said.household}")
        .put("plan", model_plans()[said.plan].code)
        .put("visits", visits_of(accepted, said.household, said.plan).size)
        .put("rows", said.flagged_rows())
        .finish()
  }

  closing = close(operator, study)
  if flagged.is_empty() and last_visits(accepted).size == 4 { return closing.text_at("seed") }
  expect is_refused(closing, 409, if flagged.is_empty() { "visits_left" } else { "revisits_left" })
  close_unfinished(operator, study).text_at("seed")
}

fn check_saved_visits(operator: TestClient, study: Str, accepted: [Said], household: Int) {
  expected = visits_of(accepted, household, 0) + visits_of(accepted, household, 1)
  listed = operator.get("{study}/households/h{household}/visits")
  expect listed.int_at("visits.size") == expected.size
  for at, said in expected {
    expect listed.text_at("visits.{at}.plan") == model_plans()[said.plan].code
    expect listed.json_at("visits.{at}.choices") == json.encode(said.choices())
    expect listed.json_at("visits.{at}.flagged_rows") == json.encode(said.flagged_rows())
  }
}

// Returns whether the household has an offer.
fn check_draw(draw: Reply, accepted: [Said], seed: Str, household: Int) -> Bool {
  (plan, row) = recipe(seed, "h{household}", [3, 4])
  expect draw.text_at("plan") == model_plans()[plan - 1].code and draw.int_at("row") == row
  said = visits_of(accepted, household, plan - 1).last() else {
    expect draw.text_at("outcome") == "unanswered" and not draw.contains("price")
    return false
  }

  expect draw.json_at("contradicted") == "{said.flagged_rows().has(row)}"
  choice = said.choices()[row - 1]
  if choice is :decline {
    expect draw.text_at("outcome") == "declined" and not draw.contains("price")
    return false
  }

  terms = model_plans()[plan - 1].rows()[row - 1]
  expect draw.text_at("offer.pay") == choice.name
  expect json.try_decode<Price>(draw.json_at("offer.price"))
    == if choice is :up_front { terms.up_front } else { terms.weekly }
  true
}

fn check_counts(report: Reply, accepted: [Said]) {
  for plan in 0..2 {
    answered = last_visits(accepted).filter(said => said.plan == plan)
    counted = answered.filter(said => said.flagged_rows().is_empty())
    expect ["counted", "flagged", "unanswered"].map(name => report.int_at("plans.{plan}.{name}"))
      == [counted.size, answered.size - counted.size, 2 - answered.size]
    for row, curve in ["up_front", "weekly"] {
      expect report.int_at("plans.{plan}.demand.{curve}.0.buyers")
        == counted.count(said => said.buys[row])
    }

    // Both plans' first ladders ask more than their third, so only the third can rule a buyer out.
    buyers = counted.filter(said => not said.choices()[2..].has(:decline))
    expect report.int_at("plans.{plan}.paying_later.buyers") == buyers.size
    expect report.int_at("plans.{plan}.paying_later.weekly_only") == counted.count(
      said => said.choices()[2..].has(:decline) and said.choices()[2..].has(:weekly)
    )
    for step in 0..=plan {
      expect report.int_at("plans.{plan}.paying_later.steps.{step}.buyers_chose_weekly")
        == buyers.count(said => said.either[step] is :weekly)
    }
  }
}

// Checks each plan's tariffs on these households, from what they said and what their draws show.
fn check_tariffs(operator: TestClient, study: Str, query: Str, accepted: [Said], counted: [Int]) {
  draws = counted.map(household => operator.get("{study}/households/h{household}/draw"))
  for number, plan in model_plans() {
    tariffs = operator.get("{study}/tariffs/{plan.code}{query}")
    expect tariffs.int_at("households") == counted.size
    for row, way in ["up_front", "weekly"] {
      sure = last_visits(accepted).filter(said => {
        said.plan == number and counted.has(said.household) and not said.flagged_rows().has(row + 1)
      })

      (yes, unsure) = (sure.count(said => said.buys[row]), counted.size - sure.size)
      expect ["yes", "no", "unsure"].map(name => tariffs.int_at("{way}.prices.0.{name}"))
        == [yes, sure.size - yes, unsure]

      offers = draws.filter(
        draw => draw.text_at("plan") == plan.code and draw.contains("\"pay\":\"{way}\"")
      )
      paid = offers.count(draw => draw.contains(`"followed_through":true`))
      pending = offers.count(draw => not draw.contains("followed_through"))
      expect ["offers", "followed_through", "pending"].map(
        name => tariffs.int_at("{way}.follow_through.{name}")
      ) == [offers.size, paid, pending]

      asked = if row == 0 { plan.up_front[0] } else { plan.weekly[0] }
      as_dear = offers.filter(draw => json.decode<Price>(draw.json_at("offer.price")) >= asked)
      paid_as_much = as_dear.count(draw => draw.contains(`"followed_through":true`))
      low = if as_dear.is_empty() {
        0
      } else {
        min(yes * paid / offers.size, yes * paid_as_much / as_dear.size)
      }

      high = if offers.is_empty() {
        yes + unsure
      } else {
        ((yes + unsure) * (paid + pending)).ceil_div(offers.size)
      }

      expect ["low", "high"].map(end => tariffs.int_at("{way}.prices.0.customers.{end}"))
        == [low, high]
      expect tariffs.json_at(way).contains("cheapest") == (low >= 1)
    }
  }
}

// Returns whether the visit was saved.
fn send_as_in_model(
  worker: TestClient,
  study: Str,
  accepted: [Said],
  said: Said,
  number: Int,
) -> Bool {
  body = json.object()
    .put("plan", model_plans()[said.plan].code)
    .put("number", number)
    .put("choices", said.choices())
  reply = worker.post("{study}/households/h{said.household}/visits", body.finish())
  earlier = visits_of(accepted, said.household, said.plan)
  if earlier.last() is some(last) and last.flagged_rows().is_empty() {
    expect is_refused(reply, 409, "sealed")
  } else if earlier.size == 20 {
    expect is_refused(reply, 409, "too_many_visits")
  } else if number != earlier.size + 1 {
    expect is_refused(reply, 409, "wrong_number")
  } else {
    expect reply.status() == 201 and reply.int_at("flagged.size") == said.flagged_rows().size
  }

  reply.status() == 201
}

// A household that's removed is enrolled again, so the model has the same two throughout.
fn remove_as_in_model(operator: TestClient, study: Str, accepted: [Said], said: Said) {
  code = "h{said.household}"
  reply = remove(operator, study, code)
  if accepted.any(earlier => earlier.household == said.household) {
    expect is_refused(reply, 409, "has_visits")
  } else {
    group = if said.household == said.study { some("hill") } else { none }
    expect reply.status() == 204 and enroll(operator, study, code, group).status() == 201
  }
}

fn check_against_model(sayings: [Said], paid: [Bool; 2]) {
  ann = sign_up("ann")
  studies = [create_study(ann, model_plans()), create_study(ann, model_plans())]

  // The group has a different household in each study. "h" is a mistake, so the model leaves it
  // out.
  for number, study in studies {
    _ = enroll(ann, study, "h{number}", "hill")
    _ = enroll(ann, study, "h{1 - number}")
    _ = enroll(ann, study, "h", "hill")
  }

  var accepted: List<List<Said>> = [[], []]
  for said in sayings {
    if said.follows_removal {
      remove_as_in_model(ann, studies[said.study], accepted[said.study], said)
    }

    next = visits_of(accepted[said.study], said.household, said.plan).size + 1
    for number in [said.stray_number, next].filter_map(it => it) {
      if send_as_in_model(ann, studies[said.study], accepted[said.study], said, number) {
        accepted[said.study].push(said)
      }
    }
  }

  for study in studies { expect remove(ann, study, "h").status() == 204 }
  kill()
  start([])
  for number, study in studies {
    seed = close_as_in_model(ann, study, accepted[number])
    var offers = List<Bool>()
    for household in 0..2 {
      check_saved_visits(ann, study, accepted[number], household)
      draw = ann.get("{study}/households/h{household}/draw")
      has_offer = check_draw(draw, accepted[number], seed, household)
      expect follow_up(ann, study, "h{household}", paid[household]).status()
        == if has_offer { 200 } else { 409 }
      if has_offer { offers.push(paid[household]) }
      check_tariffs(ann, study, "", accepted[number], [0, 1])
    }

    check_tariffs(ann, study, "?group=hill", accepted[number], [number])
    report = ann.get("{study}/report")
    check_counts(report, accepted[number])
    expect report.int_at("follow_through.all.offers") == offers.size
    expect report.int_at("follow_through.all.followed_through") == offers.count(it => it)
  }
}

test "two studies agree with a plain list of what was said" (sayings: Sayings, paid: [Bool; 2])
    with scenarios {
  set_time_limit(2m)
  with_server(() => check_against_model(sayings, paid))
}

// Generated visits seldom finish a study, or leave just one visit undone.
test "so do a study that's finished and one that nearly is" with scenarios {
  paid = each([true, false], [false, true])
  var sayings = List<Said>()
  for number in 0..7 {
    sayings.push(Said {
      study: number / 4,
      household: number / 2 % 2,
      plan: number % 2,
      buys: [true, true],
      either: [:weekly, :weekly],
    })
  }

  with_server(() => check_against_model(sayings, paid))
}
