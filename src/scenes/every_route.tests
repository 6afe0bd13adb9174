// These two tests find each route by themselves, starting from the requests that `set_up_customer`
// sends.
import server/access_test { Customer }
import server/request_search
import server/scenarios
import ../main { with_server }
import ./helpers { create_study, enroll, follow_up, hire, log_in, remove, sign_up, visit }

fn set_up_customer(name: Str) -> Customer {
  (operator, spare, worker) = (sign_up(name), sign_up("{name}-spare"), sign_up("{name}-worker"))
  study = create_study(operator)
  spare_place = hire(operator, study, spare)
  _ = hire(operator, study, worker)
  _ = enroll(worker, study, "{name}-1", "{name}-river")
  _ = visit(worker, study, "{name}-1", "UUD WDW UUU")
  _ = visit(worker, study, "{name}-1", "DUU DDD UUU", number: 2, name: "known to {worker.name}")
  for code in ["{name}-3", "{name}-4"] { _ = enroll(worker, study, code) }
  _ = remove(operator, study, "{name}-4")

  closed = create_study(operator)
  _ = hire(operator, closed, worker)
  _ = enroll(worker, closed, "{name}-2", "{name}-hill")
  _ = visit(worker, closed, "{name}-2", "UUU WWW WWW")
  _ = operator.post("{closed}/close?leave_unfinished=false", "")
  _ = follow_up(worker, closed, "{name}-2", true)
  for query in ["", "?group={name}-hill"] {
    for page in ["report", "tariffs/lights"] { _ = operator.get("{closed}/{page}{query}") }
  }

  for page in ["draw", "visits"] { _ = operator.get("{closed}/households/{name}-2/{page}") }
  _ = operator.get("{closed}/draws")

  second_session = log_in(name)
  Customer {
    people: [operator, worker, spare],
    refused: [
      (worker, "DELETE /studies/:study/crew/:member"),
      (worker, "DELETE /studies/:study/households/:household"),
      (worker, "POST /studies/:study/close"),
      (worker, "GET /studies/:study/report"),
      (worker, "GET /studies/:study/tariffs/:plan"),
      (worker, "GET /studies/:study/households/:household/visits"),
      (worker, "POST DELETE /studies/:study/invitations"),
    ],
    leavers: [
      (spare, operator.new_request("DELETE", spare_place, "")),
      (second_session, second_session.new_request("POST", "/logout", "")),
    ],
  }
}

test "each route keeps operators apart" with scenarios {
  set_time_limit(5m)

  // An invitation is meant to work for whoever holds it.
  access_test.run(with_server, set_up_customer, [
    :shared_input("POST /studies/:study/crew", "invitation"),
  ])
}

test "no sequence of requests breaks a rule" (seed: request_search.Seed) with scenarios {
  set_time_limit(5m)
  request_search.run(with_server, seed, set_up_customer)
}
