// What each price of a plan would earn.
import json
import server/scenarios { anonymous, TestClient }
import ../main { with_server }
import ../plans { Plan }
import ../samples { readme_lights }
import ./helpers {
  close, close_unfinished, create_study, enroll_and_visit, fields_at, follow_up, hire, is_refused,
  recipe, river_and_hill, sign_up,
}

test "tariffs show what each price would earn, on the figures in the query" with scenarios {
  with_server(() => {
    ann = sign_up("ann")
    study = river_and_hill(ann)
    expect close_unfinished(ann, study).status() == 200
    all = ann.get("{study}/tariffs/lights?take_up=100")
    expect all.text_at("plan") == "lights" and all.int_at("households") == 6
    expect all.json_at("weekly.prices.1")
      == `{"price":120.00,"yes":3,"no":1,"unsure":2,"customers":{"low":3,"high":5},`
        + `"margin":1200.00,"profit":{"low":3600.00,"high":6000.00}}`
    expect fields_at(all, "up_front", ["cheapest", "most_profit"]) == ["500.00", "1000.00"]
    expect fields_at(all, "weekly", ["cheapest", "most_profit"]) == ["60.00", "120.00"]

    short = ann.get("{study}/tariffs/lights?take_up=100&cost=300&fixed_cost=800.01")
    expect short.json_at("up_front.prices.0.profit") == `{"low":-0.01,"high":399.99}`

    costly = ann.get("{study}/tariffs/lights?take_up=100&cost=700&repaid=75&fixed_cost=601")
    expect fields_at(costly, "weekly.prices", ["0.margin", "1.margin"]) == ["-250.00", "200.00"]
    expect fields_at(costly, "up_front", ["cheapest", "most_profit"]) == ["1000.00", "1000.00"]
    for name in ["cheapest", "most_profit"] { expect not costly.json_at("weekly").contains(name) }

    hill = ann.get("{study}/tariffs/lights?take_up=100&group=hill")
    expect hill.int_at("households") == 3
    expect fields_at(hill, "up_front.prices.0", ["yes", "no", "unsure"]) == ["2", "0", "1"]
    expect fields_at(hill, "up_front.prices.1", ["yes", "no", "unsure"]) == ["1", "1", "1"]
  })
}

test "tariffs refuse as the report does, then an unknown plan or group, then a bad figure"
    with scenarios {
  bad_figures = [
    "cost=-1",
    "cost=1.005",
    "cost=1000000000.01",
    "cost=",
    "fixed_cost=-0.01",
    "fixed_cost=lots",
    "repaid=101",
    "repaid=-1",
    "take_up=7.5",
    "take_up=101",
    "take_up=",
  ].map(figure => "lights?{figure}")
  unknown: List<Text> = [
    "fans", "Fans", "fans?cost=-1", "lights?group=lake", "lights?group=&cost=-1",
  ]
  fine: List<Text> = ["lights", "lights?cost=1000000000&fixed_cost=1000000000&repaid=0&take_up=0"]

  with_server(() => {
    (ann, wen, eve) = (sign_up("ann"), sign_up("wen"), sign_up("eve"))
    study = river_and_hill(ann)
    _ = hire(ann, study, wen)
    for is_closed in [false, true] {
      if is_closed { expect close_unfinished(ann, study).status() == 200 }
      for (endings, status) in [(fine, 200), (unknown, 404), (bad_figures, 400)] {
        for path in endings.map(ending => "{study}/tariffs/{ending}") {
          expect anonymous().get(path).status() == 401 and eve.get(path).status() == 404
          expect is_refused(wen.get(path), 403, "not_operator")
          if is_closed {
            expect ann.get(path).status() == status
          } else {
            expect is_refused(ann.get(path), 409, "still_open")
          }
        }
      }
    }
  })
}

// Reads the seed of the server's first study from its disk.
fn saved_seed() -> Text {
  json.parse(scenarios.stored_rows("studies")[0].value).at("row").at("lottery").at("seed").text()
}

// Returns a code that draws each of these rows, in a study whose only plan is `readme_lights`.
fn codes_on_rows(seed: Str, rows: [Int]) -> List<Text> {
  var codes = List<Text>(), number = 0
  for row in rows {
    while recipe(seed, "h{number}", [6]).1 != row { number += 1 }
    codes.push("h{number}")
    number += 1
  }

  codes
}

// Closes the server's first study, in which a household that says yes to everything draws each of
// these rows. Returns its path, and their codes.
fn closed_on_rows(operator: TestClient, rows: [Int]) -> (Text, List<Text>) {
  study = create_study(operator, [readme_lights()])
  seed = saved_seed()
  codes = codes_on_rows(seed, rows)
  for code in codes { _ = enroll_and_visit(operator, study, code, "UU WW WW") }
  expect close(operator, study).text_at("seed") == seed
  (study, codes)
}

test "each way of paying has its own take-up, which narrows as offers are followed up"
    with scenarios {
  with_server(() => {
    ann = sign_up("ann")
    (study, offered) = closed_on_rows(ann, [2, 2, 2, 3, 3, 4, 4, 5, 5, 6])
    _ = follow_up(ann, study, offered[0], true)
    _ = follow_up(ann, study, offered[1], false)
    both = ["prices.0.customers", "prices.1.customers"]
    tariffs = ann.get("{study}/tariffs/lights")
    expect tariffs.json_at("up_front.follow_through")
      == `{"offers":3,"followed_through":1,"did_not":1,"pending":1,"share":0.3333}`
    expect fields_at(tariffs, "up_front", both).all(range => range == `{"low":3,"high":7}`)
    expect tariffs.json_at("up_front.most_profit") == "1000.00"
    expect tariffs.int_at("weekly.follow_through.pending") == 7
    expect fields_at(tariffs, "weekly", both).all(range => range == `{"low":0,"high":10}`)
    for name in ["cheapest", "most_profit"] { expect not tariffs.json_at("weekly").contains(name) }

    _ = follow_up(ann, study, offered[2], true)
    expect fields_at(ann.get("{study}/tariffs/lights"), "up_front", both)
      .all(range => range == `{"low":6,"high":7}`)
  })
}

test "paying a low price is no evidence for a high one" with scenarios {
  with_server(() => {
    ann = sign_up("ann")
    study = create_study(ann, [Plan { ..readme_lights(), up_front: [0, 1000] }])
    codes = List.filled_by(100, number => "h{number}")
    for code in codes { _ = enroll_and_visit(ann, study, code, "UU WW UU") }

    seed = close(ann, study).text_at("seed")
    for code in codes {
      expect follow_up(ann, study, code, recipe(seed, code, [6]).1 == 1).status() == 200
    }

    path = "{study}/tariffs/lights?cost=400&fixed_cost=5000"
    observed = ann.get(path)
    expect fields_at(observed, "up_front.prices.1", ["customers.low", "profit.low"])
      == ["0", "-5000.00"]
    for name in ["cheapest", "most_profit"] {
      expect not observed.json_at("up_front").contains(name)
    }

    assumed = ann.get("{path}&take_up=50")
    expect fields_at(assumed, "up_front.prices.1", ["customers", "profit"])
      == [`{"low":50,"high":50}`, `{"low":25000.00,"high":25000.00}`]
    expect fields_at(assumed, "up_front", ["cheapest", "most_profit"]) == ["1000.00", "1000.00"]
  })
}

test "a price's low take-up is the worse of all the offers and those that are as dear"
    with scenarios {
  with_server(() => {
    ann = sign_up("ann")
    (study, codes) = closed_on_rows(ann, [1, 1, 1, 1, 2, 2, 2, 2, 3, 4])
    for at in 0..7 { _ = follow_up(ann, study, codes[at], at < 5) }
    tariffs = ann.get("{study}/tariffs/lights")
    expect fields_at(tariffs, "up_front.prices.0", ["customers", "profit"])
      == [`{"low":6,"high":8}`, `{"low":3000.00,"high":4000.00}`]
    expect fields_at(tariffs, "up_front.prices.1", ["customers", "profit"])
      == [`{"low":2,"high":8}`, `{"low":2000.00,"high":8000.00}`]
    expect fields_at(tariffs, "up_front", ["cheapest", "most_profit"]) == ["500.00", "500.00"]
    expect tariffs.json_at("up_front.follow_through")
      == `{"offers":8,"followed_through":5,"did_not":2,"pending":1,"share":0.6250}`

    for at in 0..8 { _ = follow_up(ann, study, codes[at], at >= 2) }
    expect fields_at(ann.get("{study}/tariffs/lights"), "up_front.prices", [
      "0.customers", "1.customers",
    ]).all(range => range == `{"low":7,"high":8}`)
  })
}

test "a price needs an offer that's as dear, which may be from the third ladder" with scenarios {
  // Row 3 is at 60 a week, and row 6 at 130.
  (row, at_120, most_profit) =
    each((3, `{"low":0,"high":10}`, "60.00"), (6, `{"low":10,"high":10}`, "120.00"))
  with_server(() => {
    ann = sign_up("ann")
    (study, codes) = closed_on_rows(ann, [3, row, 1, 1, 1, 1, 2, 2, 2, 2])
    for code in codes { _ = follow_up(ann, study, code, true) }
    tariffs = ann.get("{study}/tariffs/lights")
    expect fields_at(tariffs, "weekly.prices", ["0.customers", "1.customers"])
      == [`{"low":10,"high":10}`, at_120]
    expect fields_at(tariffs, "weekly", ["cheapest", "most_profit"]) == ["60.00", most_profit]
  })
}

test "take-up counts an offer from a contradicted yes, though `yes` doesn't" with scenarios {
  row = each(2, 6)
  with_server(() => {
    ann = sign_up("ann")
    study = create_study(ann, [readme_lights()])
    codes = codes_on_rows(saved_seed(), [3, row])
    _ = enroll_and_visit(ann, study, codes[0], "UU WW WW")
    _ = enroll_and_visit(ann, study, codes[1], "DU WW WU")
    _ = close_unfinished(ann, study)
    paid = follow_up(ann, study, codes[1], true)
    expect paid.json_at("contradicted") == "true"
    expect fields_at(paid, "offer", ["pay", "price"]) == [`"up_front"`, "1000.00"]

    tariffs = ann.get("{study}/tariffs/lights")
    expect tariffs.int_at("up_front.follow_through.offers") == 1
    for price in ["up_front.prices.0", "up_front.prices.1"] {
      expect fields_at(tariffs, price, ["yes", "no", "unsure", "customers"])
        == ["1", "0", "1", `{"low":1,"high":2}`]
    }

    expect fields_at(tariffs, "up_front", ["cheapest", "most_profit"]) == ["500.00", "1000.00"]
  })
}
