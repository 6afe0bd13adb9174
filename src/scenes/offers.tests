// What each household is offered after closing, and following that up.
import json
import server/scenarios
import ../main { with_server }
import ../samples { fridge, radio }
import ./helpers {
  close, close_unfinished, create_study, enroll, follow_up, is_refused, recipe, recipe_row, sign_up,
  study_with_household, visit,
}

test "each household is offered what it last chose on the row that the seed draws" with scenarios {
  offers = [
    `{"pay":"up_front","price":500.00,"payments":1,"total":500.00}`,
    `{"pay":"up_front","price":1000.00,"payments":1,"total":1000.00}`,
    "",
    `{"pay":"weekly","price":60.00,"payments":10,"total":600.00}`,
    `{"pay":"weekly","price":120.00,"payments":10,"total":1200.00}`,
    "",
    `{"pay":"weekly","price":100.00,"payments":10,"total":1000.00}`,
    `{"pay":"weekly","price":110.00,"payments":10,"total":1100.00}`,
    `{"pay":"up_front","price":1000.00,"payments":1,"total":1000.00}`,
  ]

  with_server(() => {
    (ann, study) = study_with_household()
    codes = List.filled_by(60, number => "answered-{number}")
    for code in codes {
      _ = enroll(ann, study, code)
      for at, letters in ["DDU DDW UUW", "UUD WWD WWU"] {
        expect visit(ann, study, code, letters, number: at + 1).status() == 201
      }
    }

    expect is_refused(ann.get("{study}/draws"), 409, "still_open")
    seed = close_unfinished(ann, study).text_at("seed")
    for code in codes {
      (draw, row) = (ann.get("{study}/households/{code}/draw"), recipe_row(seed, code))
      expect draw.int_at("row") == row and draw.json_at("contradicted") == "false"
      if offers[row - 1] == "" {
        expect draw.text_at("outcome") == "declined" and not draw.contains("price")
      } else {
        expect draw.text_at("outcome") == "offered" and draw.json_at("offer") == offers[row - 1]
      }
    }

    expect ann.get("{study}/households/h1/draw").body
      == json.object()
        .put("household", "h1")
        .put("plan", "lights")
        .put("row", recipe_row(seed, "h1"))
        .put("outcome", "unanswered")
        .put("contradicted", false)
        .finish()
    expect ann.get("{study}/draws?limit=200").int_at("draws.size") == 61
  })
}

test "in a study with several plans, a draw names the recipe's plan and has that plan's terms"
    with scenarios {
  // The plan's code, and for each of its rows, the offer and whether that was contradicted.
  expected: List<(Text, List<(Text, Bool)>)> = [
    (
      "fridge",
      [
        (`{"pay":"up_front","price":9000.00,"payments":1,"total":9000.00}`, false),
        (`{"pay":"weekly","price":199.99,"payments":52,"total":10399.48}`, false),
        (`{"pay":"weekly","price":175.50,"payments":52,"total":9126.00}`, false),
      ],
    ),
    (
      "radio",
      [
        (`{"pay":"up_front","price":300.00,"payments":1,"total":300.00}`, false),
        (`{"pay":"weekly","price":80.00,"payments":4,"total":320.00}`, false),
        (`{"pay":"up_front","price":250.00,"payments":1,"total":250.00}`, true),
        (`{"pay":"weekly","price":75.00,"payments":4,"total":300.00}`, true),
      ],
    ),
  ]

  with_server(() => {
    ann = sign_up("ann")
    study = create_study(ann, [fridge(), radio()])
    codes = List.filled_by(50, number => "h{number.zero_pad(2)}")
    for code in codes {
      _ = enroll(ann, study, code)
      expect visit(ann, study, code, "U W W", "fridge").status() == 201
      expect visit(ann, study, code, "U W UW", "radio").status() == 201
    }

    seed = close_unfinished(ann, study).text_at("seed")
    listed = ann.get("{study}/draws")
    for at, code in codes {
      (plan, row) = recipe(seed, code, [3, 4])
      (plan_code, rows) = expected[plan - 1]
      draw = ann.get("{study}/households/{code}/draw")
      expect draw.text_at("plan") == plan_code and draw.int_at("row") == row
      expect draw.json_at("offer") == rows[row - 1].0
      expect draw.json_at("contradicted") == "{rows[row - 1].1}"
      expect listed.json_at("draws.{at}") == draw.body
    }

    // Each of the seven rows was drawn for someone.
    expect Set.of(codes.map(code => recipe(seed, code, [3, 4]))).size == 7
  })
}

test "only an offer can be followed up, and the latest word counts" with scenarios {
  with_server(() => {
    (ann, study) = study_with_household()
    _ = enroll(ann, study, "h2")
    _ = visit(ann, study, "h1", "UUU WWW WWW")
    _ = visit(ann, study, "h2", "DDD DDD DDD")
    expect is_refused(follow_up(ann, study, "h1", true), 409, "still_open")

    _ = close(ann, study)
    expect is_refused(follow_up(ann, study, "h2", true), 409, "no_offer")
    expect follow_up(ann, study, "h3", true).status() == 404
    offer = ann.get("{study}/households/h1/draw")
    expect not offer.contains("followed_through")
    for paid in [false, true] {
      expect follow_up(ann, study, "h1", paid).json_at("offer") == offer.json_at("offer")
      expect ann.get("{study}/draws").json_at("draws.0.followed_through") == "{paid}"
    }

    expect ann.get("{study}/report").json_at("follow_through.all")
      == `{"offers":1,"followed_through":1,"did_not":0,"pending":0,"share":1.0000}`
  })
}
