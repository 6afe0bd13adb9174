// Closing a study, even while other requests arrive or the machine fails.
import codec
import sha256
import tasks
import server/scenarios { kill, start }
import ../main { with_server }
import ../samples { readme_lights }
import ./helpers {
  close, close_unfinished, create_study, enroll, fields_at, follow_up, hire, is_refused, recipe_row,
  sign_up, study_with_household, visit,
}

test "closing waits for the field work, unless the operator says to leave it" with scenarios {
  with_server(() => {
    (ann, study) = study_with_household()
    expect is_refused(close(ann, study), 409, "visits_left")
    _ = visit(ann, study, "h1", "UUD WDW UUU")
    expect is_refused(close(ann, study), 409, "revisits_left")
    expect close_unfinished(ann, study).status() == 200

    expect is_refused(visit(ann, study, "h1", "UUD WWD WWU"), 409, "closed")
    expect is_refused(enroll(ann, study, "h2"), 409, "closed")
    expect is_refused(close(ann, study), 409, "closed")
  })
}

test "a revisit that's left at closing is still listed, but can't be made" with scenarios {
  with_server(() => {
    (ann, study) = study_with_household([readme_lights()])
    _ = visit(ann, study, "h1", "UU DW WU")
    expect close_unfinished(ann, study).status() == 200
    expect ann.get("{study}/revisits").json_at("revisits")
      == `[{"household":"h1","plan":"lights","visits":1,"rows":[3,4,5]}]`
    expect is_refused(visit(ann, study, "h1", "UU WW WU", number: 2), 409, "closed")
  })
}

test "a study with no households closes, and has no customers at any price" with scenarios {
  with_server(() => {
    ann = sign_up("ann")
    study = create_study(ann, [readme_lights()])
    expect close(ann, study).status() == 200
    expect ann.get("{study}/report").int_at("households") == 0

    tariffs = ann.get("{study}/tariffs/lights?fixed_cost=200")
    for price in ["up_front.prices.0", "up_front.prices.1", "weekly.prices.0", "weekly.prices.1"] {
      expect fields_at(tariffs, price, ["customers", "profit"])
        == [`{"low":0,"high":0}`, `{"low":-200.00,"high":-200.00}`]
    }

    for name in ["cheapest", "most_profit"] { expect not tariffs.contains(name) }
  })
}

test "the operator's closing reveals the seed that was committed to" with scenarios {
  with_server(() => {
    (ann, study) = study_with_household()
    wen = sign_up("wen")
    _ = hire(ann, study, wen)
    _ = visit(wen, study, "h1", "UUD WWD WWU")
    expect is_refused(close(wen, study), 403, "not_operator")

    open = ann.get(study)
    seed = close(ann, study).text_at("seed")
    expect seed.size == 64 and not open.contains(seed)
    expect codec.hex(sha256.sha256(seed)) == open.text_at("seed_sha256")
  })
}

test "a visit that races the closing is either drawn from or refused" with scenarios {
  with_server(() => {
    (ann, study) = study_with_household()
    replies = simulate(only: [], () => tasks.map_index(3, i => {
      if i == 0 { visit(ann, study, "h1", "UUU WWW WWW") } else { close_unfinished(ann, study) }
    }))

    expect replies[1..].map(reply => reply.status()).sorted() == [200, 409]
    outcome = ann.get("{study}/households/h1/draw").text_at("outcome")
    expect (replies[0].status(), outcome) is (201, "offered") | (409, "unanswered")
  })
}

// This runs many times, with a crash, a power loss or a disk fault at each write and sync in turn.
test "whatever fails, retries leave one visit and one draw, from the committed seed"
    with scenarios {
  with_server(() => {
    (ann, study) = study_with_household()
    commitment = ann.get(study).text_at("seed_sha256")
    visitor = ann.with_header("idempotency-key", "visit")
    closer = ann.with_header("idempotency-key", "close")
    _ = simulate(() => [visit(visitor, study, "h1", "UUU WWW WWW"), close(closer, study)])

    expect visit(visitor, study, "h1", "UUU WWW WWW").status() == 201
    seed = close(closer, study).text_at("seed")
    kill()
    start([])
    expect codec.hex(sha256.sha256(seed)) == commitment
    expect ann.get("{study}/households/h1/visits").int_at("visits.size") == 1
    expect ann.get("{study}/households/h1/draw").int_at("row") == recipe_row(seed, "h1")
  })
}

// If a study that's still open gave away a draw, its households could answer to suit.
test "whatever fails, requests that race a closing tell of it only if it's saved" with scenarios {
  with_server(() => {
    (ann, study) = study_with_household()
    _ = visit(ann, study, "h1", "DDD DDD DDD")
    replies = simulate(() => tasks.map_index(4, i => match i {
      0 => close(ann, study)
      1 => ann.get(study)
      2 => ann.get("{study}/households/h1/draw")
      else => follow_up(ann, study, "h1", true)
    }))

    scenarios.power_loss()
    start([])
    if ann.get(study).contains("closed_at") { return }
    for reply in replies {
      for word in [`"seed"`, `"outcome"`, "no_offer"] { expect not reply.body.contains(word) }
    }
  })
}
