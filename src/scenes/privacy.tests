// What an open study keeps secret: its seed, its draw, and the answers that agree.
import server/scenarios { Reply, TestClient }
import server/two_worlds
import ../main { with_server }
import ../samples { fridge, lights }
import ./helpers {
  close, close_unfinished, enroll, follow_up, hire, is_refused, remove, sign_up, study_json,
  study_with_household, visit, with_key,
}

// A study that's still open, and every reply that its crew was sent. `own_texts` has what's bound
// to differ from one such study to another.
data Fieldwork { operator: TestClient, study: Text, replies: List<Reply>, own_texts: List<Text> }

// Does the same work each time, and then calls every GET route, including any that's added later.
fn do_fieldwork(team: Str) -> Fieldwork {
  (operator, worker) = (sign_up("{team}-operator"), sign_up("{team}-worker"))
  created = with_key(operator).post("/studies", study_json("Kijiji", [lights(), fridge()]))
  id = created.text_at("id")
  study = "/studies/{id}"
  _ = hire(operator, study, worker)

  var replies: List<Reply> = [created]
  codes = List.filled_by(12, number => "h{number}")
  for number, code in codes {
    replies.push(enroll(worker, study, code))
    replies.push(close(operator, study))

    // A household is unanswered, flagged, sealed, or refused another visit.
    for at, letters in ["UUD WDW UUU", "UUD WWD WWU", "DDD DDD DDD"][..number % 4] {
      replies.push(visit(worker, study, code, letters, number: at + 1))
    }

    replies.push(visit(worker, study, code, "UUD WWD WWU", number: 9))
    replies.push(close(worker, study))
    replies.push(follow_up(worker, study, code, true))
  }

  for (method, pattern) in scenarios.served_routes() {
    if method != "GET" { continue }
    for path in scenarios.fill_in_path(pattern.replace(":study", id), codes) {
      for client in [operator, worker] { replies.push(client.get(path)) }
    }
  }

  crew = operator.get("{study}/crew")
  own_texts: List<Text> = [
    id,
    created.text_at("seed_sha256"),
    team,
    crew.text_at("crew.0.id"),
    crew.text_at("crew.1.id"),
  ]
  Fieldwork { operator, study, replies, own_texts }
}

fn Fieldwork.transcript(self) -> List<Text> {
  @replies.map(reply => {
    var text =
      "{reply.status()} {reply.header_text} {reply.body}".replace(reply.header("date"), "…")
    for own in @own_texts { text = text.replace(own, "…") }
    text
  })
}

test "until closing, two studies with different seeds and draws give the same replies"
    with scenarios {
  with_server(() => {
    since = scenarios.checkpoint()
    (first, second) = (do_fieldwork("red-team"), do_fieldwork("tan-team"))
    (one, other) = (first.transcript(), second.transcript())
    expect one.size == other.size
    for at, reply in one { expect reply == other[at] }

    var draws = List<Text>()
    for work in [first, second] {
      seed = close_unfinished(work.operator, work.study).text_at("seed")
      expect not work.replies.any(reply => reply.contains(seed))
      expect since.places_reached(seed) == []
      draws.push(work.operator.get("{work.study}/draws").body)
    }

    expect draws[0] != draws[1]
  })
}

// The test needs a secret's owner to see that its two worlds differ. Not even the worker can read
// answers back, so they also jot them down as the name of a study of their own.
fn visit_and_jot_down(worker: TestClient, study: Str, visits: [Text]) -> Reply {
  for at, letters in visits {
    expect visit(worker, study, "h1", letters, number: at + 1).status() == 201
  }

  with_key(worker).post("/studies", study_json(visits.join(", ")))
}

// Pairs of runs of visits that the crew mustn't be able to tell apart.
const secrets: List<(List<Text>, List<Text>)> = [
  (["UUD WWD WWU"], ["DDD DDD DDD"]),

  // Both flag rows 5 and 6, and they differ on rows that agree.
  (["UUD WDW UUU"], ["UUU WDW WWU"]),

  // The same two cases, after first visits that differ.
  (["UUD WDW UUU", "UUD WWD WWU"], ["DUU DDD UUU", "DDD DDD DDD"]),
  (["DUU DDD UUU", "UUD WDW UUU"], ["UUD WWD UWU", "UUU WDW WWU"]),
]

// This runs in two worlds that differ in a household's answers, and compares every route's reply.
test "until closing, not even the operator can tell what a household chose" with scenarios {
  set_time_limit(5m)
  (first, second) = each(secrets)
  two_worlds.run(
    with_server,
    worlds => {
      (ann, study) = study_with_household()
      wen = sign_up("wen")
      _ = hire(ann, study, wen)
      _ = worlds.secretly_either(
        owner: wen,
        outsiders: [ann],
        () => visit_and_jot_down(wen, study, first),
        () => visit_and_jot_down(wen, study, second),
      )

      expect is_refused(follow_up(ann, study, "h1", true), 409, "still_open")

      // These replies are compared too. The second household keeps the study from closing.
      expect enroll(ann, study, "h2").status() == 201
      expect close(ann, study).status() == 409
      expect is_refused(visit(ann, study, "h1", "UUD"), 400, "bad_choices")
      expect is_refused(remove(ann, study, "h1"), 409, "has_visits")

      // A refusal doesn't confirm a guess at what was said.
      expect visit(ann, study, "h1", first[0]).status() == 409
    },
    except: ["POST /studies/:study/close"],
  )
}

// If this fails for a new route, give that a case in privacy.stet, and then list it here.
test "privacy.stet has every GET route under a study, apart from the revisits" with scenarios {
  with_server(() => {
    routes = scenarios.served_routes()
      .filter(((method, pattern)) => method == "GET" and pattern.starts_with("/studies/"))
      .map(((_, pattern)) => pattern.replace("/studies/:study", "…"))
    expect routes.sorted() == [
      "…",
      "…/crew",
      "…/draws",
      "…/households",
      "…/households/:household",
      "…/households/:household/draw",
      "…/households/:household/visits",
      "…/report",
      "…/revisits",
      "…/tariffs/:plan",
    ]
  })
}
