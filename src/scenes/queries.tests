// The names in the query of a report or a tariff.
import server/scenarios { anonymous, Reply, TestClient }
import ../main { with_server }
import ../samples { readme_lights }
import ./helpers { close, create_study, enroll_and_visit, fields_at, hire, is_refused, sign_up }

// Returns the path of a closed study in which h1 in `river` and h2 in `lake` say yes to everything.
fn river_and_lake(operator: TestClient) -> Text {
  study = create_study(operator, [readme_lights()])
  _ = enroll_and_visit(operator, study, "h1", "UU WW WW", "river")
  _ = enroll_and_visit(operator, study, "h2", "UU WW WW", "lake")
  expect close(operator, study).status() == 200
  study
}

// An empty name, as in `?=5`, has no `field`, since a field with no value is left out.
fn is_unknown_name(reply: Reply, name: Str) -> Bool {
  is_refused(reply, 400, "unknown_name")
    and if name == "" { not reply.contains(`"field"`) } else { reply.text_at("field") == name }
}

test "a misspelled name in the query of a report or a tariff is refused" with scenarios {
  with_server(() => {
    ann = sign_up("ann")
    study = river_and_lake(ann)
    costly = ann.get("{study}/tariffs/lights?take_up=100&fixed_cost=5000")
    expect fields_at(costly, "up_front.prices", ["0.profit", "1.profit"])
      == [`{"low":-4000.00,"high":-4000.00}`, `{"low":-3000.00,"high":-3000.00}`]
    for name in ["cheapest", "most_profit"] { expect not costly.json_at("up_front").contains(name) }
    expect ann.get("{study}/report?group=lake").int_at("households") == 1

    for (page, name) in [
      ("tariffs/lights?take_up=100&fixed-cost=5000", "fixed-cost"),
      ("tariffs/lights?Cost=400", "Cost"),
      ("report?groups=lake", "groups"),
      ("report?cost=400", "cost"),
      ("report?=lake", ""),
    ] {
      expect is_unknown_name(ann.get("{study}/{page}"), name)
    }
  })
}

test "other refusals come before that of a name, and other routes still ignore one" with scenarios {
  with_server(() => {
    (ann, wen, eve) = (sign_up("ann"), sign_up("wen"), sign_up("eve"))
    (study, open) = (river_and_lake(ann), create_study(ann))
    _ = hire(ann, study, wen)
    for page in ["report?fixed-cost=5000", "tariffs/lights?fixed-cost=5000"] {
      path = "{study}/{page}"
      expect anonymous().get(path).status() == 401 and eve.get(path).status() == 404
      expect is_refused(wen.get(path), 403, "not_operator")
      expect is_refused(ann.get("{open}/{page}"), 409, "still_open")
      expect ann.get("{path}&group=hill").status() == 404
      expect is_refused(ann.get("{path}&group=lake&group=river"), 400, "bad_request")
    }

    expect ann.get("{study}/tariffs/fans?fixed-cost=5000").status() == 404
    bad_figure = ann.get("{study}/tariffs/lights?fixed-cost=5000&cost=-1")
    expect is_refused(bad_figure, 400, "bad_request") and bad_figure.text_at("field") == "cost"
    for page in ["households", "draws", "revisits"] {
      expect ann.get("{study}/{page}?groups=lake").body == ann.get("{study}/{page}").body
    }
  })
}

// Each name that a tariff's query takes, with a value that changes the reply.
table Figure | value: Str {
  group      | "lake"
  cost       | "1"
  fixed_cost | "1"
  repaid     | "50"
  take_up    | "100"
}

type Spelling = right | capitals | hyphens | after(Text) | before(Text) | instead(Text)

// A generated part of a query. If it `is_escaped`, even the letters of its name are sent as %XX.
data Asked { figure: Figure, spelling: Spelling, is_escaped: Bool }

fn Asked.name(self) -> Text {
  match @spelling {
    :right => @figure.name
    :capitals => @figure.name.upper_ascii()
    :hyphens => @figure.name.replace("_", "-")
    :after(text) => "{text}{@figure.name}"
    :before(text) => "{@figure.name}{text}"
    :instead(text) => text
  }
}

fn query_of(parts: [Asked]) -> Text {
  parts
    .map(part => {
      name = if part.is_escaped {
        part.name().bytes.map(byte => "%{byte.hex(2)}").join("")
      } else {
        part.name().percent_encode()
      }

      "{name}={part.figure.value}"
    })
    .join("&")
}

type FewParts = List<Asked> where it.size <= 4

test "each name in a query changes the report or the tariffs, or else is refused" (drawn: FewParts)
    with scenarios {
  // Sending a name twice has a refusal of its own.
  var parts = List<Asked>()
  for part in drawn {
    if parts.all(earlier => earlier.name() != part.name()) { parts.push(part) }
  }

  with_server(() => {
    ann = sign_up("ann")
    study = river_and_lake(ann)
    for (page, taken) in [("report", Figure.all[..1]), ("tariffs/lights", Figure.all[..])] {
      reply = ann.get("{study}/{page}?{query_of(parts)}")
      if parts.first_where(part => taken.all(it => it.name != part.name())) is some(unknown) {
        expect is_unknown_name(reply, unknown.name())
        continue
      }

      expect reply.status() == 200
      for at in 0..parts.size {
        fewer = query_of(parts[..at] + parts[at + 1..])
        expect ann.get("{study}/{page}?{fewer}").body != reply.body
      }
    }
  })
}
