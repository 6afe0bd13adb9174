// The report of a closed study, or of one of its groups.
import server/scenarios { Reply, TestClient }
import ../main { with_server }
import ../plans { Plan }
import ../samples { fridge, lights, readme_lights }
import ./helpers {
  close, close_unfinished, create_study, enroll, enroll_and_visit, fields_at, follow_up, hire,
  is_refused, river_and_hill, sign_up, study_with_household, visit,
}

test "the report counts the latest answers that agree, once the study has closed" with scenarios {
  with_server(() => {
    (ann, study) = study_with_household([lights(), fridge()])
    for code in ["h2", "h3", "h4"] { _ = enroll(ann, study, code) }
    for at, letters in ["DDU DDW UUW", "UUD WWD WWU"] {
      _ = visit(ann, study, "h1", letters, number: at + 1)
    }

    _ = visit(ann, study, "h2", "UDD WWW WWW")
    _ = visit(ann, study, "h3", "UUD WDW UUU")
    expect is_refused(ann.get("{study}/report"), 409, "still_open")

    _ = close_unfinished(ann, study)
    report = ann.get("{study}/report")
    expect report.int_at("households") == 4
    expect ["counted", "flagged", "unanswered"].map(name => report.int_at("plans.0.{name}"))
      == [2, 1, 1]
    expect report.json_at("plans.0.demand.weekly.2") == `{"price":180.00,"buyers":1,"share":0.5000}`
    expect report.json_at("plans.0.paying_later.median")
      == `{"weekly":110.00,"total":1100.00,"extra":100.00,"extra_percent":10.00}`
    expect report.json_at("plans.1.demand.up_front") == `[{"price":9000.00,"buyers":0}]`
  })
}

// Returns the report of a study in which each household gives one of these answers.
fn report_on(operator: TestClient, plan: Plan, households: [Str]) -> Reply {
  study = create_study(operator, [plan])
  for at, letters in households {
    expect enroll_and_visit(operator, study, "h{at}", letters).text_at("status") == "sealed"
  }

  _ = close(operator, study)
  operator.get("{study}/report")
}

fn later_counts(report: Reply, names: [Str]) -> List<Int> {
  names.map(name => report.int_at("plans.0.paying_later.{name}"))
}

test "the median premium is that of the households who'd pay the price up front" with scenarios {
  with_server(() => {
    households = ["UU WW WW", "UU WW WW", "UU WW UU", "UD WW WD", "DD WD WD"]
    report = report_on(sign_up("ann"), readme_lights(), households)
    expect later_counts(report, ["buyers", "weekly_only"]) == [3, 2]
    expect later_counts(report, ["steps.0.chose_weekly", "steps.1.chose_weekly"]) == [4, 2]
    expect later_counts(report, ["steps.0.buyers_chose_weekly", "steps.1.buyers_chose_weekly"])
      == [2, 2]
    expect report.json_at("plans.0.paying_later.median")
      == `{"weekly":130.00,"total":1300.00,"extra":300.00,"extra_percent":30.00}`
    expect report.json_at("plans.0.paying_later.median_is_top_step") == "true"
  })
}

test "a household is a buyer unless it declined the price up front, or a lower one" with scenarios {
  with_server(() => {
    ann = sign_up("ann")
    same = report_on(ann, readme_lights(), ["UD WW WW"])
    expect later_counts(same, ["buyers", "weekly_only"]) == [0, 1]
    expect not same.contains(`"median"`)
    expect same.json_at("plans.0.paying_later.median_is_top_step") == "false"

    higher = report_on(ann, Plan { ..readme_lights(), up_front: [500, 1500] }, ["UD WW WW"])
    expect later_counts(higher, ["buyers", "weekly_only"]) == [1, 0]
    expect higher.json_at("plans.0.paying_later.median.weekly") == "130.00"
  })
}

test "a taste for paying up front isn't flagged, even if weekly costs far less" with scenarios {
  with_server(() => {
    report = report_on(sign_up("ann"), Plan { ..readme_lights(), weeks: 1 }, ["UU DD UU"])
    expect later_counts(report, ["buyers"]) == [1] and not report.contains(`"median"`)
    expect fields_at(report, "plans.0.paying_later.steps.0.premium", ["extra", "extra_percent"])
      == ["-890.00", "-89.00"]
  })
}

test "a group's report counts only its households and their offers" with scenarios {
  with_server(() => {
    ann = sign_up("ann")
    study = river_and_hill(ann)
    expect close_unfinished(ann, study).status() == 200
    hill = ann.get("{study}/report?group=hill")
    expect hill.int_at("households") == 3 and ann.get("{study}/report").int_at("households") == 6
    expect ["counted", "flagged", "unanswered"].map(name => hill.int_at("plans.0.{name}"))
      == [1, 2, 0]
    expect hill.json_at("plans.0.demand.up_front.1")
      == `{"price":1000.00,"buyers":0,"share":0.0000}`

    // Whichever rows were drawn, both households in `river` have an offer.
    for code in ["h1", "h2"] { expect follow_up(ann, study, code, false).status() == 200 }
    offers = ["h3", "h4", "h5"].count(code => follow_up(ann, study, code, true).status() == 200)
    for (group, expected) in [("hill", [offers, offers, 0]), ("river", [2, 0, 2])] {
      report = ann.get("{study}/report?group={group}")
      expect ["offers", "followed_through", "did_not"].map(
        name => report.int_at("follow_through.all.{name}")
      ) == expected
    }
  })
}

test "a group with no household in the study gets 404, after the other refusals" with scenarios {
  with_server(() => {
    (ann, wen) = (sign_up("ann"), sign_up("wen"))
    study = river_and_hill(ann)
    _ = hire(ann, study, wen)
    _ = enroll(ann, create_study(ann), "h1", "lake")
    paths = ["lake", "Hill", "Hill%20Top", ""].map(group => "{study}/report?group={group}")
    for path in paths { expect is_refused(ann.get(path), 409, "still_open") }

    expect close_unfinished(ann, study).status() == 200
    for path in paths {
      expect is_refused(wen.get(path), 403, "not_operator")
      expect ann.get(path).status() == 404
    }
  })
}
