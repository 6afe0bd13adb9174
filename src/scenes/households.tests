// Enrolling households, and listing them.
import tasks
import server/scenarios { kill, start }
import ../main { with_server }
import ../samples { readme_lights }
import ./helpers {
  close_unfinished, create_study, enroll, enroll_and_visit, enroll_as, hire, is_refused, read_pages,
  sign_up, study_with_household,
}

test "a household is enrolled once, even by two workers at the same time" with scenarios {
  with_server(() => {
    workers = [sign_up("ann"), sign_up("wen")]
    study = create_study(workers[0])
    _ = hire(workers[0], study, workers[1])
    statuses =
      simulate(only: [], () => tasks.map_index(2, i => enroll(workers[i], study, "h1").status()))
    expect statuses.sorted() == [201, 409]
    for code in ["H1", "h1 ", "", "a/b"] { expect enroll(workers[0], study, code).status() == 400 }
  })
}

test "a code that's in use is `already_enrolled` for the same name and group, and else taken"
    with scenarios {
  with_server(() => {
    (ann, wen) = (sign_up("ann"), sign_up("wen"))
    study = create_study(ann, [readme_lights()])
    _ = hire(ann, study, wen)
    expect enroll_as(ann, study, "h2", "Amina", "river").status() == 201
    expect enroll_as(ann, study, "h3", "Juma").status() == 201
    saved = scenarios.stored_rows()

    expect is_refused(enroll_as(wen, study, "h2", "Amina", "river"), 409, "already_enrolled")
    expect is_refused(enroll_as(wen, study, "h2", "Juma", "river"), 409, "code_taken")
    expect is_refused(enroll_as(wen, study, "h2", "Amina", "lake"), 409, "code_taken")
    expect is_refused(enroll_as(wen, study, "h2", "Amina"), 409, "code_taken")
    expect is_refused(enroll_as(wen, study, "h3", "Juma"), 409, "already_enrolled")
    expect is_refused(enroll_as(wen, study, "h3", "Juma", "river"), 409, "code_taken")
    expect scenarios.stored_rows() == saved
    shown = ann.get("{study}/households/h2")
    expect shown.text_at("name") == "Amina" and shown.text_at("group") == "river"

    expect close_unfinished(ann, study).status() == 200
    expect is_refused(enroll_as(wen, study, "h2", "Juma", "river"), 409, "closed")
  })
}

test "a household's group is shown with its name, and never changes" with scenarios {
  with_server(() => {
    ann = sign_up("ann")
    study = create_study(ann)
    in_hill = `{"code":"h3","name":"known to ann","group":"hill"}`
    in_none = `{"code":"h6","name":"known to ann"}`
    expect enroll(ann, study, "h3", "hill").body == in_hill
    expect enroll(ann, study, "h6").body == in_none
    for code in ["h3", "h6"] {
      expect is_refused(enroll(ann, study, code, "river"), 409, "code_taken")
    }

    kill()
    start([])
    expect ann.get("{study}/households").json_at("households") == "[{in_hill},{in_none}]"
    expect ann.get("{study}/households/h3").text_at("group") == "hill"
    expect not ann.get("{study}/households/h6").contains("group")
  })
}

test "a group is written like a code" with scenarios {
  with_server(() => {
    ann = sign_up("ann")
    study = create_study(ann)
    saved = scenarios.stored_rows()
    for group in ["Hill Top", "Hill", "", "a".repeat(41)] {
      expect enroll(ann, study, "h1", group).status() == 400
    }

    expect scenarios.stored_rows() == saved
    expect enroll(ann, study, "h1", "a".repeat(40)).status() == 201
  })
}

test "households are listed in pages" with scenarios {
  with_server(() => {
    ann = sign_up("ann")
    study = create_study(ann)
    for code in ["h3", "h1", "h2"] { _ = enroll(ann, study, code) }
    first = ann.get("{study}/households?limit=2")
    expect first.text_at("households.0.code") == "h1" and first.int_at("households.size") == 2
    expect ann.get("{study}/households?from={first.text_at("next")}").body
      == `{"households":[{"code":"h3","name":"known to ann"}]}`
  })
}

test "a page has 1 to 200 items, and an unknown `from` gives the first page" with scenarios {
  with_server(() => {
    (ann, study) = study_with_household([readme_lights()])
    _ = enroll(ann, study, "h2")
    list = "{study}/households"
    expect [0, 201, 200].map(limit => ann.get("{list}?limit={limit}").status()) == [400, 400, 200]
    expect ann.get("{list}?limit=1&from=nonsense").body == ann.get("{list}?limit=1").body
  })
}

test "the pages of each list have all of its items, once each" with scenarios {
  limit = each(1, 2, 3, 4)
  with_server(() => {
    ann = sign_up("ann")
    studies = List.filled_by(3, _ => create_study(ann))
    expect read_pages(ann, "/studies", "studies", "id", limit).map(id => "/studies/{id}") == studies

    // The study that's read has another's rows on either side of its own.
    codes: List<Text> = ["h1", "h10", "h2"]
    for study in studies {
      for code in codes { _ = enroll_and_visit(ann, study, code, "UUD WDW UUU") }
    }

    expect read_pages(ann, "{studies[1]}/households", "households", "code", limit) == codes
    expect read_pages(ann, "{studies[1]}/revisits", "revisits", "household", limit) == codes
    for study in studies { _ = close_unfinished(ann, study) }
    expect read_pages(ann, "{studies[1]}/draws", "draws", "household", limit) == codes
  })
}
