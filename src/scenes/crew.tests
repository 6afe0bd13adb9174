// Joining a study's crew, and leaving it.
import tasks
import server/scenarios { wait }
import ../main { with_server }
import ./helpers { accept, create_study, hire, invite, is_refused, sign_up }

test "an invitation works for a week, on its own study, until it's withdrawn" with scenarios {
  with_server(() => {
    (ann, wen) = (sign_up("ann"), sign_up("wen"))
    (study, other_study) = (create_study(ann), create_study(ann))
    (expired, withdrawn) = (invite(ann, study), invite(ann, other_study))
    expect accept(wen, study, withdrawn).status() == 404
    expect ann.delete("{other_study}/invitations").status() == 204
    expect accept(wen, other_study, withdrawn).status() == 404
    wait(168h)
    expect accept(wen, study, expired).status() == 404
  })
}

test "an invitation works once, even for two people at the same time" with scenarios {
  with_server(() => {
    (ann, workers) = (sign_up("ann"), [sign_up("wen"), sign_up("yao")])
    study = create_study(ann)
    invitation = invite(ann, study)
    expect is_refused(accept(ann, study, invitation), 409, "already_on_crew")
    statuses = simulate(
      only: [],
      () => tasks.map_index(2, i => accept(workers[i], study, invitation).status()),
    )
    expect statuses.sorted() == [204, 404]
  })
}

test "a crew has at most 200 places, and an expired invitation frees one" with scenarios {
  with_server(() => {
    ann = sign_up("ann")
    study = create_study(ann)
    for _ in 1..200 { _ = invite(ann, study) }
    expect is_refused(ann.post("{study}/invitations", ""), 409, "crew_full")
    wait(168h)
    expect ann.post("{study}/invitations", "").status() == 201
  })
}

test "a field worker sees a study only while they're on its crew" with scenarios {
  with_server(() => {
    (ann, wen) = (sign_up("ann"), sign_up("wen"))
    study = create_study(ann)
    place = hire(ann, study, wen)
    expect wen.get(study).status() == 200
    expect wen.get("/studies").text_at("studies.0.role") == "field_worker"
    expect ann.get("/studies").text_at("studies.0.role") == "operator"
    expect wen.get("{study}/crew").int_at("crew.size") == 2

    spare_invitation = invite(ann, study)
    expect ann.delete(place).status() == 204
    expect ann.delete(place).status() == 404
    expect accept(wen, study, spare_invitation).status() == 404
    expect wen.get(study).status() == 404
    expect wen.get("/studies").int_at("studies.size") == 0
  })
}

test "only the operator changes the crew, and stays on it" with scenarios {
  with_server(() => {
    (ann, wen) = (sign_up("ann"), sign_up("wen"))
    study = create_study(ann)
    own_place = "{study}/crew/{ann.get("{study}/crew").text_at("crew.0.id")}"
    _ = hire(ann, study, wen)
    expect is_refused(wen.post("{study}/invitations", ""), 403, "not_operator")
    expect is_refused(wen.delete(own_place), 403, "not_operator")
    expect is_refused(ann.delete(own_place), 409, "operator_stays")
  })
}
