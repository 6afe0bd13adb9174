// The routes that set up a study and show it.
import error
import json { Json }
import settings
import server/http { Created, Request, Response, SignedIn }
import server/private_rows { Private }
import server/verbs { Verbs }
import ./access { HostKey, Role, Viewer }
import ./crew
import ./lottery { Lottery }
import ./paging { Paging }
import ./plans { Plan, Plans, RowView }
import ./state { Currency, database, Name, Study }

const max_studies_per_operator = 100

pub fn add_routes(edit router: http.Router<Text>) {
  // The largest study is over 64 KiB if its client escapes the descriptions.
  router.with(http.Options { max_body: 256 << 10 }, group => group.write("POST /studies", create))
  router.read("GET /studies", list)
  router.read("GET /studies/:study", show)
}

pub data PlanView { code: Text, description: Text, weeks: Int, rows: List<RowView> }

pub data StudyView is Json {
  id: Text,
  name: Text,
  currency: Text,
  closed_at: Moment?,
  seed_sha256: Text,
  seed: Text?,
  plans: List<PlanView>,
}

fn plan_view(plan: Plan) -> PlanView {
  claim result.shows(plan)

  rows = plan.rows()
  PlanView {
    code: plan.code,
    description: plan.description,
    weeks: plan.weeks,
    rows: List.filled_by(rows.size, at => rows[at].view(at)),
  }
}

// Field workers ask what's shown here, so it has to be what the draw and the report go by.
spec fn PlanView.shows(self, plan: Plan) -> Bool {
  @code == plan.code
    and @description == plan.description
    and @weeks == plan.weeks
    and @rows.size == plan.rows().size
    and every at, shown in @rows {
      shown.row == at + 1
        and shown.up_front == plan.rows()[at].up_front
        and shown.weekly == plan.rows()[at].weekly
    }
}

pub fn study_view(viewer: Viewer) -> StudyView {
  claim result.currency == viewer.study.currency
  claim result.plans.size == viewer.study.plans.size
  claim every i, plan in viewer.study.plans { result.plans[i].shows(plan) }

  study = viewer.study
  StudyView {
    id: viewer.study_id(),
    name: study.name,
    currency: study.currency,
    closed_at: study.lottery.closed_at,
    seed_sha256: study.lottery.commitment(),
    seed: study.lottery.revealed_seed(),
    plans: study.plans.map(plan_view),
  }
}

data NewStudy is Json { name: Name, currency: Currency, plans: Plans }

fn create(caller: SignedIn<Text>, request: Request, body: http.Later<NewStudy>) -> Response {
  // Nobody picks the seed, or could work it out.
  claim before Lottery.new(bytes) { bytes.size == 32 and Random.bytes returned bytes }

  // This comes before the body is read, and before a retry is given the first reply.
  settings.Given<HostKey>.get().require_match(request.header_bytes("operator-key"))
  new = body.read()
  database.write(request, caller, (state, tx) => {
    // The study is saved as it was sent, with that seed. A viewer's study is read from the store.
    claim if succeeds { study_view called }
    claim before study_view(saved) {
      saved.study.name == new.name
        and saved.study.currency == new.currency
        and saved.study.plans == new.plans
        and Lottery.new returned saved.study.lottery
    }

    if state.studies.count_by(it => it.operator, tx.user_id) >= max_studies_per_operator {
      fail error.conflict("you have too many studies", code: "too_many_studies")
    }

    id = tx.new_id()
    study = Study {
      name: new.name,
      currency: new.currency,
      plans: new.plans,
      lottery: Lottery(Random.bytes(32)),
    }

    state.studies.insert(id, Private(tx.user_id, study))
    crew.add_caller(edit state, tx, id)
    Created(study_view(access.writer_for(state, tx, id))).respond()
  })
}

fn show(caller: SignedIn<Text>, request: Request, study: Str) -> StudyView {
  database.read(request, state => study_view(access.viewer_for(state, caller, study)))
}

data StudySummary { id: Text, name: Text, role: Role }
data StudiesView is Json { studies: List<StudySummary>, next: Text? }

fn list(caller: SignedIn<Text>, request: Request, paging: Paging) -> StudiesView {
  database.read(request, state => {
    places = state.crew.all_with_key(it => it.member, caller.id)
    page = places.page(paging.from, paging.limit, ((id, _), _) => {
      viewer = access.viewer_for(state, caller, id)
      StudySummary { id, name: viewer.study.name, role: viewer.role }
    })

    StudiesView { studies: page.items, next: page.next }
  })
}
