// The routes that record a household's choices, say which need a revisit, and list them after
// closing.
import error
import json { Json }
import server/http { Created, Request, Response, SignedIn }
import server/members { Members }
import server/saved_state { Tx }
import server/verbs { Verbs }
import ./access { Viewer }
import ./answers { Choice }
import ./paging { Paging }
import ./plans { Code }
import ./progress { progress_view, ProgressView }
import ./sheets
import ./state { database, Name, peek, SheetKey, State }

pub fn add_routes(edit router: http.Router<Text>) {
  router.write("POST /studies/:study/households/:household/visits", record)
  router.read("GET /studies/:study/households/:household/visits", list_visits)
  router.read("GET /studies/:study/revisits", list_revisits)
}

// `name` says whose visit it is, since a code can pass to another family while it's on its way.
pub data NewVisit is Json { name: Name?, plan: Code, number: Int = 1, choices: List<Choice> }

fn record(
  caller: SignedIn<Text>,
  request: Request,
  study: Str,
  household: Str,
  new: NewVisit,
) -> Response {
  // What's saved is what the request said, for the household that it named.
  claim before save_visit(_, _, study_id, code, sent) {
    study_id == study and code == household and sent == new
  }

  database.write(request, caller, (state, tx) => {
    Created(save_visit(edit state, tx, study, household, new)).respond()
  })
}

pub fn save_visit(
  edit state: State,
  tx: Tx,
  study: Str,
  household: Str,
  new: NewVisit,
) -> ProgressView {
  spec key = (study, household, new.plan)
  claim succeeds == may_record(old state, tx.user_id, study, household, new)

  // The choices are saved just as they were sent, and nothing else changes.
  claim if succeeds {
    peek(state.sheets.row(key)) is some(sheet)
      and sheet.latest.choices == new.choices
      and state.sheets.row(key)?.owner == study
      and state.sheets.differs_only_at(old state.sheets, key)
      and identical(state, State { ..old state, sheets: state.sheets })
  }

  // The harm, from the family's side: it's given the answers of a family with another name.
  claim if succeeds and new.name is some(name) {
    peek(state.households.row((study, household)))?.name == name
  }

  // It's signed, and the earlier visits are kept.
  claim if succeeds {
    peek(state.sheets.row(key)) is some(sheet)
      and sheet.latest.recorded_by == tx.user_id
      and sheet.latest.recorded_at == tx.now
      and match peek((old state).sheets.row(key)) {
        some(was) => sheet.earlier == was.earlier + [was.latest]
        none => sheet.earlier.is_empty()
      }
  }

  // Each contradiction is flagged, and the field worker is told at once.
  claim if succeeds {
    peek(state.studies.row(study))?.plan(new.plan) is some(asked)
      and peek(state.sheets.row(key)) is some(sheet)
      and sheet.latest.is_true_to(asked)
      and result.shows(asked, sheet)
  }

  // The same request is never accepted again, whoever sends it and however late. `State.rules`
  // keeps every visit, so a later state has at least as many.
  claim if succeeds {
    every later: State, member: Text {
      if visits_saved(later, key) >= visits_saved(state, key) {
        not may_record(later, member, study, household, new)
      }
    }
  }

  viewer = access.writer_for(state, tx, study)
  viewer.study.require_open()
  enrolled = viewer.household(error.found(state.households.get(viewer.key(household))))
  if new.name is some(name) and name != enrolled.name {
    fail error.conflict("that code's household has another name", code: "wrong_household")
  }

  plan = viewer.study.plan(new.plan)
    else fail error.bad_request("the study has no such plan", code: "unknown_plan")
  visit = sheets.visit_of(plan, new.choices, tx.user_id, tx.now) else fail error.bad_request(
    "each row needs one of the choices that it offers",
    code: "bad_choices",
  )

  key = (study, household, new.plan)
  saved = viewer.with_visit(state.sheets.get(key), new.number, visit) catch refusal {
    fail match refusal {
      :sealed => error.conflict("those answers agree, so they're sealed", code: "sealed")
      :too_many_visits => error.conflict("there have been too many visits", code: "too_many_visits")
      :wrong_number => error.conflict("that isn't the next visit's number", code: "wrong_number")
    }
  }

  state.sheets.put(key, saved)
  progress_view(state, viewer, household, plan)
}

spec fn visits_saved(state: State, key: SheetKey) -> Int {
  if peek(state.sheets.row(key)) is some(sheet) { sheet.earlier.size + 1 } else { 0 }
}

// Every visit that has to be accepted. Contradicting itself is no reason to refuse one.
spec fn may_record(
  state: State,
  member: Str,
  study_id: Str,
  household: Str,
  new: NewVisit,
) -> Bool {
  state.crew.row((study_id, member)) is not none
    and peek(state.households.row((study_id, household))) is some(enrolled)
    and (new.name is none or new.name == enrolled.name)
    and peek(state.studies.row(study_id)) is some(study)
    and study.lottery.closed_at is none
    and study.plan(new.plan) is some(plan)
    and answers.fit(plan.rows(), new.choices)
    and new.number == visits_saved(state, (study_id, household, new.plan)) + 1
    and if peek(state.sheets.row((study_id, household, new.plan))) is some(sheet) {
      sheet.latest.flagged.size > 0 and sheet.earlier.size + 1 < 20
    }
}

data Revisit { household: Text, plan: Text, visits: Int, rows: List<Int> }
data RevisitsView is Json { revisits: List<Revisit>, next: Text? }

fn list_revisits(
  caller: SignedIn<Text>,
  request: Request,
  study: Str,
  paging: Paging,
) -> RevisitsView {
  database.read(request, state => {
    viewer = access.viewer_for(state, caller, study)
    flagged = state.sheets.all_with_key(it => it.flagged_in, study)
    page = flagged.page(paging.from, paging.limit, ((_, household, plan), stored) => {
      progress = viewer.progress(stored)
      Revisit {
        household,
        plan,
        visits: progress.visits,
        rows: progress.flagged.map(((at, _)) => at + 1),
      }
    })

    RevisitsView { revisits: page.items, next: page.next }
  })
}

pub data VisitView {
  plan: Text,
  choices: List<Choice>,
  flagged_rows: List<Int>,
  recorded_by: Text,
  recorded_by_name: Text,
  recorded_at: Moment,
}

pub data VisitsView is Json { visits: List<VisitView> }

// With these and the seed, the operator can check a household's offer.
fn list_visits(caller: SignedIn<Text>, study: Str, household: Str) -> VisitsView {
  // The accounts are read second, so that they have everyone who's in the state.
  state = database.state()
  visits_view(state, database.members(), access.viewer_for(state, caller, study), household)
}

// Names come from the accounts, since a worker who's removed is no longer on the crew.
pub fn visits_view(state: State, accounts: Members, viewer: Viewer, household: Str) -> VisitsView {
  viewer.require_operator()
  viewer.study.require_closed()
  if not state.households.has(viewer.key(household)) { fail error.not_found() }

  var visits = List<VisitView>()
  for plan in viewer.study.plans {
    sheet =
      viewer.unsealed(state.sheets.get((viewer.study_id(), household, plan.code)) else continue)
    for visit in sheet.earlier + [sheet.latest] {
      worker = accounts.get(visit.recorded_by) else panic("an account is never deleted")
      visits.push(VisitView {
        plan: plan.code,
        choices: visit.choices,
        flagged_rows: visit.flagged.map(at => at + 1),
        recorded_by: visit.recorded_by,
        recorded_by_name: worker.name,
        recorded_at: visit.recorded_at,
      })
    }
  }

  VisitsView { visits }
}
