// The routes that enroll a study's households, show them, and remove those enrolled by mistake.
import error
import format { Flat }
import json { Json }
import server/http { Created, Request, Response, SignedIn }
import server/private_rows { Private }
import server/saved_state { Tx }
import server/verbs { Verbs }
import ./access { Viewer }
import ./evidence { Scope }
import ./paging { Paging }
import ./plans { Code }
import ./progress { progress_view, ProgressView }
import ./state { database, Household, Name, peek, State }

// Closing draws for all of them in one change, which other writers wait for.
const max_households = 5_000

pub fn add_routes(edit router: http.Router<Text>) {
  router.write("POST /studies/:study/households", enroll)
  router.read("GET /studies/:study/households", list)
  router.write("DELETE /studies/:study/households/:household", remove)
  router.read("GET /studies/:study/households/:household", show)
}

pub data HouseholdView is Json { code: Text, name: Text, group: Text? }

fn household_view(code: Str, household: Household) -> HouseholdView {
  HouseholdView { code, name: household.name, group: household.group }
}

data NewHousehold is Json { code: Code, name: Name, group: Code? }

fn enroll(caller: SignedIn<Text>, request: Request, study: Str, new: NewHousehold) -> Response {
  database.write(request, caller, (state, tx) => {
    // The harm, from the worker's side: they're told that their family is enrolled, and carry on,
    // when the code is another's.
    claim if succeeds or fails error.Error { code: "already_enrolled", .. } {
      peek(state.households.row((study, new.code))) is some(enrolled)
        and enrolled.name == new.name
        and enrolled.group == new.group
    }

    viewer = access.writer_for(state, tx, study)
    viewer.study.require_open()
    household = Household { name: new.name, group: new.group }
    if state.households.get(viewer.key(new.code)) is some(stored) {
      if viewer.household(stored) == household {
        fail error.conflict("a household already has that code", code: "already_enrolled")
      }

      fail error.conflict("that code's household has another name or group", code: "code_taken")
    }

    if state.households.count_under(study) >= max_households {
      fail error.conflict("the study has too many households", code: "study_full")
    }

    state.households.insert(viewer.key(new.code), Private(study, household))
    Created(household_view(new.code, household)).respond()
  })
}

pub data HouseholdsView is Json { households: List<HouseholdView>, next: Text? }

fn list(caller: SignedIn<Text>, request: Request, study: Str, paging: Paging) -> HouseholdsView {
  database.read(
    request,
    state => households_view(state, access.viewer_for(state, caller, study), paging),
  )
}

pub fn households_view(state: State, viewer: Viewer, paging: Paging) -> HouseholdsView {
  page = state.households.all()
    .under(viewer.study_id())
    .page(paging.from, paging.limit, ((_, code), stored) => {
      household_view(code, viewer.household(stored))
    })

  HouseholdsView { households: page.items, next: page.next }
}

// A household as it's listed, and beside those fields, how far it has got with each plan.
pub data DetailView is Json { household: Flat<HouseholdView>, plans: List<ProgressView> }

fn show(caller: SignedIn<Text>, request: Request, study: Str, household: Str) -> DetailView {
  database.read(
    request,
    state => detail_view(state, access.viewer_for(state, caller, study), household),
  )
}

pub fn detail_view(state: State, viewer: Viewer, code: Str) -> DetailView {
  enrolled = viewer.household(error.found(state.households.get(viewer.key(code))))
  DetailView {
    household: Flat(household_view(code, enrolled)),
    plans: viewer.study.plans.map(plan => progress_view(state, viewer, code, plan)),
  }
}

fn remove(caller: SignedIn<Text>, request: Request, study: Str, household: Str) -> Response {
  // What's removed is the household that the request named.
  claim before remove_household(_, _, study_id, code) { study_id == study and code == household }

  database.write(request, caller, (state, tx) => {
    remove_household(edit state, tx, study, household)
    http.empty(204)
  })
}

// What a household said has to be kept, and so has the draw. Until it has a visit or a draw, its
// own row is all there is of it.
fn remove_household(edit state: State, tx: Tx, study: Str, household: Str) {
  claim succeeds == may_remove(old state, tx.user_id, study, household)
  claim if fails { identical(state, old state) }

  // Its row goes, and nothing else changes, in this study or another.
  claim if succeeds {
    state.households.row((study, household)) is none
      and state.households.differs_only_at(old state.households, (study, household))
      and identical(state, State { ..old state, households: state.households })
  }

  // Nothing is left of it for a list or the closing to find, or for its code's next household.
  claim if succeeds {
    every plan: Text { state.sheets.row((study, household, plan)) is none }
  }

  claim if succeeds and (old state).is_valid() { state.draws.row((study, household)) is none }

  // No report or tariff counts it, for the study or for any group.
  claim if succeeds {
    every scope: Scope {
      every counted in evidence.saved_households(state, study, scope) { counted.1 != household }
    }
  }

  viewer = access.writer_for(state, tx, study)
  viewer.require_operator()
  key = viewer.key(household)
  if not state.households.has(key) { fail error.not_found() }
  viewer.study.require_open()
  if state.sheets.count_under(key) > 0 {
    fail error.conflict("that household has been visited, so it stays", code: "has_visits")
  }

  state.households.remove(key)
}

// Every removal that has to be accepted.
spec fn may_remove(state: State, member: Str, study_id: Str, household: Str) -> Bool {
  state.crew.row((study_id, member)) is not none
    and state.studies.row(study_id)?.owner == member
    and peek(state.studies.row(study_id)) is some(study)
    and study.lottery.closed_at is none
    and state.households.row((study_id, household)) is not none
    and every plan: Text { state.sheets.row((study_id, household, plan)) is none }
}
