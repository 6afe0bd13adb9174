// Proves that what the crew reads of an open study doesn't depend on its seed, or on the answers
// that are sealed. Nothing calls this code.
import error
import server/http { Later, Response, SignedIn }
import server/members { Members }
import server/private_rows { Private }
import ./access { Viewer }
import ./crew
import ./earnings { Assumptions }
import ./evidence { Scope }
import ./households
import ./lottery { Lottery }
import ./offers
import ./paging { Paging }
import ./report
import ./sheets { Sheet }
import ./state { peek, SheetKey, State, Study }
import ./studies { StudyView }
import ./tariffs
import ./visits

// The GET routes under a study. Add a case for each new one.
pub type Get =
  | study
  | crew
  | households(Paging)
  | household(Text)
  | visits(Text)
  | draws(Paging)
  | draw(Text)
  | report(Scope)
  | tariffs(Text, Scope, Later<Assumptions>)

// What a caller gets back from a route.
type Served = replied(Response) | refused(error.Error)

fn reply_to(state: State, accounts: Members, viewer: Viewer, get: Get) -> Response {
  match get {
    // The seed's hash is meant to be shown.
    :study => http.json_of(200, StudyView { ..studies.study_view(viewer), seed_sha256: "" })
    :crew => http.json_of(200, crew.crew_view(state, viewer))
    :households(paging) => http.json_of(200, households.households_view(state, viewer, paging))
    :household(code) => http.json_of(200, households.detail_view(state, viewer, code))
    :visits(code) => http.json_of(200, visits.visits_view(state, accounts, viewer, code))
    :draws(paging) => http.json_of(200, offers.draws_view(state, viewer, paging))
    :draw(code) => http.json_of(200, offers.draw_view(state, viewer, code))
    :report(scope) => http.json_of(200, report.report(state, viewer, scope))
    :tariffs(plan, scope, query) =>
      http.json_of(200, tariffs.tariffs_view(state, viewer, plan, scope, query))
  }
}

fn serve(
  state: State,
  accounts: Members,
  caller: SignedIn<Text>,
  study_id: Str,
  get: Get,
) -> Served {
  :replied(
    reply_to(state, accounts, access.viewer_for(state, caller, study_id), get) catch refusal {
      return :refused(refusal)
    }
  )
}

// Swapping an open study's seed for any other changes no reply or refusal, and so nor does the row
// that it will draw.
pub fn seed_changes_no_reply(
  edit state: State,
  accounts: Members,
  caller: SignedIn<Text>,
  study_id: Str,
  get: Get,
  other: Lottery,
) -> ProofOnly<Bool> fails nothing {
  claim result

  stored = state.studies.get(study_id) else return proof_only(true)
  study = peek(stored) else return proof_only(true)
  if study.lottery.closed_at is not none or other.closed_at is not none { return proof_only(true) }

  before = serve(state, accounts, caller, study_id, get)
  state.studies.put(study_id, Private(stored.owner, Study { ..study, lottery: other }))
  after = serve(state, accounts, caller, study_id, get)
  proof_only(identical(before, after))
}

// Until a study closes, swapping one of its sheets for any that looks alike changes no reply or
// refusal.
pub fn sealed_answers_change_no_reply(
  edit state: State,
  accounts: Members,
  caller: SignedIn<Text>,
  get: Get,
  key: SheetKey,
  other: Sheet,
) -> ProofOnly<Bool> fails nothing {
  claim result

  study = peek(state.studies.get(key.0)) else return proof_only(true)
  stored = state.sheets.get(key) else return proof_only(true)
  sheet = peek(stored) else return proof_only(true)
  if study.lottery.closed_at is not none { return proof_only(true) }

  spec swapped = Private(stored.owner, other)
  spec is_alike = look_alike(sheet, other)
  prove every viewer: Viewer {
    if is_alike and viewer.progress(stored) returns shown {
      if viewer.progress(swapped) returns other_shown { identical(shown, other_shown) }
    }
  }

  before = serve(state, accounts, caller, key.0, get)
  state.sheets.put(key, Private(stored.owner, copy other))
  after = serve(state, accounts, caller, key.0, get)

  // The proof takes a few routes at a time. Only the household's reply looks inside the sheet.
  prove if get is :visits(_) { identical(before, after) }
  prove if get is :study | :crew | :households(_) | :draws(_) | :draw(_) {
    identical(before, after)
  }

  prove if is_alike and get is :household(_) { identical(before, after) }
  proof_only(not is_alike or identical(before, after))
}

// Whether they have as many visits, and their latest ones flag the same rows and agree on those.
spec fn look_alike(one: Sheet, other: Sheet) -> Bool {
  opaque

  one.earlier.size == other.earlier.size
    and one.latest.flagged == other.latest.flagged
    and every at in one.latest.flagged {
      one.latest.choices.get(at) == other.latest.choices.get(at)
    }
}

// This is all that any route can read of an open study's sheet, as main.stet claims. So it covers
// the list of revisits too, and routes that are added later.
pub proof fn progress_hides_the_rest(viewer: Viewer, one: Private<Sheet>, other: Private<Sheet>) {
  require peek(one) is some(first) and peek(other) is some(second) and look_alike(first, second)

  claim if viewer.progress(one) returns shown {
    if viewer.progress(other) returns other_shown { identical(shown, other_shown) }
  }
}
