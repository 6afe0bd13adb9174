// The stored data, and the rules that every change to it has to follow.
import error
import server/private_rows { Private }
import server/saved_state { Tx }
import server/store
import ./draws { Draw, FollowUp }
import ./lottery { Lottery }
import ./plans { Code, Plan, Plans }
import ./sheets { Sheet }

pub type Name = Text
  where not it.is_blank() and it.char_count() <= 120, "must be 1 to 120 characters"

pub type Currency = Text
  where it.size == 3 and it.bytes.all(letter => letter is 'A'..='Z'), "must be a code such as KES"

pub data Study { name: Name, currency: Currency, plans: Plans, lottery: Lottery }

pub fn Study.plan(self, code: Str) -> Plan? {
  claim match result {
    some(found) => found.code == code and @plans.has(found)
    none => every plan in @plans { plan.code != code }
  }

  @plans.first_where(plan => plan.code == code)
}

pub fn Study.require_open(self) {
  if @lottery.is_closed() { fail error.conflict("the study has closed", code: "closed") }
}

pub fn Study.require_closed(self) {
  if not @lottery.is_closed() {
    fail error.conflict("the study hasn't closed yet", code: "still_open")
  }
}

pub data StudyIndexes { operator: store.Index<Text> }

pub StudyIndexes is store.Indexes<Text, Private<Study>> {
  fn add_keys(edit self, _id: Text, study: Private<Study>) { @operator.add(study.owner) }
}

// The crew is a study's operator and its field workers.
pub data CrewMember { name: Text }

pub data CrewIndexes { member: store.Index<Text> }

pub CrewIndexes is store.Indexes<(Text, Text), Private<CrewMember>> {
  fn add_keys(edit self, key: (Text, Text), _row: Private<CrewMember>) { @member.add(key.1) }
}

// A group is any set of households that the operator wants to tell apart, such as a hamlet.
pub data Household { name: Name, group: Code? = none }

// A study's id, a household's code and a plan's code.
pub type SheetKey = (Text, Text, Text)

pub data SheetIndexes { flagged_in: store.Index<Text> }

pub SheetIndexes is store.Indexes<SheetKey, Private<Sheet>> {
  fn add_keys(edit self, key: SheetKey, sheet: Private<Sheet>) {
    if sheet.read_for_index(@flagged_in).is_flagged() { @flagged_in.add(key.0) }
  }
}

pub type Sheets = store.Table<SheetKey, Private<Sheet>, store.InMemory, SheetIndexes>

pub type Draws = store.Table<(Text, Text), Private<Draw>>

// A study's own row is owned by its operator. Every other private row is owned by its study, whose
// id begins its key.
pub type State {
  pub studies: store.Table<Text, Private<Study>, store.InMemory, StudyIndexes> = store.Table(),
  // By study and member.
  pub crew: store.Table<(Text, Text), Private<CrewMember>, store.InMemory, CrewIndexes> =
    store.Table(),
  // When each expires, by study and the hash of its code.
  pub invitations: store.Table<(Text, [u8; 32]), Moment> = store.Table(),
  // By study and code.
  pub households: store.Table<(Text, Text), Private<Household>> = store.Table(),
  pub sheets: Sheets = store.Table(),
  // By study and household.
  pub draws: Draws = store.Table(),
  // By study and household.
  pub follow_ups: store.Table<(Text, Text), Private<FollowUp>> = store.Table(),
}

pub State is store.Tables

pub const database = saved_state.Database<State>.new()

pub State is saved_state.Stored {
  keeps_members = true

  // Each rule is checked on every write, and the first one that's broken is logged. The `proved
  // require` after a rule has `stet prove` show that no route can break it.
  fn rules(before: State, after: State, edit tx: Tx) {
    keep_access_rules(before, after, edit tx)
    keep_household_rules(before, after, edit tx)
    keep_sheet_rules(before, after, edit tx)
    keep_closing_rules(before, after, edit tx)
    keep_follow_up_rules(before, after, edit tx)

    if not tx.skips_proof {
      proved require if before.is_valid() { after.is_fully_drawn() }
      proved require if before.is_valid() { after.has_true_draws() }
    }
  }
}

// Who may change a study and its crew, and who owns its rows.
fn keep_access_rules(before: State, after: State, edit tx: Tx) {
  // A new table won't compile until it's listed here.
  State { studies, crew, invitations, households, sheets, draws, follow_ups } = after

  by_operator = studies.all_changes(before.studies, (_, old_row, new_row) => {
    new_row?.owner == tx.user_id and (old_row is none or old_row?.owner == tx.user_id)
  })

  kept_by_operator =
    tx.keeps_rule("only its operator changes a study, and nobody removes one", by_operator)
  proved require kept_by_operator

  crew_by_operator = invitations.all_changes(before.invitations, ((study_id, _), _, expiry) => {
    expiry is none or studies.get(study_id)?.owner == tx.user_id
  })
    and crew.all_changes(before.crew, ((study_id, member_id), _, _) => {
      spends_invitation =
        invitations.count_under(study_id) < before.invitations.count_under(study_id)
      studies.get(study_id)?.owner == tx.user_id or (member_id == tx.user_id and spends_invitation)
    })

  kept_crew_by_operator =
    tx.keeps_rule("only its operator chooses a study's crew", crew_by_operator)
  proved require kept_crew_by_operator

  owned_by_study = crew.all_changes(before.crew, (key, _, row) => is_owned_by(key.0, row))
    and households.all_changes(before.households, (key, _, row) => is_owned_by(key.0, row))
    and sheets.all_changes(before.sheets, (key, _, row) => is_owned_by(key.0, row))
    and draws.all_changes(before.draws, (key, _, row) => is_owned_by(key.0, row))
    and follow_ups.all_changes(before.follow_ups, (key, _, row) => is_owned_by(key.0, row))

  kept_owned_by_study = tx.keeps_rule("a study's rows are private to it", owned_by_study)
  proved require kept_owned_by_study
}

// Enrolling and removing a household. Both also need an open study, as the closing rules say.
fn keep_household_rules(before: State, after: State, edit tx: Tx) {
  State { studies, households, .. } = after

  enrolled_by_crew = households.all_changes(before.households, (key, old_row, new_row) => {
    new_row is none or (old_row is none and before.crew.has((key.0, tx.user_id)))
  })

  kept_enrolled_by_crew =
    tx.keeps_rule("only the crew enrolls a household, and nobody edits one", enrolled_by_crew)
  proved require kept_enrolled_by_crew

  removed_by_operator = households.all_changes(before.households, ((study_id, _), _, new_row) => {
    new_row is not none or studies.get(study_id)?.owner == tx.user_id
  })

  kept_removed_by_operator =
    tx.keeps_rule("only the operator removes a household", removed_by_operator)
  proved require kept_removed_by_operator

  visited_stay = households.all_changes(before.households, (key, _, new_row) => {
    new_row is not none or before.sheets.count_under(key) == 0
  })

  kept_visited_stay = tx.keeps_rule("a household that has been visited stays", visited_stay)
  proved require kept_visited_stay
}

// Recording a household's answers. That also needs an open study, as the closing rules say.
fn keep_sheet_rules(before: State, after: State, edit tx: Tx) {
  State { studies, households, sheets, .. } = after

  recorded_by_crew = sheets.all_changes(before.sheets, ((study_id, household, _), _, _) => {
    before.crew.has((study_id, tx.user_id)) and households.has((study_id, household))
  })

  kept_recorded_by_crew =
    tx.keeps_rule("only the crew records answers, for enrolled households", recorded_by_crew)
  proved require kept_recorded_by_crew

  never_rewritten = sheets.all_changes(before.sheets, (_, old_row, new_row) => {
    match (peek(old_row), peek(new_row)) {
      (_, none) => false
      (none, some(sheet)) => sheet.earlier.is_empty()
      (some(was), some(sheet)) => was.is_flagged() and sheet.earlier == was.earlier + [was.latest]
    }
  })

  kept_never_rewritten =
    tx.keeps_rule("only flagged answers are revisited, and they're kept", never_rewritten)
  proved require kept_never_rewritten

  truly_signed = sheets.all_changes(before.sheets, (_, _, new_row) => {
    peek(new_row) is some(sheet)
      and sheet.latest.recorded_by == tx.user_id
      and sheet.latest.recorded_at == tx.now
  })

  kept_truly_signed = tx.keeps_rule("a visit says who recorded it, and when", truly_signed)
  proved require kept_truly_signed

  truly_flagged = sheets.all_changes(before.sheets, ((study_id, _, plan_code), _, new_row) => {
    peek(studies.get(study_id)) is some(study)
      and study.plan(plan_code) is some(plan)
      and peek(new_row) is some(sheet)
      and sheet.latest.is_true_to(plan)
  })

  kept_truly_flagged =
    tx.keeps_rule("answers fit their plan, and each contradiction is flagged", truly_flagged)
  proved require kept_truly_flagged
}

// Closing a study, which makes its draws and fixes its households and answers.
fn keep_closing_rules(before: State, after: State, edit tx: Tx) {
  State { studies, households, sheets, draws, .. } = after

  only_closes = studies.all_changes(before.studies, (_, old_row, new_row) => {
    match (peek(old_row), peek(new_row)) {
      (_, none) => false
      (none, some(study)) => not study.lottery.is_closed()
      (some(was), some(study)) => not was.lottery.is_closed()
        and study == Study { ..was, lottery: was.lottery.closed(tx.now) }
    }
  })

  kept_only_closes = tx.keeps_rule("a study's only change is to close, once", only_closes)
  proved require kept_only_closes

  while_open = households.all_changes(before.households, ((id, _), _, _) => after.is_open(id))
    and sheets.all_changes(before.sheets, ((id, _, _), _, _) => after.is_open(id))
  kept_while_open = tx.keeps_rule("households and answers only change before closing", while_open)
  proved require kept_while_open

  drawn_once = draws.all_changes(
    before.draws,
    ((study_id, _), old_row, _) => old_row is none and before.is_open(study_id),
  )
  kept_drawn_once = tx.keeps_rule("a draw is made at closing, and never changes", drawn_once)
  proved require kept_drawn_once

  true_draws = draws.all_changes(before.draws, ((study_id, household), _, new_row) => {
    peek(studies.get(study_id)) is some(study)
      and peek(new_row) is some(draw)
      and is_true_draw(study, sheets, study_id, household, draw)
  })

  kept_true_draws =
    tx.keeps_rule("the seed picks the row, and the offer is what was chosen there", true_draws)
  proved require kept_true_draws

  // This rule alone is just guarded. It compares counts, which a proof can't do here, since it may
  // start from any rows at all, such as a stray draw in an open study. `is_fully_drawn` says the
  // same of each household, and `State.rules` proves that every change keeps that true. But nothing
  // checks that as the server runs, so this does.
  all_drawn = studies.all_changes(before.studies, (id, _, _) => {
    after.is_open(id) or draws.count_under(id) == households.count_under(id)
  }) and draws.all_changes(before.draws, (key, _, _) => households.has(key))

  tx.guard_rule("closing draws for every household", all_drawn)
}

// Following up an offer.
fn keep_follow_up_rules(before: State, after: State, edit tx: Tx) {
  State { draws, follow_ups, .. } = after

  follows_an_offer = follow_ups.all_changes(before.follow_ups, (key, _, new_row) => {
    new_row is not none
      and before.crew.has((key.0, tx.user_id))
      and peek(draws.get(key)) is some(draw)
      and draw.is_offer()
  })

  kept_follows_an_offer =
    tx.keeps_rule("only the crew follows up, and only on an offer", follows_an_offer)
  proved require kept_follows_an_offer
}

// What's true of the whole store between changes, and not just of the rows that one of them edits.
pub spec fn State.is_valid(self) -> Bool { @is_fully_drawn() and @has_true_draws() }

// A study that has closed has a draw for each of its households, and there are no others.
spec fn State.is_fully_drawn(self) -> Bool {
  every id: Text, household: Text {
    (@draws.row((id, household)) is not none)
      == (@households.row((id, household)) is not none
        and peek(@studies.row(id)) is some(study)
        and study.lottery.is_closed())
  }
}

// Each draw stays true to the answers and the prices, however long ago it was made.
spec fn State.has_true_draws(self) -> Bool {
  every id: Text, household: Text {
    if peek(@draws.row((id, household))) is some(draw) {
      peek(@studies.row(id)) is some(study) and is_as_chosen(study, @sheets, id, household, draw)
    }
  }
}

pub spec fn is_as_chosen(
  study: Study,
  sheets: Sheets,
  id: Str,
  household: Str,
  draw: Draw,
) -> Bool {
  opaque

  study.plans.get(draw.place.plan) is some(plan)
    and draw.is_true_to(plan, peek(sheets.row((id, household, plan.code))))
}

pub proof fn new_state_is_valid() { claim State {}.is_valid() }

fn is_owned_by<T>(study_id: Str, row: Private<T>?) -> Bool { row is none or row?.owner == study_id }

fn State.is_open(self, study_id: Str) -> Bool {
  peek(@studies.get(study_id)) is some(study) and not study.lottery.is_closed()
}

// This is for the rules and for claims, since it reads any owner's sheets.
pub fn is_true_draw(
  study: Study,
  sheets: Sheets,
  study_id: Str,
  household: Str,
  draw: Draw,
) -> Bool {
  seed = study.lottery.revealed_seed() else return false
  if draw.place != lottery.drawn_place(seed, household, study.plans) { return false }
  plan = study.plans[draw.place.plan]
  draw.is_true_to(plan, peek(sheets.get((study_id, household, plan.code))))
}

// Rules and claims read every owner's rows. main.stet's claim keeps other code from calling this.
pub fn peek<T: Copy>(row: Private<T>?) -> T? {
  stored = try row
  stored.read(private_rows.read_as(stored.owner))
}
