// The stored data, and the rules that every change to it has to follow.
import server/private_rows { Private }
import server/saved_state { Tx }
import server/store
import ./lottery { Lottery }
import ./plans { Plan, Plans }
import ./sheets { Sheet }

pub type Name = Text
  where not it.is_blank() and it.char_count() <= 120, "must be 1 to 120 characters"

pub type Currency = Text
  where it.size == 3 and it.bytes.all(letter => letter is 'A'..='Z'), "must be a code such as KES"

pub data Study { name: Name, currency: Currency, plans: Plans, lottery: Lottery }

pub fn Study.plan(self, code: Str) -> Plan? { @plans.first_where(plan => plan.code == code) }

pub data StudyIndexes { operator: store.Index<Text> }

pub StudyIndexes is store.Indexes<Text, Private<Study>> {
  fn add_keys(edit self, _id: Text, study: Private<Study>) { @operator.add(study.owner) }
}

// The crew is a study's operator and its field workers.
pub data CrewMember { name: Text }

pub data CrewIndexes { member: store.Index<Text> }

pub CrewIndexes is store.Indexes<(Text, Text), Private<CrewMember>> {
  fn add_keys(edit self, key: (Text, Text), _row: Private<CrewMember>) { @member.add(key.1) }
}

pub data Household { name: Name }

// A study's id, a household's code and a plan's code.
pub type SheetKey = (Text, Text, Text)

pub data SheetIndexes { flagged_in: store.Index<Text> }

pub SheetIndexes is store.Indexes<SheetKey, Private<Sheet>> {
  fn add_keys(edit self, key: SheetKey, sheet: Private<Sheet>) {
    if sheet.read_for_index(@flagged_in).is_flagged() { @flagged_in.add(key.0) }
  }
}

// A study's own row is owned by its operator. Every other private row is owned by its study, whose
// id begins its key.
pub type State {
  pub studies: store.Table<Text, Private<Study>, store.InMemory, StudyIndexes> = store.Table(),
  // By study and member.
  pub crew: store.Table<(Text, Text), Private<CrewMember>, store.InMemory, CrewIndexes> =
    store.Table(),
  // When each expires, by study and the hash of its code.
  pub invitations: store.Table<(Text, [u8; 32]), Moment> = store.Table(),
  // By study and code.
  pub households: store.Table<(Text, Text), Private<Household>> = store.Table(),
  pub sheets: store.Table<SheetKey, Private<Sheet>, store.InMemory, SheetIndexes> = store.Table(),
}

pub State is store.Tables

pub const database = saved_state.Database<State>.new()

pub State is saved_state.Stored {
  keeps_members = true

  fn rules(before: State, after: State, edit tx: Tx) {
    // A new table won't compile until it's listed here.
    State { studies, crew, invitations, households, sheets } = after

    by_operator = studies.all_changes(before.studies, (_, old_row, new_row) => {
      new_row?.owner == tx.user_id and (old_row is none or old_row?.owner == tx.user_id)
    })

    kept_by_operator =
      tx.keeps_rule("only its operator changes a study, and nobody removes one", by_operator)
    proved require kept_by_operator

    crew_by_operator = invitations.all_changes(before.invitations, ((study_id, _), _, expiry) => {
      expiry is none or studies.get(study_id)?.owner == tx.user_id
    })
      and crew.all_changes(before.crew, ((study_id, member_id), _, _) => {
        spends_invitation =
          invitations.count_under(study_id) < before.invitations.count_under(study_id)
        studies.get(study_id)?.owner == tx.user_id
          or (member_id == tx.user_id and spends_invitation)
      })

    kept_crew_by_operator =
      tx.keeps_rule("only its operator chooses a study's crew", crew_by_operator)
    proved require kept_crew_by_operator

    enrolled_by_crew = households.all_changes(before.households, ((study_id, _), old_row, _) => {
      old_row is none and before.crew.has((study_id, tx.user_id))
    })

    kept_enrolled_by_crew =
      tx.keeps_rule("only the crew enrolls a household, and it then stays", enrolled_by_crew)
    proved require kept_enrolled_by_crew

    recorded_by_crew = sheets.all_changes(before.sheets, ((study_id, household, _), _, _) => {
      before.crew.has((study_id, tx.user_id)) and households.has((study_id, household))
    })

    kept_recorded_by_crew =
      tx.keeps_rule("only the crew records answers, for enrolled households", recorded_by_crew)
    proved require kept_recorded_by_crew

    never_rewritten = sheets.all_changes(before.sheets, (_, old_row, new_row) => {
      match (peek(old_row), peek(new_row)) {
        (_, none) => false
        (none, some(sheet)) => sheet.earlier.is_empty()
        (some(was), some(sheet)) => was.is_flagged() and sheet.earlier == was.earlier + [was.latest]
      }
    })

    kept_never_rewritten =
      tx.keeps_rule("only flagged answers are revisited, and they're kept", never_rewritten)
    proved require kept_never_rewritten

    truly_flagged = sheets.all_changes(before.sheets, ((study_id, _, plan_code), _, new_row) => {
      peek(studies.get(study_id)) is some(study)
        and study.plan(plan_code) is some(plan)
        and peek(new_row) is some(sheet)
        and sheet.latest.is_true_to(plan)
    })

    kept_truly_flagged =
      tx.keeps_rule("answers fit their plan, and each contradiction is flagged", truly_flagged)
    proved require kept_truly_flagged
  }
}

// The rules read every owner's rows. main.stet's claim keeps other code from calling this.
fn peek<T: Copy>(row: Private<T>?) -> T? {
  stored = try row
  stored.read(private_rows.read_as(stored.owner))
}
