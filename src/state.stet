// The stored data, and the rules that every change to it has to follow.
import server/private_rows { Private }
import server/saved_state { Tx }
import server/store
import ./plans { Plans }

pub type Name = Text
  where not it.is_blank() and it.char_count() <= 120, "must be 1 to 120 characters"

pub type Currency = Text
  where it.size == 3 and it.bytes.all(letter => letter is 'A'..='Z'), "must be a code such as KES"

pub data Study { name: Name, currency: Currency, plans: Plans }

pub data StudyIndexes { operator: store.Index<Text> }

pub StudyIndexes is store.Indexes<Text, Private<Study>> {
  fn add_keys(edit self, _id: Text, study: Private<Study>) { @operator.add(study.owner) }
}

// A study's row is owned by its operator.
pub type State {
  pub studies: store.Table<Text, Private<Study>, store.InMemory, StudyIndexes> = store.Table(),
}

pub State is store.Tables

pub const database = saved_state.Database<State>.new()

pub State is saved_state.Stored {
  keeps_members = true

  fn rules(before: State, after: State, edit tx: Tx) {
    State { studies } = after  // A new table won't compile until it's listed here.

    by_operator = studies.all_changes(before.studies, (_, old_row, new_row) => {
      new_row?.owner == tx.user_id and (old_row is none or old_row?.owner == tx.user_id)
    })

    tx.guard_rule("only its operator changes a study, and nobody removes one", by_operator)
  }
}
