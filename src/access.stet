// Who may do what. Handlers look inside rows only through these functions, and don't test the
// caller themselves.
import error
import server/http { SignedIn }
import server/private_rows
import server/saved_state { Tx }
import ./state { State, Study }

// Someone who works on a study.
pub check Viewer { pub readonly study_id: Text, pub readonly study: Study }

pub fn viewer_for(state: State, caller: SignedIn<Text>, study_id: Str) -> Viewer {
  admit(state, caller.id, study_id)
}

// Use this inside a change, so that a proof of the rules knows whom the change is for.
pub fn writer_for(state: State, tx: Tx, study_id: Str) -> Viewer {
  admit(state, tx.user_id, study_id)
}

// Someone else's study gets 404, as if it didn't exist.
fn admit(state: State, member_id: Str, study_id: Str) -> Viewer {
  claim if succeeds {
    result.study_id == study_id and state.studies.row(study_id)?.owner == member_id
  }

  stored = error.found(state.studies.get(study_id))
  study = error.found(stored.read(private_rows.read_as(member_id)))
  Viewer { study_id, study }
}
