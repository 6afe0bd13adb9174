// Who may do what. Handlers look inside rows only through these functions, and don't test the
// caller themselves.
import error
import settings
import sha256
import server/http { SignedIn }
import server/private_rows { Private, Reader }
import server/saved_state { Tx }
import ./answers { Choice }
import ./draws { Draw, FollowUp }
import ./sheets { Refusal, Sheet, Visit }
import ./state { CrewMember, Household, peek, State, Study }

// The hash of the key that the host gives to those who may run studies, or none if it set no key.
pub data HostKey { hash: [u8; 32]? }

// A header loses these from its ends, so a key that has one there could never be sent.
const blanks = ascii_set(" \t\r\n")

pub fn HostKey.from_settings() -> HostKey {
  key = settings.secret("OPERATOR_KEY") else return HostKey { hash: none }
  if key.expose().trim_chars(blanks).size < key.expose().size {
    fail settings.invalid("OPERATOR_KEY", "can't begin or end with a space, tab or line ending")
  }

  if key.expose().char_count() < 16 {
    fail settings.invalid("OPERATOR_KEY", "must have at least 16 characters")
  }

  HostKey { hash: sha256.sha256(key.expose()) }
}

pub fn HostKey.require_match(self, sent: [u8]?) {
  claim succeeds == (sent is some(key) and @hash == sha256.sha256(key))

  if not (@hash is some(hash)
      and sent is some(key)
      and sha256.constant_time_eq(hash, sha256.sha256(key))) {
    fail error.forbidden("creating a study needs the host's key", code: "not_approved")
  }
}

pub type Role = operator | field_worker

// Someone on a study's crew. They may do its field work.
pub check Viewer { reader: Reader, pub readonly role: Role, pub readonly study: Study }

pub fn Viewer.study_id(self) -> Str { @reader.owner }

// The key of one of the study's rows.
pub fn Viewer.key(self, id: Str) -> (Text, Text) { (@study_id(), id) }

// Whether the viewer has its study as it's saved.
pub spec fn Viewer.is_current(self, state: State) -> Bool {
  peek(state.studies.row(@study_id())) == @study
}

pub fn viewer_for(state: State, caller: SignedIn<Text>, study_id: Str) -> Viewer {
  claim if succeeds {
    state.crew.row((result.reader.owner, caller.id)) is not none
      and (result.role is :operator) == (state.studies.row(result.reader.owner)?.owner == caller.id)
  }

  admit(state, caller.id, study_id)
}

// Use this inside a change, so that a proof of the rules knows whom the change is for.
pub fn writer_for(state: State, tx: Tx, study_id: Str) -> Viewer {
  admit(state, tx.user_id, study_id)
}

// Someone else's study gets 404, as if it didn't exist.
fn admit(state: State, member_id: Str, study_id: Str) -> Viewer {
  claim succeeds == (state.crew.row((study_id, member_id)) is not none)
  claim if succeeds {
    result.reader.owner == study_id
      and result.is_current(state)
      and (result.role is :operator) == (state.studies.row(study_id)?.owner == member_id)
  }

  if not state.crew.has((study_id, member_id)) { fail error.not_found() }
  stored = state.studies.get(study_id) else panic("a crew has a study")
  Viewer {
    reader: private_rows.read_as(study_id),
    role: if stored.owner == member_id { :operator } else { :field_worker },
    study: stored.read(private_rows.read_as(stored.owner)) else panic("its owner can read a row"),
  }
}

pub fn Viewer.require_operator(self) {
  claim succeeds == (@role is :operator)

  if @role is not :operator {
    fail error.forbidden("only the study's operator may do that", code: "not_operator")
  }
}

// The row has to have been found under the viewer's study.
fn Viewer.open<T>(self, stored: Private<T>) -> read T {
  stored.read(@reader) else panic("a row under a study is owned by that study")
}

pub fn Viewer.crew_member(self, stored: Private<CrewMember>) -> CrewMember { @open(stored) }

pub fn Viewer.household(self, stored: Private<Household>) -> Household { @open(stored) }

pub fn Viewer.draw(self, stored: Private<Draw>) -> Draw { @open(stored) }

// Returns none until someone has followed the household's offer up.
pub fn Viewer.followed_through(self, state: State, household: Str) -> Bool? {
  @open<FollowUp>(try state.follow_ups.get(@key(household))).followed_through
}

// All that field work may see of a sheet. Of its choices, that's just the flagged ones, by
// position.
pub data Progress { visits: Int, flagged: List<(Size, Choice)> }

pub fn Viewer.progress(self, stored: Private<Sheet>) -> Progress {
  claim peek(stored) is some(sheet)
    and result.visits == sheet.earlier.size + 1
    and result.flagged.size == sheet.latest.flagged.size
    and every i, at in sheet.latest.flagged {
      result.flagged[i].0 == at and sheet.latest.choices.get(at) == result.flagged[i].1
    }

  sheet = @open(stored)
  Progress {
    visits: sheet.visit_count(),
    flagged: sheet.latest.flagged.map(at => (at, sheet.latest.choices[at])),
  }
}

// Adds a visit to a sheet, or begins one, without showing what it already holds. `number` says
// which visit its sender took it to be, counting from 1.
pub fn Viewer.with_visit(
  self,
  stored: Private<Sheet>?,
  number: Int,
  take visit: Visit,
) -> Private<Sheet> {
  // A refusal tells no more than `progress` does.
  claim match peek(stored) {
    some(was) if was.latest.flagged.size == 0 => fails Refusal.sealed
    some(was) if was.earlier.size + 1 >= sheets.max_visits => fails Refusal.too_many_visits
    some(was) if number != was.earlier.size + 2 => fails Refusal.wrong_number
    none if number != 1 => fails Refusal.wrong_number
    else => succeeds
  }

  claim if succeeds {
    peek(result) is some(saved) and saved.earlier.size + 1 == number
  }

  sheet = if stored is some(row) { @open(row).revisited(visit) } else { Sheet { latest: visit } }
  if number != sheet.visit_count() { fail Refusal.wrong_number }
  Private(@study_id(), sheet)
}

// The only way to read answers that agree.
pub fn Viewer.unsealed(self, stored: Private<Sheet>) -> Sheet {
  proved require @role is :operator and @study.lottery.is_closed()

  @open(stored)
}
