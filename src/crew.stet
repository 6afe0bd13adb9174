// The routes by which field workers join and leave a study's crew. They join with a code that the
// operator hands them, so that a mistyped name can't let a stranger in.
import error
import json { Json }
import sha256
import server/auth
import server/http { Created, Request, Response, SignedIn }
import server/private_rows { Private }
import server/saved_state { Tx }
import server/verbs { Verbs }
import ./access { Viewer }
import ./state { CrewMember, database, State }

const max_crew = 200  // This counts those who are invited.
const invitation_lifetime = 168h

pub fn add_routes(edit router: http.Router<Text>) {
  router.write("POST /studies/:study/invitations", invite)
  router.write("DELETE /studies/:study/invitations", withdraw_invitations)
  router.write("POST /studies/:study/crew", join)
  router.read("GET /studies/:study/crew", list)
  router.write("DELETE /studies/:study/crew/:member", remove)
}

data InvitationView is Json { expires_at: Moment }

fn invite(caller: SignedIn<Text>, request: Request, study: Str) -> Response {
  database.write(request, caller, (state, tx) => {
    access.writer_for(state, tx, study).require_operator()
    for key in state.invitations.keys_in(:under(study)) {
      if state.invitations.get(key) is some(expiry) and expiry <= tx.now {
        state.invitations.remove(key)
      }
    }

    if state.crew.count_under(study) + state.invitations.count_under(study) >= max_crew {
      fail error.conflict("the crew is full, counting its invitations", code: "crew_full")
    }

    (invitation, expires_at) = (auth.new_token(), tx.now + invitation_lifetime)
    state.invitations.insert((study, invitation.hash), expires_at)
    Created(InvitationView { expires_at }).respond().with_token("invitation", invitation)
  })
}

fn withdraw_invitations(caller: SignedIn<Text>, request: Request, study: Str) -> Response {
  database.write(request, caller, (state, tx) => {
    access.writer_for(state, tx, study).require_operator()
    _ = state.invitations.remove_range(:under(study))
    http.empty(204)
  })
}

// Puts the member that the change is for on a study's crew.
pub fn add_caller(edit state: State, tx: Tx, study_id: Str) {
  member = tx.members.get(tx.user_id) else panic("a caller is a member")
  state.crew.insert((study_id, tx.user_id), Private(study_id, CrewMember { name: member.name }))
}

data Acceptance is Json { invitation: Text }

fn join(caller: SignedIn<Text>, request: Request, study: Str, acceptance: Acceptance) -> Response {
  database.write(request, caller, (state, tx) => {
    // All that's proved about who sees what rests on this: nobody gets in without the code of a
    // live invitation to this study, and nobody else can use that code afterward.
    claim if succeeds {
      (old state).invitations.row((study, sha256.sha256(acceptance.invitation))) is some(expiry)
        and tx.now < expiry
        and state.invitations.row((study, sha256.sha256(acceptance.invitation))) is none
    }

    key = (study, sha256.sha256(acceptance.invitation))
    if not (state.invitations.get(key) is some(expiry) and tx.now < expiry) {
      fail error.not_found()
    }

    if state.crew.has((study, tx.user_id)) {
      fail error.conflict("you're already on the crew", code: "already_on_crew")
    }

    state.invitations.remove(key)
    add_caller(edit state, tx, study)
    http.empty(204)
  })
}

pub data MemberView is Json { id: Text, name: Text }
pub data CrewView is Json { crew: List<MemberView> }

fn list(caller: SignedIn<Text>, request: Request, study: Str) -> CrewView {
  database.read(request, state => crew_view(state, access.viewer_for(state, caller, study)))
}

pub fn crew_view(state: State, viewer: Viewer) -> CrewView {
  var crew = List<MemberView>()
  for row in state.crew.all().under(viewer.study_id()) {
    crew.push(MemberView { id: row.key().1, name: viewer.crew_member(row.value()).name })
  }

  CrewView { crew }
}

fn remove(caller: SignedIn<Text>, request: Request, study: Str, member: Str) -> Response {
  database.write(request, caller, (state, tx) => {
    // They're off the crew, and no invitation is left for them to come back with.
    claim if succeeds {
      state.crew.row((study, member)) is none
        and every hash: [u8; 32] { state.invitations.row((study, hash)) is none }
    }

    viewer = access.writer_for(state, tx, study)
    viewer.require_operator()
    if not state.crew.has(viewer.key(member)) { fail error.not_found() }
    if member == tx.user_id {
      fail error.conflict("the operator can't leave the crew", code: "operator_stays")
    }

    state.crew.remove(viewer.key(member))

    // They may hold a spare invitation, which would let them back in.
    _ = state.invitations.remove_range(:under(study))
    tx.withhold_stored_responses(member)
    http.empty(204)
  })
}
