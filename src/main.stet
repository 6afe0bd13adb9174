// A service that learns what villagers would pay for solar power plans. NOTES.md lists what must
// never happen. state.stet has the stored data and the rules for changing it, and access.stet says
// who may do what.

import cores
import settings
import system
import server/auth
import server/config
import server/http
import server/members
import server/private_rows
import server/saved_state
import ./access
import ./accounts
import ./closing
import ./crew
import ./households
import ./lottery
import ./offers
import ./privacy
import ./report
import ./state { database }
import ./studies
import ./tariffs
import ./visits

// A study's rows can only be read for someone who works on it. This trusts sign-in, and doesn't
// follow what has been read, or hide keys, counts and indexes.
claim never uses private_rows.read_as except [access.admit, state.State.rules]

// Just three functions look inside a sheet: `progress` shows its flagged rows, `with_visit` shows
// nothing, and `unsealed` is for the operator of a closed study. The rest read other tables.
claim never uses private_rows.Private.read except [
  access.Viewer.progress,
  access.Viewer.with_visit,
  access.Viewer.unsealed,
  access.admit,
  access.Viewer.crew_member,
  access.Viewer.household,
  access.Viewer.draw,
  access.Viewer.followed_through,
  state.State.rules,
]

// A copy of a lottery that's marked as closed gives up its seed, and unseals the answers. So only
// the route that closes a study may make one.
claim never uses lottery.Lottery.closed except [closing.close, state.State.rules]

// A study can't be made without a lottery, and no request gets one until it has shown the host's
// key.
claim before lottery.Lottery.new(_) inside studies.create {
  access.HostKey.require_match returned _
}

fn add_routes(edit router: http.Router<Text>) {
  accounts.add_routes(edit router)
  studies.add_routes(edit router)
  crew.add_routes(edit router)
  households.add_routes(edit router)
  visits.add_routes(edit router)
  closing.add_routes(edit router)
  offers.add_routes(edit router)
  report.add_routes(edit router)
  tariffs.add_routes(edit router)
  router.health("/healthz", () => true)
}

fn sign_in(request: http.SignInRequest) -> auth.SignIn<Text> {
  members.identify_caller(request, database.members())
}

// HOSTS lists the names that the server answers to, DATA is the folder for its data, and
// OPERATOR_KEY is the key that creates studies.
fn main() {
  system.private_file_modes()  // so that this machine's other users can't read what it saves
  host = settings.host("HOST") else "127.0.0.1"
  port = settings.port("PORT") else 8080
  host_key = access.HostKey.from_settings()

  http_config = http.Config { max_body: 65_536 }

  // Check the settings first, since opening the data may upgrade it, and that can't be undone.
  http_config.validate(host)
  with saved_state.Store = database.open(), settings.Given = settings.give(host_key) {
    cores.each(config.core_count(port), _ => {
      http.serve(
        host,
        port,
        http_config,
        sign_in,
        http.coded_errors,
        add_routes,
        store: database.upkeep(),
      )
    })
  }
}
