// The route that closes a study, and makes its draw.
import error
import server/http { Request, Response, SignedIn }
import server/private_rows { Private }
import server/verbs { Verbs }
import ./access { Viewer }
import ./draws { Draw }
import ./lottery { Lottery }
import ./state { database, Draws, is_as_chosen, is_true_draw, peek, Sheets, State, Study }
import ./studies

pub fn add_routes(edit router: http.Router<Text>) {
  router.write("POST /studies/:study/close", close)
}

data Closing is http.Query { leave_unfinished: Bool = false }

fn close(caller: SignedIn<Text>, request: Request, study: Str, closing: Closing) -> Response {
  database.write(request, caller, (state, tx) => {
    // This unlocks the study's own seed alone, and only in a change that goes on to be saved.
    claim before Lottery.closed(unlocked, _) {
      peek((old state).studies.row(study))?.lottery == unlocked
    }

    claim if Lottery.closed called {
      succeeds
        and result.status == 200
        and peek(state.studies.row(study))?.lottery.closed_at == tx.now
    }

    before = access.writer_for(state, tx, study)
    before.require_operator()
    before.study.require_open()
    if not closing.leave_unfinished { require_finished(state, before) }

    closed = Study { ..before.study, lottery: before.study.lottery.closed(tx.now) }
    state.studies.put(study, Private(tx.user_id, closed))

    viewer = access.writer_for(state, tx, study)
    draw_all(edit state.draws, viewer, state.households.keys_in(:under(study)), state.sheets)
    http.json_of(200, studies.study_view(viewer))
  })
}

fn draw_all(edit table: Draws, viewer: Viewer, households: [(Text, Text)], sheets: Sheets) {
  proved require viewer.role is :operator and viewer.study.lottery.is_closed()
  proved require every key in households { key.0 == viewer.study_id() }

  claim every key: (Text, Text) {
    is_kept_or_drawn(old table, table, viewer, households, sheets, key)
  }

  claim every key: (Text, Text) { is_kept_or_as_chosen(old table, table, viewer, sheets, key) }
  claim every key in households { table.row((viewer.study_id(), key.1)) is not none }

  for (_, household) in households {
    invariant every key: (Text, Text) {
      is_kept_or_as_chosen(old table, table, viewer, sheets, key)
    }

    invariant every key: (Text, Text) {
      is_kept_or_drawn(old table, table, viewer, households, sheets, key)
    }

    table.insert(
      viewer.key(household),
      Private(viewer.study_id(), draw_for(viewer, sheets, household)),
    )
  }
}

// Whether the row at `key` is as it was, or else is a new and true draw for the viewer's study.
spec fn is_kept_or_drawn(
  before: Draws,
  after: Draws,
  viewer: Viewer,
  households: [(Text, Text)],
  sheets: Sheets,
  key: (Text, Text),
) -> Bool {
  identical(after.row(key), before.row(key))
    or (before.row(key) is none
      and key.0 == viewer.study_id()
      and households.has(key)
      and peek(after.row(key)) is some(draw)
      and is_true_draw(viewer.study, sheets, key.0, key.1, draw))
}

// This says less, but a proof can use it without knowing that hashing the seed returns.
spec fn is_kept_or_as_chosen(
  before: Draws,
  after: Draws,
  viewer: Viewer,
  sheets: Sheets,
  key: (Text, Text),
) -> Bool {
  identical(after.row(key), before.row(key))
    or (key.0 == viewer.study_id()
      and after.row(key)?.owner == key.0
      and peek(after.row(key)) is some(draw)
      and is_as_chosen(viewer.study, sheets, key.0, key.1, draw))
}

fn draw_for(viewer: Viewer, sheets: Sheets, household: Str) -> Draw {
  proved require viewer.role is :operator and viewer.study.lottery.is_closed()

  claim is_true_draw(viewer.study, sheets, viewer.study_id(), household, result)
  claim is_as_chosen(viewer.study, sheets, viewer.study_id(), household, result)

  plans = viewer.study.plans
  seed = viewer.study.lottery.revealed_seed() else panic("closing reveals the seed")
  place = lottery.drawn_place(seed, household, plans)
  stored = sheets.get((viewer.study_id(), household, plans[place.plan].code))
  draws.draw_at(plans, place, stored.map(row => viewer.unsealed(row)))
}

// Closing can't be undone, so the operator has to say if they mean to leave field work undone.
fn require_finished(state: State, viewer: Viewer) {
  study = viewer.study_id()
  if state.sheets.count_by(it => it.flagged_in, study) > 0 {
    fail error.conflict("some answers still need a revisit", code: "revisits_left")
  }

  if state.sheets.count_under(study)
      < state.households.count_under(study) * viewer.study.plans.size {
    fail error.conflict("some households haven't answered every plan", code: "visits_left")
  }
}
