// What the crew is shown of a household's answers on one plan: how far it has got, and which rows
// are flagged.
import json { Json }
import ./access { Progress, Viewer }
import ./answers { Answer, Choice }
import ./plans { Plan, Price }
import ./sheets { Sheet }
import ./state { peek, State }

pub type Status = unanswered | flagged | sealed

// `contradicts` has the numbers of the rows that this answer disagrees with.
pub data FlaggedRow {
  row: Int,
  up_front: Price?,
  weekly: Price?,
  choice: Choice,
  contradicts: List<Int>,
}

pub data ProgressView is Json {
  plan: Text,
  status: Status,
  visits: Int = 0,
  flagged: List<FlaggedRow> = [],
}

pub fn progress_view(state: State, viewer: Viewer, household: Str, plan: Plan) -> ProgressView {
  claim result.shows(plan, peek(state.sheets.row((viewer.study_id(), household, plan.code))))

  stored = state.sheets.get((viewer.study_id(), household, plan.code))
    else return ProgressView { plan: plan.code, status: :unanswered }
  answered_view(plan, viewer.progress(stored))
}

fn answered_view(plan: Plan, progress: Progress) -> ProgressView {
  rows = plan.rows()
  flagged = progress.flagged.map(((at, choice)) => (at + 1, Answer { row: rows[at], choice }))
  ProgressView {
    plan: plan.code,
    status: if flagged.is_empty() { :sealed } else { :flagged },
    visits: progress.visits,
    flagged: flagged.map(((number, answer)) => FlaggedRow {
      row: number,
      up_front: answer.row.up_front,
      weekly: answer.row.weekly,
      choice: answer.choice,
      contradicts: flagged
        .filter(other => answers.contradict(answer, other.1))
        .map(other => other.0),
    }),
  }
}

// Whether the reply has each flagged row of the latest visit, as it was asked and answered, and no
// other row.
pub spec fn ProgressView.shows(self, plan: Plan, saved: Sheet?) -> Bool {
  if @plan != plan.code { return false }
  sheet = saved else return @status is :unanswered and @visits == 0 and @flagged.size == 0
  @status == (if sheet.latest.flagged.size > 0 { Status.flagged } else { Status.sealed })
    and @visits == sheet.earlier.size + 1
    and @flagged.size == sheet.latest.flagged.size
    and every i, at in sheet.latest.flagged {
      @flagged[i].row == at + 1
        and sheet.latest.choices.get(at) == @flagged[i].choice
        and plan.rows().get(at) is some(row)
        and @flagged[i].up_front == row.up_front
        and @flagged[i].weekly == row.weekly
    }
}
