// What one household has said about one plan, over all of its visits.
import ./answers { Choice }
import ./plans { Plan }

pub const max_visits = 20

// `choices` has one for each of the plan's rows, and `flagged` has the positions of those that
// contradict another.
pub data Visit {
  choices: List<Choice>,
  flagged: List<Size>,
  recorded_by: Text,
  recorded_at: Moment,
}

// Only the latest visit counts, for the draw and for the report.
pub data Sheet { earlier: List<Visit> = [], latest: Visit }

pub fn Sheet.is_flagged(self) -> Bool { not @latest.flagged.is_empty() }

pub fn Sheet.visit_count(self) -> Int { @earlier.size + 1 }

// Whether the visit answers every row of the plan, and flags just what it should.
pub fn Visit.is_true_to(self, plan: Plan) -> Bool {
  rows = plan.rows()
  answers.fit(rows, @choices) and @flagged == answers.flagged_rows(rows, @choices)
}

// Returns none if the choices don't fit the plan's rows.
pub fn visit_of(plan: Plan, choices: [Choice], worker_id: Str, now: Moment) -> Visit? {
  claim (result is not none) == answers.fit(plan.rows(), choices)
  claim if result is some(visit) { visit.choices == choices and visit.is_true_to(plan) }

  rows = plan.rows()
  if not answers.fit(rows, choices) { return none }
  Visit {
    choices,
    flagged: answers.flagged_rows(rows, choices),
    recorded_by: worker_id,
    recorded_at: now,
  }
}

pub type Refusal = sealed | too_many_visits | wrong_number

// A revisit asks the whole plan again, since a household that misunderstood it may have done so on
// rows that happen to agree.
pub fn Sheet.revisited(self, take visit: Visit) -> Sheet {
  claim succeeds == (not @latest.flagged.is_empty() and @earlier.size + 1 < max_visits)
  claim if succeeds {
    result.earlier == @earlier + [@latest] and result.latest == old visit
  }

  if not @is_flagged() { fail Refusal.sealed }
  if @visit_count() >= max_visits { fail Refusal.too_many_visits }
  Sheet { earlier: @earlier + [@latest], latest: visit }
}
