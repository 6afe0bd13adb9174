// What a household's choice on its drawn row comes to.
import ./lottery { Place }
import ./plans { Plan, Plans, Price }
import ./sheets { Sheet }

// The last two are offers.
pub type Outcome = unanswered | declined | up_front(Price) | weekly(Price)

// `is_contradicted` says that the choice on this row still disagreed with another at closing.
pub data Draw { place: Place, outcome: Outcome, is_contradicted: Bool = false }

pub fn Draw.is_offer(self) -> Bool { @outcome is :up_front(_) | :weekly(_) }

// Whether a household that had an offer paid the price up front, or made its first weekly payment.
pub data FollowUp { followed_through: Bool, recorded_by: Text, recorded_at: Moment }

// What came of a household's draw. `followed_through` is none until an offer is followed up.
pub data DrawResult { outcome: Outcome, followed_through: Bool? = none }

// `sheet` is the household's, for the plan that was drawn. Only its choice on the drawn row decides
// the outcome, so there's nothing to gain by shading the others.
pub fn draw_at(plans: Plans, place: Place, sheet: Sheet?) -> Draw {
  require place.plan < plans.size and place.row < plans[place.plan].rows().size

  claim result.place == place
  claim result.is_true_to(plans[place.plan], sheet)

  visit = sheet?.latest else return Draw { place, outcome: :unanswered }
  row = plans[place.plan].rows()[place.row]
  outcome: Outcome = match visit.choices[place.row] {
    :up_front => :up_front(row.up_front else panic("saved choices fit their rows"))
    :weekly => :weekly(row.weekly else panic("saved choices fit their rows"))
    :decline => :declined
  }

  Draw { place, outcome, is_contradicted: visit.flagged.has(place.row) }
}

// The promise to the household: it's offered what it chose and nothing else, at the row's price.
pub fn Draw.is_true_to(self, plan: Plan, sheet: Sheet?) -> Bool {
  visit = sheet?.latest else return @outcome is :unanswered and not @is_contradicted
  row = plan.rows().get(@place.row) else return false
  choice = visit.choices.get(@place.row) else return false
  @is_contradicted == visit.flagged.has(@place.row) and match @outcome {
    :unanswered => false
    :declined => choice is :decline
    :up_front(price) => choice is :up_front and row.up_front == price
    :weekly(price) => choice is :weekly and row.weekly == price
  }
}

pub proof fn other_answers_change_nothing(plans: Plans, place: Place, one: Sheet, other: Sheet) {
  require place.plan < plans.size and place.row < plans[place.plan].rows().size
  require one.latest.is_true_to(plans[place.plan]), other.latest.is_true_to(plans[place.plan])
  require one.latest.choices.get(place.row) == other.latest.choices.get(place.row)

  claim draw_at(plans, place, one).outcome == draw_at(plans, place, other).outcome
}
