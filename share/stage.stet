// How far a survey has got. It's saved with the survey, and the page is sent it as it is.
import ./estimate { Estimate, HeadCount }

pub type Stage = draft | open(deadline: Moment?) | closed(Outcome)

pub fn Stage.deadline(self) -> Moment? {
  if self is :open(deadline) { deadline } else { none }
}

// A survey has a result once it has closed with enough answers for estimates.
pub fn Stage.result(self) -> read Outcome? {
  :closed(outcome) = self else return none
  if outcome.estimates.is_empty() { return none }
  outcome
}

// What a survey has published. `estimates` has one for each question, unless too few answered.
// So does `said_yes`, unless the survey closed before it was kept. A number that would give
// answers away is none.
pub data Outcome { closed_at: Moment, estimates: List<Estimate>, said_yes: List<HeadCount?> = [] }

test "only a survey that closed with estimates has a result" {
  too_few = Outcome { closed_at: Moment.epoch(), estimates: [] }
  enough = Outcome { ..too_few, estimates: [Estimate { low: 0, rate: 38, high: 75 }] }
  stage: Stage = each(:draft, :open(none), :closed(too_few))
  expect stage.result() is none and Stage.closed(enough).result() == enough
}
