// Closing a survey, which turns its tally into estimates.
import calls { Edit }
import server/backend { Tx, User }
import server/jobs
import server/private_rows
import ./access
import ./state { Outcome, State, database }
import ./tally { Tally }

export mutation close(user: User, edit db: State, edit tx: Tx, id: Text) {
  match access.survey_to_run(db, user, id).stage {
    :draft => fail calls.invalid("This survey hasn't been opened.")
    :open(_) => publish(edit db, id, tx.now)
    :closed(_) => {}  // Another coach got there first.
  }
}

export mutation set_deadline(
  user: User,
  edit db: State,
  edit tx: Tx,
  id: Text,
  change: Edit<Moment?>,
) -> Moment? {
  var survey = access.survey_to_run(db, user, id)
  if not survey.is_open_at(tx.now) { fail calls.invalid("This survey isn't open.") }
  deadline = change.over(survey.stage.deadline())
  check_deadline(deadline, tx.now)
  survey.stage = :open(deadline)
  db.surveys.put(id, survey)
  deadline
}

pub fn check_deadline(deadline: Moment?, now: Moment) {
  if deadline is some(end) and end <= now {
    fail calls.invalid("Choose a time that hasn't passed.", field: "deadline")
  }
}

// Runs until the server stops.
pub fn close_at_deadlines() {
  jobs.when_due(database, db => db.surveys.times(it => it.deadline), close_if_due)
}

fn close_if_due(edit db: State, edit tx: Tx, id: Str) {
  if db.surveys.get(id)?.stage is some(:open(some(deadline))) and deadline <= tx.now {
    publish(edit db, id, deadline)
  }
}

// The tally is then deleted, so the exact counts are gone even if there was no estimate.
pub fn publish(edit db: State, id: Str, closed_at: Moment) {
  var survey = db.surveys.get(id) else panic("the caller has found it")
  totals = match db.tallies.get(id) {
    some(saved) => copy (saved.read(private_rows.read_as(id)) else panic("a survey owns its tally"))
    none => Tally(survey.plan.questions.size)
  }

  survey.stage = :closed(Outcome {
    closed_at,
    athlete_count: max(db.athlete_count(survey.team_id), survey.answer_count),
    estimates: totals.estimates(survey.plan, survey.answer_count),
  })

  db.surveys.put(id, survey)
  db.tallies.remove(id)
}
