// Closing a survey, now or at a time that its coach chooses.
import calls { Edit }
import server/backend { Tx, User }
import ./access
import ./counting
import ./state { State }

export mutation close(user: User, edit db: State, edit tx: Tx, id: Text) {
  match access.survey_to_run(db, user, id).stage {
    :draft => fail calls.invalid("This survey hasn't been opened.")
    :open(_) => counting.publish(edit db, id, tx.now)
    :closed(_) => {}  // Another coach got there first.
  }
}

export mutation set_deadline(
  user: User,
  edit db: State,
  edit tx: Tx,
  id: Text,
  change: Edit<Moment?>,
) -> Moment? {
  var survey = access.survey_to_run(db, user, id)
  if not survey.is_open_at(tx.now) { fail calls.invalid("This survey isn't open.") }
  deadline = change.over(survey.stage.deadline())
  check_deadline(deadline, tx.now)
  survey.stage = :open(deadline)
  db.surveys.put(id, survey)
  deadline
}

pub fn check_deadline(deadline: Moment?, now: Moment) {
  if deadline is some(end) and end <= now {
    fail calls.invalid("Choose a time that hasn't passed.", field: "deadline")
  }
}
