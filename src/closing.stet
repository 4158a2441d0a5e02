// Closing a survey, which turns its tally into estimates.
import calls
import server/backend { Tx, User }
import server/private_rows
import ./access
import ./state { Outcome, State }
import ./tally { Tally }

export mutation close(user: User, edit db: State, edit tx: Tx, id: Text) {
  match access.survey_to_run(db, user, id).stage {
    :draft => fail calls.invalid("This survey hasn't been opened.")
    :open => publish(edit db, id, tx.now)
    :closed(_) => {}  // Another coach got there first.
  }
}

// The tally is then deleted, so the exact counts are gone even if there was no estimate.
pub fn publish(edit db: State, id: Str, closed_at: Moment) {
  var survey = db.surveys.get(id) else panic("the caller has found it")
  totals = match db.tallies.get(id) {
    some(saved) => copy (saved.read(private_rows.read_as(id)) else panic("a survey owns its tally"))
    none => Tally(survey.plan.questions.size)
  }

  survey.stage = :closed(Outcome {
    closed_at,
    athlete_count: max(db.athlete_count(survey.team_id), survey.answer_count),
    estimates: totals.estimates(survey.plan, survey.answer_count),
  })

  db.surveys.put(id, survey)
  db.tallies.remove(id)
}
