// Answering a survey.
import calls { Seen }
import server/backend { Tx, User }
import ../share/plan { Plan }
import ./access
import ./counting { total }
import ./state { Receipt, State }

// This is 1 for yes and 0 for no. `true` and `false` differ in length, so with a Bool, anyone who
// saw the size of the encrypted request could count its yeses.
pub type Answer = Int where 0 <= it <= 1

// Takes one answer for each question. It saves that this athlete has answered, and apart from that,
// the new totals. Nothing here could hold a roll.
export mutation send(
  user: User,
  edit db: State,
  edit tx: Tx,
  id: Text,
  seen: Seen<Plan>,
  answers: List<Answer>,
) {
  // It's accepted exactly when it should be, which includes that they were shown the saved plan.
  claim succeeds
    == (old db.surveys.row(id) is some(asked)
      and old db.standing_in(asked, user.id) == :athlete
      and old db.is_asked(id, user.id)
      and old db.receipts.row((id, user.id)) is none
      and asked.is_open_at(old tx.now)
      and seen.value == asked.plan
      and answers.size == asked.plan.questions.size)

  claim if succeeds {
    db.receipts.row((id, user.id)) is not none
      and every i, answer in answers { total(db, id, i) == total(old db, id, i) + answer }
  }

  // This follows from the claims above, and spares the proof of the rule about totals a long
  // search.
  claim if succeeds {
    db.surveys.row(id) is some(asked) and every i in 0..asked.plan.questions.size {
      0 <= total(db, id, i) - total(old db, id, i) <= 1
    }
  }

  var survey = access.survey_to_answer(db, user, id)
  if access.has_answered(db, user, id) {
    fail calls.invalid("You've already answered this survey.")
  }

  if not survey.is_open_at(tx.now) {
    fail calls.invalid("This survey has closed, so your answers weren't counted.")
  }

  // Answers that were rolled under other odds would skew the estimate.
  seen.check_unchanged(
    survey.plan,
    message: "Your coach has changed this survey. Please start again.",
  )
  if answers.size != survey.plan.questions.size {
    fail calls.invalid("Give one answer to each question.")
  }

  counting.add_to_tally(edit db, id, answers.map(answer => answer == 1))
  prove every i, answer in answers { total(db, id, i) == total(old db, id, i) + answer }
  db.receipts.insert((id, user.id), Receipt {})
  survey.answer_count += 1
  db.surveys.put(id, survey)
}
