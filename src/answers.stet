// Answering a survey.
import calls { Seen }
import server/backend { Tx, User }
import server/private_rows { Private }
import ../share/plan { Plan }
import ./access
import ./state { Receipt, State }
import ./tally { Tally }

// Takes one answer for each question, which is true for yes. It saves that this athlete has
// answered, and apart from that, the new totals. Nothing here could hold a roll.
export mutation send(
  user: User,
  edit db: State,
  edit tx: Tx,
  id: Text,
  seen: Seen<Plan>,
  answers: List<Bool>,
) {
  var survey = access.survey_to_answer(db, user, id)
  if db.receipts.has((id, user.id)) { fail calls.invalid("You've already answered this survey.") }
  if not survey.is_open_at(tx.now) {
    fail calls.invalid("This survey has closed, so your answers weren't counted.")
  }

  // Answers that were rolled under other odds would skew the estimate.
  seen.check_unchanged(
    survey.plan,
    message: "Your coach has changed this survey. Please start again.",
  )
  if answers.size != survey.plan.questions.size {
    fail calls.invalid("Give one answer to each question.")
  }

  add_to_tally(edit db, id, answers)
  db.receipts.insert((id, user.id), Receipt {})
  survey.answer_count += 1
  db.surveys.put(id, survey)
}

// This returns nothing, so that no caller can use it to see a tally.
pub fn add_to_tally(edit db: State, id: Str, answers: [Bool]) {
  so_far = match db.tallies.get(id) {
    some(saved) => copy (saved.read(private_rows.read_as(id)) else panic("a survey owns its tally"))
    none => Tally(answers.size)
  }

  db.tallies.put(id, Private(id, so_far.with_answers(answers)))
}
