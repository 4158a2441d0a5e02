// Apart from the rules, this is the only code that opens a tally. None of it returns a value, but
// `publish` puts a result in the State that it's given, so main.stet limits who calls it.
import server/backend { Tx }
import server/jobs
import server/private_rows { Private }
import ../share/stage { Outcome }
import ./state { State, database }
import ./tally { Tally }

// How many have said yes to a question so far. Only claims can call this. The rules have their own
// version, on purpose.
pub spec fn total(db: State, id: Str, question: Int) -> Int {
  saved = db.tallies.row(id) else return 0
  saved.read(private_rows.read_as(id))?.yes_counts.get(question) else 0
}

pub fn add_to_tally(edit db: State, id: Str, answers: [Bool]) {
  so_far = match db.tallies.get(id) {
    some(saved) => copy (saved.read(private_rows.read_as(id)) else panic("a survey owns its tally"))
    none => Tally(answers.size)
  }

  db.tallies.put(id, Private(id, so_far.with_answers(answers)))
}

// The tally is then deleted, so a count that isn't published is gone.
pub fn publish(edit db: State, id: Str, closed_at: Moment) {
  var survey = db.surveys.get(id) else panic("the caller has found it")
  totals = match db.tallies.get(id) {
    some(saved) => copy (saved.read(private_rows.read_as(id)) else panic("a survey owns its tally"))
    none => Tally(survey.plan.questions.size)
  }

  survey.stage = :closed(Outcome {
    closed_at,
    estimates: totals.estimates(survey.plan, survey.answer_count),
    said_yes: totals.publishable_counts(survey.answer_count),
  })

  db.surveys.put(id, survey)
  db.tallies.remove(id)
}

// Runs until the server stops.
pub fn close_at_deadlines() {
  jobs.when_due(database, db => db.surveys.times(it => it.deadline), close_if_due)
}

fn close_if_due(edit db: State, edit tx: Tx, id: Str) {
  if db.surveys.get(id)?.stage is some(:open(some(deadline))) and deadline <= tx.now {
    publish(edit db, id, deadline)
  }
}
