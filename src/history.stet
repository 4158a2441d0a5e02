// What earlier surveys of the same teams found when they asked the same questions.
import server/backend { User }
import ../share/estimate { Estimate }
import ../share/plan { Question }
import ./access
import ./state { State, Survey }

pub data PastResult { key survey_id: Text, closed_at: Moment, found: Estimate }

const most_shown = 4

// Gives a list for each of a closed survey's questions, with the latest result first.
export query earlier(user: User, db: State, id: Text) -> List<List<PastResult>> {
  claim if succeeds {
    db.surveys.row(id) is some(saved)
      and access.is_visible_to(db, user.id, saved)
      and every i, results in result {
        every past in results { is_published(db, saved, saved.plan.questions[i], past) }
      }
  }

  survey = access.survey(db, user, id)
  :closed(outcome) = survey.stage else return []
  others = access.surveys(db, access.member_of_any(db, user, survey))
    .filter(((_, other)) => has_same_teams(survey, other))
  survey.plan.questions.map(question => latest_results(question, others, outcome.closed_at))
}

// It doesn't matter which was host.
fn has_same_teams(survey: Survey, other: Survey) -> Bool {
  claim result == every team_id: Text { other.has_team(team_id) == survey.has_team(team_id) }

  survey.teams().all(id => other.has_team(id)) and other.teams().all(id => survey.has_team(id))
}

// Exactly this survey's teams published that result, for a question with the same words.
spec fn is_published(db: State, survey: Survey, question: Question, past: PastResult) -> Bool {
  db.surveys.row(past.survey_id) is some(saved)
    and (every team_id: Text { saved.has_team(team_id) == survey.has_team(team_id) })
    and is_result_of(saved, question, past)
}

spec fn is_result_of(survey: Survey, question: Question, past: PastResult) -> Bool {
  survey.stage is :closed(outcome) and any i, asked in survey.plan.questions {
    asked.wording_key() == question.wording_key() and outcome.estimates.get(i) == past.found
  }
}

fn latest_results(
  question: Question,
  others: [(Text, Survey)],
  before: Moment,
) -> List<PastResult> {
  claim every past in result {
    any (id, other) in others { id == past.survey_id and is_result_of(other, question, past) }
  }

  var results = others.filter_map(((other_id, other)) => result_for(question, other_id, other))
  results.retain(past => past.closed_at < before)
  results.sort_by(past => past.closed_at)
  results.reverse()
  results.truncate(most_shown)
  results
}

fn result_for(question: Question, survey_id: Str, survey: Survey) -> PastResult? {
  claim if result is some(past) {
    past.survey_id == survey_id and is_result_of(survey, question, past)
  }

  :closed(outcome) = survey.stage else return none
  wanted = question.wording_key()
  index = try survey.plan.questions.find_where(asked => asked.wording_key() == wanted)
  PastResult { survey_id, closed_at: outcome.closed_at, found: try outcome.estimates.get(index) }
}
