// What a team's earlier surveys found when they asked the same questions.
import server/backend { User }
import ../share/estimate { Estimate }
import ../share/plan { Question }
import ./access
import ./state { State, Survey }

pub data PastResult { key survey_id: Text, closed_at: Moment, found: Estimate }

const most_shown = 4

// Gives a list for each of a closed survey's questions, with the latest result first.
export query earlier(user: User, db: State, id: Text) -> List<List<PastResult>> {
  survey = access.survey(db, user, id)
  :closed(outcome) = survey.stage else return []
  others = access.surveys(db, access.member(db, user, survey.team_id))
  survey.plan.questions.map(question => {
    var results = others.filter_map(((other_id, other)) => result_for(question, other_id, other))
    results.retain(past => past.closed_at < outcome.closed_at)
    results.sort_by(past => past.closed_at)
    results.reverse()
    results.truncate(most_shown)
    results
  })
}

fn result_for(question: Question, survey_id: Str, survey: Survey) -> PastResult? {
  :closed(outcome) = survey.stage else return none
  wanted = question.wording_key()
  index = try survey.plan.questions.find_where(asked => asked.wording_key() == wanted)
  PastResult { survey_id, closed_at: outcome.closed_at, found: try outcome.estimates.get(index) }
}
