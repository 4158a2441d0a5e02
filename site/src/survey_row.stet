// A survey as it's shown in a list.
import icons { Icon }
import ../../src/surveys { ShownSurvey }

pub view SurveyRow(survey: ShownSurvey, names_team: Bool = false) {
  <li class="card survey-row">
    <div>
      <h3><a href="/surveys/{survey.id}">{survey.plan.title}</a></h3>
      <p class="muted">
        if names_team { "{survey.team_name} · " }
        {survey.plan.questions.size.with_noun("question", "questions")}
        if survey.stage is not :draft { " · {survey.answer_count.with_noun("answer", "answers")}" }
      </p>
    </div>
    <StageBadge survey={survey}/>
    <Icon name={icons.chevron_right}/>
  </li>
}

pub view StageBadge(survey: ShownSurvey) {
  match survey.stage {
    :draft => <span class="badge">"Draft"</span>
    :open if survey.is_coach => <span class="badge success">"Open"</span>
    :open if survey.has_answered => <span class="badge success">"Answered"</span>
    :open => <span class="badge warning">"Needs your answer"</span>
    :closed(outcome) if outcome.estimates.is_empty() => <span class="badge">"No estimate"</span>
    :closed(_) => <span class="badge primary">"Results"</span>
  }
}
