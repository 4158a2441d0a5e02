// A survey as it's shown in a list.
import icons { Icon }
import ../../src/surveys { ShownSurvey }

pub view SurveyRow(survey: ShownSurvey) {
  <li class="card survey-row">
    <div>
      <h3><a href="/surveys/{survey.id}">{survey.plan.title}</a></h3>
      <p class="muted">{survey.plan.questions.size.with_noun("question", "questions")}</p>
    </div>
    <StageBadge survey={survey}/>
    <Icon name={icons.chevron_right}/>
  </li>
}

pub view StageBadge(survey: ShownSurvey) {
  match survey.stage {
    :draft => <span class="badge">"Draft"</span>
    :open => <span class="badge success">"Open"</span>
  }
}
