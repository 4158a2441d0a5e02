// A survey, as it's shown in a list.
import locale
import ../../src/surveys { ShownSurvey }
import ./link_row { LinkRow }
import ./survey_status { StageBadge, Timing, turnout }

pub view SurveyRow(survey: ShownSurvey, names_team: Bool = false) {
  <LinkRow href="/surveys/{survey.id}" title={survey.plan.title}>
    view facts() {
      if names_team or survey.is_joint { <span>{locale.list(survey.teams)}</span> }
      <span>{survey.plan.questions.size.with_noun("question", "questions")}</span>
      if survey.stage is not :draft { <span>"Answered by {turnout(survey)}"</span> }
      <Timing stage={survey.stage}/>
    }
    view badge() { <StageBadge survey={survey}/> }
  </LinkRow>
}
