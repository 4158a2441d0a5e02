// One survey. What it shows depends on the survey's stage, and on who is looking.
import ../../src/surveys
import ./coach_views { PlanPreview }
import ./layout { BackLink, Shell }

view SurveyScreen(id: Text) at "/surveys/{id}" in Shell {
  live survey = await Server.surveys.one(id)

  <title>{@survey.plan.title}</title>
  <BackLink href="/teams/{@survey.team_id}">{@survey.team_name}</BackLink>
  <header>
    <h1>{@survey.plan.title}</h1>
  </header>
  <PlanPreview plan={@survey.plan}/>
}
