// One survey. What it shows depends on the survey's stage, and on who is looking.
import locale
import ../../src/history
import ../../src/surveys
import ./answer_flow { AnswerFlow }
import ./coach_views { CoachButtons, DraftView, OpenView }
import ./layout { BackLink, Shell }
import ./results { NoResult, Results }
import ./survey_status { StageBadge, Timing }

view SurveyScreen(id: Text) at "/surveys/{id}" in Shell {
  live survey = await Server.surveys.one(id)
  live names = await Server.surveys.asked_names(id)
  live earlier = await Server.history.earlier(id)

  <title>{@survey.plan.title}</title>
  <BackLink href="/teams/{@survey.team_id}">{@survey.team_name}</BackLink>
  <header>
    <hgroup>
      <h1>{@survey.plan.title}</h1>
      if @survey.is_joint {
        <p class="taking-part">
          "A joint survey of {locale.list(@survey.teams)}, hosted by {@survey.teams[0]}."
        </p>
      }
      <p class="row"><StageBadge survey={@survey}/><Timing stage={@survey.stage}/></p>
    </hgroup>
    if @survey.is_coach { <CoachButtons survey={@survey}/> }
  </header>
  match @survey.stage {
    :draft => <DraftView survey={@survey}/>
    :open(deadline) if @survey.is_coach => <OpenView
      survey={@survey}
      names={@names}
      deadline={deadline}
    />
    :open(_) => <AnswerFlow key={id} survey={@survey} names={@names}/>
    :closed(_) => if @survey.stage.result() is some(outcome) {
      <Results survey={@survey} outcome={outcome} earlier={@earlier}/>
    } else {
      <NoResult survey={@survey}/>
    }
  }
}
