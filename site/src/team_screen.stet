// A team's surveys.
import icons { Icon }
import ../../share/estimate { smallest_group }
import ../../src/invitations
import ../../src/surveys
import ../../src/teams { TeamDetails }
import ./invitation_rows { InvitationRows }
import ./spreadsheet { DownloadButton }
import ./survey_row { SurveyRow }
import ./team_layout { TeamLayout }

view TeamScreen(team_id: Text) at "/teams/{team_id}" in TeamLayout {
  live team = await Server.teams.details(team_id)
  live listed = await Server.surveys.list(team_id)
  live invited = await Server.invitations.list(team_id)
  live may_download = @listed.any(survey => survey.stage.result() is not none)

  if @team.is_coach or @may_download {
    <div class="row">
      if @team.is_coach {
        <a class="button primary" href="/new-survey/{team_id}">
          <Icon name={icons.plus}/>"New survey"
        </a>
      }
      if @may_download { <DownloadButton team_id={team_id}/> }
    </div>
  }
  if @team.is_coach { <SmallTeamWarning team={@team}/> }
  <InvitationRows listed={@invited}/>
  if @listed.is_empty() and @invited.is_empty() {
    <p class="card empty">
      if @team.is_coach {
        "There are no surveys yet. What would you ask, if nobody had to own up?"
      } else {
        "There are no surveys yet. When your coach opens one, it will be here."
      }
    </p>
  }
  <ul class="survey-rows">
    for survey in @listed { <SurveyRow survey={survey}/> }
  </ul>
}

view SmallTeamWarning(team: TeamDetails) {
  if team.athlete_count < smallest_group {
    missing = smallest_group - team.athlete_count
    <p class="alert warning">
      <span>
        "A survey needs {smallest_group} answers to get an estimate. "
        <a href="/teams/{team.id}/people">
          "Invite {missing.with_noun("more athlete", "more athletes")}."
        </a>
        " Or ask together with other teams."
      </span>
    </p>
  }
}
