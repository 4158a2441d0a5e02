// The first screen, which has a person's open surveys, their latest results and their teams.
import icons { Icon }
import ../../src/access { Place }
import ../../src/home
import ../../src/roster
import ../../src/surveys { ShownSurvey }
import ../../src/teams { TeamDetails }
import ./invitation_rows { InvitationRows }
import ./layout { Notice, Shell, StandingBadge }
import ./survey_row { SurveyRow }
import ./team_dialogs { JoinTeamDialog, StartTeamDialog }

view HomeScreen() at "/" in Shell {
  live overview = await Server.home.overview()

  <title>"Dice Survey"</title>
  <h1 class="sr-only">"Home"</h1>
  if @overview.teams.is_empty() and @overview.requests.is_empty() {
    <Notice icon={icons.users} title="You aren't on a team yet">
      <p>"If you're an athlete, join with the code from your coach. If you coach, start a team."</p>
      <TeamButtons/>
    </Notice>
    return
  }

  if not @overview.invitations.is_empty() {
    <div class="group"><h2>"Invitations"</h2><InvitationRows listed={@overview.invitations}/></div>
  }
  <SurveyGroup title="Open now" listed={@overview.open}/>
  <SurveyGroup title="Latest results" listed={@overview.latest_results}/>
  <div class="group">
    <header><h2>"Your teams"</h2><TeamButtons/></header>
    <ul class="cards">
      for team in @overview.teams { <TeamCard team={team}/> }
      for place in @overview.requests { <RequestCard place={place}/> }
    </ul>
  </div>
}

view SurveyGroup(title: Str, listed: List<ShownSurvey>) {
  if listed.is_empty() { return }

  <div class="group">
    <h2>{title}</h2>
    <ul class="survey-rows">
      for survey in listed { <SurveyRow survey={survey} names_team/> }
    </ul>
  </div>
}

view TeamButtons() {
  var is_joining = false
  var is_starting = false

  <div class="row">
    <button on.click={@is_joining = true}><Icon name={icons.users}/>"Join a team"</button>
    <button on.click={@is_starting = true}><Icon name={icons.plus}/>"Start a team"</button>
  </div>
  if @is_joining { <JoinTeamDialog on.close={@is_joining = false}/> }
  if @is_starting { <StartTeamDialog on.close={@is_starting = false}/> }
}

view TeamCard(team: TeamDetails) {
  <li class="card team-card">
    <h3><a href="/teams/{team.id}">{team.name}</a></h3>
    <p class="muted">{team.athlete_count.with_noun("athlete", "athletes")}</p>
    <div class="row">
      <StandingBadge standing={if team.is_coach { :coach } else { :athlete }}/>
      if team.waiting_count > 0 {
        <span class="badge warning">"{team.waiting_count} waiting"</span>
      }
    </div>
  </li>
}

view RequestCard(place: Place) {
  <li class="card team-card">
    <h3>{place.team_name}</h3>
    <div class="row">
      <StandingBadge standing={:waiting}/>
      <button
        class="link end"
        aria-label="Withdraw from {place.team_name}"
        on.click={await Server.roster.leave(place.team_id)}
      >
        "Withdraw"
      </button>
    </div>
  </li>
}
