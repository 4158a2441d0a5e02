// The first screen, which lists a person's open surveys and their teams.
import icons { Icon }
import router
import widgets/dialog
import ../../src/access { Place }
import ../../src/roster
import ../../src/surveys
import ../../src/teams { Standing }
import ./layout { Field, Shell, StandingBadge }
import ./survey_row { SurveyRow }

view HomeScreen() at "/" in Shell {
  live my_teams = await Server.teams.mine()
  live open_surveys = await Server.surveys.open_now()
  var is_joining = false
  var is_starting = false

  <title>"Your teams"</title>
  if not @open_surveys.is_empty() {
    <header><h1>"Open now"</h1></header>
    <ul class="survey-rows">
      for survey in @open_surveys { <SurveyRow survey={survey} names_team/> }
    </ul>
  }
  <header>
    <h1>"Your teams"</h1>
    <button on.click={@is_joining = true}><Icon name={icons.users}/>"Join a team"</button>
    <button on.click={@is_starting = true}><Icon name={icons.plus}/>"Start a team"</button>
  </header>
  if @my_teams.is_empty() {
    <p class="empty">
      "You aren't on a team yet. Athletes join with a code, and coaches start their own."
    </p>
  }
  <ul class="cards">
    for place in @my_teams {
      <TeamCard place={place} standing={place.standing else :waiting}/>
    }
  </ul>
  if @is_joining { <JoinTeamDialog on.close={@is_joining = false}/> }
  if @is_starting { <StartTeamDialog on.close={@is_starting = false}/> }
}

view TeamCard(place: Place, standing: Standing) {
  <li class="card team-card">
    if standing is :waiting {
      <h3>{place.team_name}</h3>
    } else {
      <h3><a href="/teams/{place.team_id}">{place.team_name}</a></h3>
    }
    <div class="row">
      <StandingBadge standing={standing}/>
      if standing is :waiting {
        <button
          class="link end"
          aria-label="Withdraw from {place.team_name}"
          on.click={await Server.roster.leave(place.team_id)}
        >
          "Withdraw"
        </button>
      }
    </div>
  </li>
}

view JoinTeamDialog(on.close) {
  // Asking first means that a wrong code is explained here, where it can be corrected.
  fn look_up(code: Text) {
    _ = await Server.roster.invitation(code)
    router.push("/join/{code}")
  }

  <dialog.Dialog aria-label="Join a team" on.close={on.close()}>
    <form on.submit={await look_up(form)}>
      <h2>"Join a team"</h2>
      <p class="muted">"Your coach has the team's code."</p>
      <Field
        label="Team code"
        name="code"
        placeholder="K7MQ-2XRD"
        required
        autofocus
        autocomplete="off"
      />
      <footer>
        <button type="button" on.click={on.close()}>"Cancel"</button>
        <button class="primary">"Find team"</button>
      </footer>
    </form>
  </dialog.Dialog>
}

view StartTeamDialog(on.close) {
  <dialog.Dialog aria-label="Start a team" on.close={on.close()}>
    <form
      on.submit={
        id = await Server.teams.start(form)
        router.push("/teams/{id}/people")
      }
    >
      <h2>"Start a team"</h2>
      <p class="muted">"You'll be its coach, and get a link to send to your athletes."</p>
      <Field label="Team name" name="name" required autofocus autocomplete="off"/>
      <footer>
        <button type="button" on.click={on.close()}>"Cancel"</button>
        <button class="primary">"Create team"</button>
      </footer>
    </form>
  </dialog.Dialog>
}
