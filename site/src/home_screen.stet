// The first screen, which lists a person's teams.
import icons { Icon }
import widgets/dialog
import ../../src/access { Place }
import ../../src/teams
import ./layout { Field, Shell }

view HomeScreen() at "/" in Shell {
  live my_teams = await Server.teams.mine()
  var is_starting = false

  <title>"Your teams"</title>
  <header>
    <h1>"Your teams"</h1>
    <button on.click={@is_starting = true}><Icon name={icons.plus}/>"Start a team"</button>
  </header>
  if @my_teams.is_empty() { <p class="empty">"You aren't on a team yet."</p> }
  <ul class="cards">
    for team in @my_teams { <TeamCard team={team}/> }
  </ul>
  if @is_starting { <StartTeamDialog on.close={@is_starting = false}/> }
}

view TeamCard(team: Place) {
  <li class="card team-card">
    <h3>{team.team_name}</h3>
    <span class="badge">"Coach"</span>
  </li>
}

view StartTeamDialog(on.close) {
  <dialog.Dialog aria-label="Start a team" on.close={on.close()}>
    <form
      on.submit={
        _ = await Server.teams.start(form)
        await on.close()
      }
    >
      <h2>"Start a team"</h2>
      <p class="muted">"You'll be its coach, and get a link to send to your athletes."</p>
      <Field label="Team name" name="name" required autofocus autocomplete="off"/>
      <footer>
        <button type="button" on.click={on.close()}>"Cancel"</button>
        <button class="primary">"Create team"</button>
      </footer>
    </form>
  </dialog.Dialog>
}
