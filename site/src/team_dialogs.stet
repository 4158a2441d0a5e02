// The two ways on to a team.
import router
import widgets/dialog
import ../../src/roster
import ../../src/teams
import ./layout { Field }

pub view JoinTeamDialog(on.close) {
  // Asking first means that a wrong code is explained here, where it can be corrected.
  fn look_up(code: Text) {
    _ = await Server.roster.invitation(code)
    router.push("/join/{code}")
  }

  <dialog.Dialog aria-label="Join a team" on.close={on.close()}>
    <form on.submit={await look_up(form)}>
      <h2>"Join a team"</h2>
      <p class="muted">"Your coach has the team's code."</p>
      <Field
        label="Team code"
        name="code"
        placeholder="K7MQ-2XRD"
        required
        autofocus
        autocomplete="off"
      />
      <footer>
        <button type="button" on.click={on.close()}>"Cancel"</button>
        <button class="primary">"Find team"</button>
      </footer>
    </form>
  </dialog.Dialog>
}

pub view StartTeamDialog(on.close) {
  <dialog.Dialog aria-label="Start a team" on.close={on.close()}>
    <form
      on.submit={
        id = await Server.teams.start(form)
        router.push("/teams/{id}/people")
      }
    >
      <h2>"Start a team"</h2>
      <p class="muted">"You'll be its coach, and get a link to send to your athletes."</p>
      <Field label="Team name" name="name" required autofocus autocomplete="off"/>
      <footer>
        <button type="button" on.click={on.close()}>"Cancel"</button>
        <button class="primary">"Create team"</button>
      </footer>
    </form>
  </dialog.Dialog>
}
