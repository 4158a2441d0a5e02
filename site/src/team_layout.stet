// The heading and the tabs that a team's screens share.
import editing { Draft }
import icons { Icon }
import router
import widgets/dialog
import widgets/menus
import widgets/tabs
import ../../share/names { TeamName }
import ../../src/roster
import ../../src/teams { TeamDetails }
import ./layout { Field, Shell }

type Tab = surveys | people

pub view TeamLayout(team_id: Text, children: view()) at "/teams/{team_id}" in Shell {
  live team = await Server.teams.details(team_id)
  live selected = if router.segments().last() == "people" { Tab.people } else { Tab.surveys }

  fn show(tab: Tab) {
    match tab {
      :surveys => router.push("/teams/{team_id}")
      :people => router.push("/teams/{team_id}/people")
    }
  }

  <title>{@team.name}</title>
  <header>
    <hgroup>
      <h1>{@team.name}</h1>
      <p>{@team.athlete_count.with_noun("athlete", "athletes")}</p>
    </hgroup>
    <TeamMenu team={@team}/>
  </header>
  <tabs.Tabs
    id="team"
    aria-label="Team"
    items={Tab.all}
    selected={@selected}
    on.select={show(value)}
  >
    view label(tab) {
      if tab is :surveys { "Surveys" } else { "People" }
      if tab is :people and @team.waiting_count > 0 {
        <span class="badge warning">"{@team.waiting_count} waiting"</span>
      }
    }
  </tabs.Tabs>
  <tabs.Panel id="team" class="stack">children()</tabs.Panel>
}

view TeamMenu(team: TeamDetails) {
  var is_renaming = false

  action leave() {
    skip if running

    detail = "To come back, you'll need the team's code, and a coach to let you in."
    if await dialog.confirm(
      "Leave {team.name}?",
      detail: detail,
      accept: "Leave",
      is_destructive: true,
    ) {
      await Server.roster.leave(team.id)
      router.push("/")
    }
  }

  action delete() {
    skip if running

    if await dialog.confirm("Delete {team.name}?", accept: "Delete", is_destructive: true) {
      await Server.teams.delete(team.id)
      router.push("/")
    }
  }

  <menus.Menu aria-label="Team options" class="ghost icon">
    view label() { <Icon name={icons.ellipsis}/> }
    if team.is_coach {
      <menus.MenuItem on.click={@is_renaming = true}>"Rename team"</menus.MenuItem>
      <menus.MenuItem on.click={delete()}>"Delete team"</menus.MenuItem>
    }
    <menus.MenuItem on.click={leave()}>"Leave team"</menus.MenuItem>
  </menus.Menu>
  if @is_renaming {
    <RenameDialog team={team} on.close={@is_renaming = false}/>
  }
}

view RenameDialog(team: TeamDetails, on.close) {
  var draft = Draft<TeamName>.of(team.name)

  <dialog.Dialog aria-label="Rename the team" on.close={on.close()}>
    <form
      edits={edit @draft}
      key={team.id}
      on.submit={
        await Server.teams.rename(team.id, form)
        await on.close()
      }
    >
      <h2>"Rename the team"</h2>
      <Field label="Team name" value={edit @draft} required autofocus/>
      <footer>
        <button type="button" on.click={on.close()}>"Cancel"</button>
        <button class="primary">"Save"</button>
      </footer>
    </form>
  </dialog.Dialog>
}
