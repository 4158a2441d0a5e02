// Who is on a team. Its coaches also get the team's code, and the people who are waiting.
import avatar { Avatar }
import calls
import icons { Icon }
import extra/data_table
import widgets/dialog
import widgets/menus
import ../../src/access { Teammate }
import ../../src/roster
import ../../src/teams
import ./copy_link { CopyLink }
import ./layout { StandingBadge }
import ./team_layout { TeamLayout }
import ./waiting_list { WaitingList }

view RosterScreen(team_id: Text) at "/teams/{team_id}/people" in TeamLayout {
  live team = await Server.teams.details(team_id)
  live everyone = await Server.roster.list(team_id)
  live waiting = @everyone.filter(person => person.standing is :waiting)
  live let_in = @everyone.filter(person => person.standing is not :waiting)

  if @team.code is some(code) { <TeamCodeCard team_id={team_id} code={code}/> }
  <WaitingList team_id={team_id} people={@waiting}/>
  <RosterTable team_id={team_id} people={@let_in} is_coach={@team.is_coach}/>
}

view TeamCodeCard(team_id: Text, code: Text) {
  fn replace_code() {
    detail = "The old code and its link will stop working. Nobody is removed."
    if await dialog.confirm("Replace the team's code?", detail: detail, accept: "Replace") {
      await Server.teams.replace_code(team_id)
    }
  }

  <div class="card code-card">
    <div>
      <h2>"Invite your athletes"</h2>
      <p class="muted">
        "Send them the link, or read out the code. You then let each one in. Another team's coach can also use the code to invite you to a joint survey."
      </p>
    </div>
    <code class="team-code">{code}</code>
    <div class="row">
      <CopyLink path="/join/{code}"/>
      <button class="ghost" on.click={await replace_code()}>"New code"</button>
    </div>
  </div>
}

view RosterTable(team_id: Text, people: List<Teammate>, is_coach: Bool) {
  live name = data_table.column("name", "Name")
  live role = data_table.column("standing", "Role")
  live columns: List<data_table.Column> = if is_coach {
    [@name, @role, data_table.column("email", "Email"), data_table.actions_column("Options")]
  } else {
    [@name, @role]
  }

  live table = data_table.table(people, person => person.id, @columns, default_sort: "name")

  <div class="card">
    <data_table.Table table={@table} label="People" class="roster">
      view cell(person, field) {
        match field {
          "name" => <span class="person">
            <Avatar name={person.name}/><span>{person.name}</span>
          </span>
          "standing" => <StandingBadge standing={person.standing}/>
          "email" => "{person.email else ""}"
          else => if not person.is_me { <PersonMenu team_id={team_id} person={person}/> }
        }
      }
    </data_table.Table>
    if @table.page_count > 1 { <data_table.Footer table={@table}/> }
  </div>
}

view PersonMenu(team_id: Text, person: Teammate) {
  live decision = calls.deciding_on(person.standing)

  action make_coach() {
    skip if running

    detail = "They'll run the team and its surveys with you, and won't be able to answer any."
    if await dialog.confirm("Make {person.name} a coach?", detail: detail, accept: "Make coach") {
      await Server.roster.make_coach(team_id, person.id)
    }
  }

  action remove() {
    skip if running

    detail = "Any answers that they've given still count."
    if await dialog.confirm(
      "Remove {person.name}?",
      detail: detail,
      accept: "Remove",
      is_destructive: true,
    ) {
      await Server.roster.remove(team_id, person.id, @decision.seen)
    }
  }

  <menus.Menu aria-label="Options for {person.name}" class="ghost icon small">
    view label() { <Icon name={icons.ellipsis}/> }
    if person.standing is :athlete {
      <menus.MenuItem on.click={make_coach()}>"Make a coach"</menus.MenuItem>
    }
    <menus.MenuItem on.click={remove()}>"Remove from team"</menus.MenuItem>
  </menus.Menu>
}
