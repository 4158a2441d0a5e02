// Where a team's link leads.
import icons { Icon }
import ../../src/roster
import ./layout { Notice, Shell }

view JoinScreen(code: Text) at "/join/{code}" in Shell {
  live place = await Server.roster.invitation(code)

  <title>"Join {@place.team_name}"</title>
  match @place.standing {
    none => <Notice icon={icons.users} title="Join {@place.team_name}">
      <p>
        "Its coaches will see your name and email address. If it takes part in a joint survey, "
        "the other teams will see your name. "
        <a href="/how-it-works">"See how far your answers are protected."</a>
      </p>
      <button class="primary" on.click={await Server.roster.ask_to_join(code)}>
        "Ask to join"
      </button>
    </Notice>
    some(:waiting) => <Notice
      icon={icons.hourglass}
      title="You've asked to join {@place.team_name}"
    >
      <p>"Once a coach lets you in, the team's surveys will be on your home screen."</p>
    </Notice>
    some(_) => <Notice icon={icons.check} title="You're on {@place.team_name}">
      <a class="button primary" href="/teams/{@place.team_id}">"Go to the team"</a>
    </Notice>
  }
}
