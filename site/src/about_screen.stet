// Explains the method to anyone, signed in or not. Athletes only answer honestly if they trust it.
import icons { Icon }
import ../../share/die { usual_die }
import ../../share/estimate { smallest_group }
import ../../share/joint { max_guests }
import ./demo { Demo }
import ./die_views { DieLegend }
import ./layout { Shell }

view AboutScreen() at "/how-it-works" in Shell {
  <title>"How it works"</title>
  <header>
    <hgroup>
      <h1>"A yes is never a confession"</h1>
      <p>
        "Before each question you roll a real die in private. The coach who writes the survey chooses what it says, such as:"
      </p>
    </hgroup>
  </header>
  <DieLegend die={usual_die}/>
  <ul class="points">
    <Point icon={icons.dices} title="The die is your alibi">
      "Only you know what you rolled. Even someone who watched you press Yes couldn't tell whether it's true."
    </Point>
    <Point icon={icons.sigma} title="The luck evens out">
      "Across a group, about one in six is forced to say yes, and one in six no. Take those away, and what's left gives the group's rate."
    </Point>
    <Point icon={icons.lock} title="Only the group's result is shown">
      "That's a rate and a number of yeses, which is left out unless at least three said yes and three said no. It comes after the survey closes, and only with {smallest_group} answers or more. The odds are locked from the first answer."
    </Point>
    <Point icon={icons.users} title="Check who you're hidden among">
      "A survey asks those who were on its team or teams when it opened, and shows you their names first. Someone who knew all the other answers could work out yours, as a coach with made-up accounts would. So on your own team's survey, answer only if those are really your teammates."
    </Point>
    <Point icon={icons.handshake} title="Teams can answer together">
      "More answers give a narrower range, so one team can host a joint survey and invite up to {max_guests} others. You're only asked what one of your own coaches has opened or accepted. It takes {smallest_group} answers in all, and gives one rate for everyone together. If few from other teams answer, the result is in effect one team's own, and every team sees it."
    </Point>
    <Point icon={icons.eye} title="A joint survey shares your name">
      "While it's open, every team that takes part sees your name and your team on its list. You won't know everyone there, and another team's coach could have made names up. So count only on the people you know."
    </Point>
  </ul>
  <Demo/>
}

view Point(icon: icons.Drawing, title: Str, children: view()) {
  <li class="card">
    <h2><Icon name={icon}/>{title}</h2>
    <p class="muted">children()</p>
  </li>
}
