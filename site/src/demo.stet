// A made-up team that shows the method at work. It has nothing to do with any real survey.
import icons { Icon }
import random
import ../../share/die { Face, usual_die }
import ../../share/estimate { Percent, estimate, smallest_group }
import ./die_views { DieFace }
import ./range_bar { RangeBar, Scale }

type TeamSize = Int where 4 <= it <= 60

data Athlete { is_injured: Bool, roll: Int }

fn Athlete.face(self) -> Face { usual_die.faces[@roll - 1] }

fn Athlete.says_yes(self) -> Bool {
  match @face() {
    :yes => true
    :no => false
    :truth => @is_injured
  }
}

// The rolls come from a seed, so that the server and the browser draw the same first screen.
fn roll_dice(seed: u64, count: Size) -> List<Int> {
  var dice = random.new(seed)
  List.filled_by(count, _ => dice.below(6) + 1)
}

pub view Demo() {
  var size: TeamSize = 30
  var wanted_rate: Percent = 40
  var seed: u64 = 1
  live rolls = roll_dice(@seed, @size)
  live injured_count = (@size * @wanted_rate + 50) / 100
  live team =
    List.filled_by(@size, i => Athlete { is_injured: i < @injured_count, roll: @rolls[i] })

  <div class="card stack">
    <hgroup>
      <h2>"Try it on a made-up team"</h2>
      <p>"Here you can see every roll and every truth. In a real survey, nobody can."</p>
    </hgroup>
    <div class="controls">
      <label>
        <span>"Athletes: " <strong>"{@size}"</strong></span>
        <input type="range" aria-label="Athletes" min="4" max="60" value={edit @size}/>
      </label>
      <label>
        <span>"Training while injured: " <strong>"{@injured_count}"</strong></span>
        <input
          type="range"
          aria-label="Percent injured"
          min="0"
          max="100"
          step="5"
          value={edit @wanted_rate}
        />
      </label>
      <button class="primary" on.click={@seed += 1}>
        <Icon name={icons.dices}/>"Roll again"
      </button>
    </div>
    <ul class="team" aria-label="The made-up team">
      for i, athlete in @team key i { <AthleteTile athlete={athlete}/> }
    </ul>
    <Verdict team={@team}/>
  </div>
}

view AthleteTile(athlete: Athlete) {
  <li class="face-{athlete.face().name}" class.injured={athlete.is_injured}>
    <DieFace number={athlete.roll} face={athlete.face()}/>
    <strong>
      if athlete.says_yes() { "Yes" } else { "No" }
    </strong>
    <small>
      if athlete.is_injured { "injured" } else { "fit" }
    </small>
  </li>
}

view Verdict(team: List<Athlete>) {
  live yes_count = team.count(athlete => athlete.says_yes())
  live true_rate = (200 * team.count(athlete => athlete.is_injured) + team.size) / (2 * team.size)
  live estimated = estimate(usual_die.odds(), team.size, @yes_count)

  <dl class="stats">
    <div><dt>"The truth"</dt><dd>"{@true_rate}%"</dd><dd>"which nobody knows"</dd></div>
    <div>
      <dt>"Said yes"</dt><dd>"{@yes_count} of {team.size}"</dd><dd>"forced or not"</dd>
    </div>
    <div>
      <dt>"The estimate"</dt>
      if @estimated is some(found) {
        <dd>"{found.rate}%"</dd>
        <dd>"likely {found.low}% to {found.high}%"</dd>
      } else {
        <dd>"None"</dd>
        <dd>"as it takes {smallest_group} answers"</dd>
      }
    </div>
  </dl>
  if @estimated is some(found) {
    <div class="chart"><RangeBar found={found}/><Scale/></div>
  }
}
