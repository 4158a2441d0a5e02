// Where a coach chooses what each face says, and sees what that costs and buys.
import editing { Draft }
import ../../share/die { Die, Face, usual_die }
import ../../share/estimate { HeadCount, smallest_group, typical_margin }
import ./die_views { DieFace, instruction }

type Preset = sharpest | safer_yes | safest

table Preset.label(self) -> Str {
  :sharpest  => "Sharpest result"
  :safer_yes => "More cover for a yes"
  :safest    => "More cover for both"
}

table Preset.die(self) -> Die {
  :sharpest  => usual_die
  :safer_yes => Die { faces: [:yes, :yes, :truth, :truth, :truth, :no] }
  :safest    => Die { faces: [:yes, :yes, :truth, :truth, :no, :no] }
}

pub view DieDesigner(edit die: Draft<Die>, athlete_count: HeadCount) {
  <div class="row" role="group" aria-label="Ready-made dice">
    for preset in Preset.all key preset {
      <button
        type="button"
        class="small"
        aria-pressed={@die.value() == preset.die()}
        on.click={@die.set(preset.die())}
      >
        {preset.label()}
      </button>
    }
  </div>
  <div class="sides" form-part={edit @die.faces}>
    for index, side in @die.faces key index {
      <label class="face-{side.value()?.name else "truth"}">
        <DieFace number={index + 1} face={side.value() else :truth}/>
        <select aria-label="On a {index + 1}" value={edit @die.faces[index]}>
          for face in Face.all key face { <option value={face.name}>{instruction(face)}</option> }
        </select>
      </label>
    }
  </div>
  if @die.value() is some(chosen) {
    <TradeOff die={chosen} athlete_count={athlete_count}/>
  } else {
    <p class="alert warning">
      "Each instruction needs a face. If either answer is never forced, giving it is a confession."
    </p>
  }
}

view TradeOff(die: Die, athlete_count: HeadCount) {
  live odds = die.odds()
  live size = max(athlete_count, smallest_group)

  <dl class="stats trade-off">
    <div>
      <dt>"Cover for a yes"</dt>
      <dd>"{@odds.yes} in 6"</dd>
      <dd>"say yes whatever the truth"</dd>
    </div>
    <div>
      <dt>"Cover for a no"</dt>
      <dd>"{@odds.no} in 6"</dd>
      <dd>"say no whatever the truth"</dd>
    </div>
    <div>
      <dt>"Likely uncertainty"</dt>
      <dd>"±{typical_margin(@odds, @size)} points"</dd>
      <dd>"if {@size} athletes answer"</dd>
    </div>
  </dl>
}
