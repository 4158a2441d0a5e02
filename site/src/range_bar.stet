// Draws an estimate on a scale from 0% to 100%.
import ../../share/estimate { Estimate }

pub view RangeBar(found: Estimate) {
  <div
    class="range-bar"
    role="img"
    aria-label="{found.rate}%, between {found.low}% and {found.high}%"
  >
    <span class="band" style.left="{found.low}%" style.width="{found.high - found.low}%"></span>
    <span class="marker" style.left="{found.rate}%"></span>
  </div>
}

pub view Scale() {
  <div class="scale" aria-hidden="true">
    for quarter in 0..=4 key quarter { <span>"{25 * quarter}%"</span> }
  </div>
}
