// Drawings of a die, and of what its faces say to do.
import locale
import ../../share/die { Die, Face }

pub table instruction(face: Face) -> Str {
  :yes   => "Say yes"
  :no    => "Say no"
  :truth => "Tell the truth"
}

// One side of a die, in the color of what it says to do.
pub view DieFace(number: Int, face: Face) {
  <svg class="die-face face-{face.name}" viewBox="0 0 40 40" aria-hidden="true">
    <rect x="1" y="1" width="38" height="38" rx="8"/>
    for spot in pips(number) key spot {
      <circle cx="{11 + 9 * (spot % 3)}" cy="{11 + 9 * (spot / 3)}" r="3.4"/>
    }
  </svg>
}

// The places on a face are numbered from 0 to 8, row by row.
table pips(number: Int) -> List<Int> {
  1    => [4]
  2    => [2, 6]
  3    => [2, 4, 6]
  4    => [0, 2, 6, 8]
  5    => [0, 2, 4, 6, 8]
  else => [0, 2, 3, 5, 6, 8]
}

// What to do for each roll. Nothing in it can be pressed, since the roll is never asked for.
pub view DieLegend(die: Die) {
  <ul class="legend" aria-label="What each roll means">
    for face in [Face.yes, Face.truth, Face.no] key face {
      numbers = die.numbers(face)
      <li class="face-{face.name}">
        <div class="faces">
          for number in numbers key number { <DieFace number={number} face={face}/> }
        </div>
        <strong>{instruction(face)}</strong>
        <small>"if you roll {locale.list(numbers.map(number => "{number}"), :disjunction)}"</small>
      </li>
    }
  </ul>
}
