// What each face of a six-sided die tells an athlete to do.

pub type Face = yes | no | truth

// With no forced yes, every yes would be a confession, and likewise for no. With no face for the
// truth, there would be nothing to estimate.
pub data Die { faces: List<Face> }
  where faces.size == 6 and faces.has(:yes) and faces.has(:no) and faces.has(:truth),
    "Give at least one face to each of yes, no and the truth."

// How many of a die's faces force a yes, force a no, and call for the truth.
pub data Odds { yes: FaceCount, no: FaceCount, truth: FaceCount } where yes + no + truth == 6

pub type FaceCount = Int where 1 <= it <= 4

pub fn Die.odds(self) -> Odds {
  claim result.yes == @faces.count(face => face == :yes)
  claim result.no == @faces.count(face => face == :no)
  claim result.truth == @faces.count(face => face == :truth)

  Odds {
    yes: @faces.count(face => face == :yes),
    no: @faces.count(face => face == :no),
    truth: @faces.count(face => face == :truth),
  }
}

// Returns the numbers on the faces that say `wanted`, from 1 to 6.
pub fn Die.numbers(self, wanted: Face) -> List<Int> {
  var numbers = List<Int>()
  for index, face in @faces {
    if face == wanted { numbers.push(index + 1) }
  }

  numbers
}

pub const usual_die = Die { faces: [:yes, :truth, :truth, :truth, :truth, :no] }
