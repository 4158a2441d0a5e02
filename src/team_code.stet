// A team's code is short enough to read out in a locker room, as in "K7MQ-2XRD".

// This leaves out the characters that are mistaken for each other, such as O and 0.
const alphabet = "ABCDEFGHJKMNPQRSTUVWXYZ23456789"

pub fn random() -> Text {
  var characters = ""
  for _ in 0..8 { characters.push(alphabet[Random.below(alphabet.size)]) }
  tidy(characters)
}

// Writes a code as it's saved, whatever case, spaces or dashes it was typed with.
pub fn tidy(typed: Str) -> Text {
  characters = typed.upper_ascii().replace("-", "").replace(" ", "")
  start = characters.first_bytes(4)
  "{start}-{characters[start.size..]}"
}

expect tidy(each("K7MQ-2XRD", "k7mq2xrd", " k7 mq-2x rd ")) == "K7MQ-2XRD"
expect tidy("") == "-" and tidy("ééé") == "éé-é"
