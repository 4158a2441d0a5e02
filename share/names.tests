test "a name needs a letter or a digit, in any script" {
  for name in ["a", "ß", "ж", "あ", "한", "अ", "٣", "〇", "፩", "\u{200e}a", "-7-"] {
    expect Name.of(name) == name
  }

  for name in ["", " ", "🦦", "-", "\u{ffa0}", "\u{13441}", "\u{13442}", "\u{e000}", "\u{378}"] {
    expect Name.of(name) is none
  }
}

// This goes by Unicode's own names for what can't be seen.
test "no space, mark, control or ignorable character makes a name, however many there are" {
  var unseen = ""
  for property in ["White_Space", "M", "C", "Default_Ignorable_Code_Point"] {
    for range in (unicode.property_ranges(property) else never).chunks(2) {
      for code in range[0]..=range[1] {
        if Char.of(code) is some(c) { unseen.push_char(c) }
      }
    }
  }

  expect Name.of(unseen) is none and Name.of("{unseen}a") is not none
}
