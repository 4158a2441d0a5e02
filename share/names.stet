// The names of people and teams. A form shows the message that follows each `where`.
import unicode

// Every name that the page is sent has this type. An athlete who couldn't see a name on a survey's
// list wouldn't know that the account was there.
pub type Name = Text where it.chars.any(is_legible), "A name needs a letter or digit that shows."

// What someone may enter.
pub type UserName = Name where it.char_count() <= 100, "Enter a name of up to 100 characters."
pub type TeamName = Name where it.char_count() <= 60, "Enter a name of up to 60 characters."

const no_name: Name = "(no name)"

// Earlier releases saved names that have nothing to read.
pub fn shown_name(saved: Str) -> Name {
  // The queries and their claims both call this, so only this claim would notice a mistake in it.
  claim if saved.chars.any(is_legible) { result == saved }

  Name.of(saved) else no_name
}

// Unicode counts these two hieroglyphs as letters, as it does the Hangul fillers, but they're gaps.
const blank_hieroglyphs = "\u{13441}\u{13442}"

fn is_legible(c: Char) -> Bool {
  is_numeral = unicode.category(c) is :decimal_number | :letter_number | :other_number
  (unicode.is_letter(c) or is_numeral)
    and not unicode.is_default_ignorable(c)
    and not blank_hieroglyphs.chars.has(c)
}
