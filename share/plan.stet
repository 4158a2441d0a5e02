// What a coach writes: a survey's questions and its die. A form shows the message that follows each
// `where`.
import unicode
import ./die { Die }

pub const max_questions = 12

pub type Title = Text
  where not it.is_blank() and it.char_count() <= 80, "Enter a title of up to 80 characters."

pub type Note = Text where it.char_count() <= 600, "Keep the note to 600 characters."

pub type Wording = Text
  where not it.is_blank() and it.char_count() <= 200, "Enter a question of up to 200 characters."

// The id lets two coaches' edits be matched up, and means nothing outside its survey.
pub data Question { key id: Int, text: Wording }

// Asking the same thing twice would give an athlete two rolls to be caught out by.
pub type Questions = List<Question>
  where 1 <= it.size <= max_questions and are_different(it), "Ask 1 to 12 different questions."

pub data Plan { title: Title, note: Note = "", questions: Questions, die: Die }

// Questions that differ only in case, or in spaces at either end, are the same question.
pub fn Question.wording_key(self) -> Text { unicode.name_key(@text) }

pub fn are_different(questions: [Question]) -> Bool {
  Set.of(questions.map(question => question.id)).size == questions.size
    and Set.of(questions.map(question => question.wording_key())).size == questions.size
}

expect are_different([Question { id: 1, text: "Hurt?" }, Question { id: 2, text: "Tired?" }])
expect not are_different([Question { id: 1, text: "Hurt?" }, Question { id: 1, text: "Tired?" }])
expect not are_different([Question { id: 1, text: "Hurt?" }, Question { id: 2, text: " hurt? " }])
