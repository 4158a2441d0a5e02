// The list of questions in a survey's form.
import editing { Draft }
import icons { Icon }
import extra/sortable { Sortable }
import widgets/menus
import ../../share/plan { Question, Questions, Wording, max_questions }

const suggestions: List<Wording> = [
  "In the past month, have you trained through an injury?",
  "In the past month, have you hidden pain from a coach or physio?",
  "This season, have you taken painkillers to get through a session?",
  "This season, have you kept quiet about a knock to the head?",
  "This season, have you come back from an injury before you felt ready?",
  "Do you worry that reporting an injury would cost you your place?",
]

pub view QuestionEditor(edit questions: Draft<Questions>) {
  live ids = @questions.map(id_of)
  live unused = suggestions.filter(text => not @questions.any(it => it.text.text() == text))
  live is_full = @questions.size >= max_questions

  fn add_blank() { @questions.add().id.set(Random.below(1 << 50)) }

  // A suggestion goes in the first empty field, if there is one.
  fn add_suggestion(text: Wording) {
    if not @questions.any(is_blank) { add_blank() }
    if edit @questions.first_where(is_blank) is some(question) { question.text.set(text) }
  }

  fn move(dropped: sortable.Move<Int>) {
    question = @questions.remove(dropped.from.index)
    @questions.insert(dropped.to.index, question)
  }

  <Sortable
    items={@ids}
    id={id => id}
    name={id => "question {(@ids.find(id) else 0) + 1}"}
    label="Questions"
    class="question-list"
    by_handle_only
    on.move={move(value)}
  >
    view row(id) {
      index = @ids.find(id) else return
      <div class="question">
        <div>
          <textarea
            rows="1"
            aria-label="Question {index + 1}"
            placeholder="A question that's answered yes or no"
            value={edit @questions[index].text}
          ></textarea>
        </div>
        <button
          type="button"
          class="ghost icon"
          aria-label="Remove question {index + 1}"
          disabled={@questions.size == 1}
          on.click={@questions.retain(question => id_of(question) != id)}
        >
          <Icon name={icons.trash_2}/>
        </button>
      </div>
    }
  </Sortable>
  <div class="row" form-part={edit @questions}>
    <button type="button" disabled={@is_full} on.click={add_blank()}>
      <Icon name={icons.plus}/>"Add a question"
    </button>
    <menus.Menu class="ghost" popup_class="suggestions" disabled={@is_full or @unused.is_empty()}>
      view label() { <Icon name={icons.lightbulb}/>"Suggestions" }
      for text in @unused {
        <menus.MenuItem on.click={add_suggestion(text)}>{text}</menus.MenuItem>
      }
    </menus.Menu>
  </div>
}

fn id_of(question: Draft<Question>) -> Int { question.id.value() else 0 }

fn is_blank(question: Draft<Question>) -> Bool { question.text.text().is_blank() }
