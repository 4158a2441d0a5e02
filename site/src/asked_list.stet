// Whom an open survey's athletes are hidden among, and how far that hides them.
import locale

// It's given only the names, so it can't mark who has answered.
pub view WhoIsAsked(names: List<Text>, may_answer: Bool = false) {
  <div class="stack who-is-asked">
    <hgroup>
      <h2>"Who is asked"</h2>
      <p>
        if names.is_empty() {
          "The team had no athletes when the survey opened, and nobody can be added."
        } else {
          "These were the team's athletes when the survey opened. Nobody else can answer it."
        }
      </p>
    </hgroup>
    <ul class="names">
      for i, name in alphabetical(names) key i { <li>{name}</li> }
    </ul>
    <p class="alert warning">
      "Someone who knew all the other answers could work out "
      if may_answer {
        "yours. So answer only if these are really your teammates."
      } else {
        "an athlete's. So athletes should answer only if these are really their teammates."
      }
    </p>
  </div>
}

fn alphabetical(take names: List<Text>) -> List<Text> {
  var sorted = names
  locale.sort_by(edit sorted, name => name)
  sorted
}
