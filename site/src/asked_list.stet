// Whom an open survey's athletes are hidden among, and how far that hides them.
import locale
import ../../src/access { Listed }

// It's given only the names and their teams, so it can't mark who has answered. The children are
// the way to start, for someone who may answer, and never show before the warning has.
pub view WhoIsAsked(
  names: List<Listed>,
  is_joint: Bool,
  may_answer: Bool = false,
  children: view(),
) {
  <div class="stack who-is-asked">
    <hgroup>
      <h2>"Who is asked"</h2>
      <p>{explanation(is_joint, names.is_empty())}</p>
    </hgroup>
    <p class="alert warning">
      "Someone who knew all the other answers could work out {advice(is_joint, may_answer)}"
    </p>
    <div>
      <ul class="names">
        for i, person in alphabetical(names) key i {
          <li>
            {person.name}
            if is_joint {
              " " <small class="muted">{locale.list(person.teams)}</small>
            }
          </li>
        }
      </ul>
      if may_answer {
        // The count shows that there may be more names below.
        <div class="row start">
          children()
          <span class="muted end">{names.size.with_noun("name", "names")}</span>
        </div>
      }
    </div>
  </div>
}

table explanation(is_joint: Bool, is_empty: Bool) -> Str {
  false | true  => "The team had no athletes when the survey opened, and nobody can be added."
  false | false => "These were the team's athletes when the survey opened. Nobody else can answer it."
  true  | true  => "The teams had no athletes to ask when the survey opened, and nobody can be added."
  true  | false => "These were the teams' athletes when the survey opened, leaving out any of their coaches. Nobody else can answer it."
}

table advice(is_joint: Bool, may_answer: Bool) -> Str {
  false | true  => "yours. So answer only if these are really your teammates."
  false | false => "an athlete's. So athletes should answer only if these are really their teammates."
  true  | true  => "yours. Any of these names could be made up, so count only on the people you know."
  true  | false => "an athlete's. Any of these names could be made up, so athletes should count only on the people they know."
}

fn alphabetical(take names: List<Listed>) -> List<Listed> {
  var sorted = names
  locale.sort_by(edit sorted, person => person.name)
  sorted
}
