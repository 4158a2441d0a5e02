// The reply that shows who an open survey asks.
part of access

import ../../share/names { shown_name }

// Someone on a survey's list. `teams` is empty unless it's a joint survey.
pub data Listed { name: Name, teams: List<Name> = [] }

// They're sorted, so that their order doesn't tell whose account is the oldest.
pub fn asked_names(db: State, user: User, id: Str) -> List<Listed> {
  if not shows_its_list(survey(db, user, id)) { return [] }
  list = db.lists.get(id) else panic("a survey gets its list as it opens")
  list.names
    .map((user_id, name) => Listed { name: shown_name(name), teams: list.teams_of(user_id) })
    .sorted_by(person => (copy person.name, copy person.teams))
}
