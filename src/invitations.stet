// Inviting other teams to answer a draft together with its own.
import calls
import server/backend { User }
import ../share/joint { max_guests }
import ./access
import ./state { State }

export mutation send(user: User, edit db: State, id: Text, code: Text) {
  var survey = access.draft_to_run(db, user, id)
  team_id = access.team_id_for_code(db, code) else fail wrong_code("No team has that code.")
  if team_id == survey.team_id { fail wrong_code("That's your own team's code.") }
  if survey.invitations.has(team_id) { fail wrong_code("That team has already been invited.") }
  if survey.invitations.size >= max_guests {
    fail calls.invalid("You can invite up to {max_guests} other teams. Drop one to make room.")
  }

  survey.invitations[team_id] = :invited
  db.surveys.put(id, survey)
}

fn wrong_code(reason: Str) -> calls.CallError { calls.invalid(reason, field: "code") }

export mutation drop(user: User, edit db: State, id: Text, team_id: Text) {
  var survey = access.draft_to_run(db, user, id)
  survey.invitations.swap_remove(team_id)
  db.surveys.put(id, survey)
}
