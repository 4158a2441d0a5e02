// Inviting other teams to answer a draft together with its own.
import calls { Seen }
import server/backend { User }
import ../share/joint { max_guests }
import ./access { Invitation, Offer }
import ./state { State }

// ## The host

export mutation send(user: User, edit db: State, id: Text, code: Text) {
  var survey = access.draft_to_run(db, user, id)
  team_id = access.team_id_for_code(db, code) else fail wrong_code("No team has that code.")
  if team_id == survey.team_id { fail wrong_code("That's your own team's code.") }
  if survey.invitations.has(team_id) { fail wrong_code("That team has already been invited.") }
  if survey.invitations.size >= max_guests {
    fail calls.invalid("You can invite up to {max_guests} other teams. Drop one to make room.")
  }

  survey.take_back_acceptances()
  survey.invitations[team_id] = :invited
  db.surveys.put(id, survey)
}

fn wrong_code(reason: Str) -> calls.CallError { calls.invalid(reason, field: "code") }

export mutation drop(user: User, edit db: State, id: Text, team_id: Text) {
  var survey = access.draft_to_run(db, user, id)
  survey.invitations.swap_remove(team_id)
  db.surveys.put(id, survey)
}

// ## An invited team

export query list(user: User, db: State, team_id: Text) -> List<Invitation> {
  claim if succeeds {
    every shown in result {
      shown.team.id == team_id and access.is_own_invitation(db, user.id, shown)
    }
  }

  access.invitations(db, access.member(db, user, team_id))
}

export query one(user: User, db: State, team_id: Text, id: Text) -> Invitation {
  claim succeeds
    == (db.standing(team_id, user.id) == :coach
      and db.surveys.row(id)?.invitations.get(team_id) is some(:invited | :accepted))
  claim if succeeds {
    result.survey_id == id
      and result.team.id == team_id
      and access.is_own_invitation(db, user.id, result)
  }

  access.invitation(db, access.coach(db, user, team_id), id)
}

// With `seen`, a coach can't accept other questions, or other teams, than they were shown.
export mutation accept(user: User, edit db: State, team_id: Text, id: Text, seen: Seen<Offer>) {
  claim if succeeds {
    old db.surveys.row(id) is some(saved) and access.is_offer_of(old db, saved, team_id, seen.value)
  }

  coach = access.coach(db, user, team_id)
  seen.check_unchanged(access.invitation(db, coach, id).offer)
  var survey = access.draft_to_reply_to(db, coach, id)
  survey.invitations[team_id] = :accepted
  db.surveys.put(id, survey)
}

export mutation decline(user: User, edit db: State, team_id: Text, id: Text) {
  var survey = access.draft_to_reply_to(db, access.coach(db, user, team_id), id)
  survey.invitations[team_id] = :declined
  db.surveys.put(id, survey)
}
