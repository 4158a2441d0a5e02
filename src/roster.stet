// Joining a team, letting people in, and leaving.
import calls { Seen }
import server/backend { Tx, User }
import ./access { Place, Teammate }
import ./account
import ./state { Membership, Standing, State }

export query list(user: User, db: State, team_id: Text) -> List<Teammate> {
  spec standing = db.standing(team_id, user.id)
  claim succeeds == (standing is some(:athlete | :coach))
  claim if succeeds {
    every person in result {
      db.standing(team_id, person.id) == person.standing
        and (standing == :coach or access.is_for_athletes(person))
    }
  }

  access.teammates(db, access.member(db, user, team_id))
}

// What someone who follows a team's link is shown.
export query invitation(user: User, db: State, code: Text) -> Place {
  claim if succeeds { access.is_own_place(db, user.id, result) }

  access.place_for_code(db, user, code)
}

// Asking again changes nothing, so following the link twice can't send an athlete back to wait.
export mutation ask_to_join(user: User, edit db: State, edit tx: Tx, code: Text) {
  place = access.place_for_code(db, user, code)
  if place.standing is not none { return }
  newcomer = Membership {
    standing: :waiting,
    email: account.caller_email(tx),
    request_id: tx.new_id(),
  }

  db.memberships.insert((place.team_id, user.id), newcomer)
}

// The page lists whom the coach chose, so whoever asks meanwhile stays waiting. This skips anyone
// who has since withdrawn or been let in.
export mutation let_in(user: User, edit db: State, team_id: Text, person_ids: List<Text>) {
  coach = access.coach(db, user, team_id)
  spec before = db.memberships
  for person_id in person_ids {
    invariant every key: (Text, Text) {
      if before.row(key)?.standing == :coach { db.memberships.row(key) == before.row(key) }
    }

    var membership = access.membership(db, coach, person_id) else continue
    if membership.standing is not :waiting { continue }
    membership.standing = :athlete
    db.memberships.put((team_id, person_id), membership)
  }
}

export mutation make_coach(user: User, edit db: State, team_id: Text, person_id: Text) {
  coach = access.coach(db, user, team_id)
  var membership = access.membership(db, coach, person_id)
    else fail calls.invalid("They're no longer on the team.")

  membership.standing = :coach
  db.memberships.put((team_id, person_id), membership)
}

// With `seen`, turning someone down can't remove a person whom another coach has just let in.
export mutation remove(
  user: User,
  edit db: State,
  team_id: Text,
  person_id: Text,
  seen: Seen<Standing>,
) {
  coach = access.coach(db, user, team_id)
  seen.check_unchanged(access.membership(db, coach, person_id)?.standing else return)
  take_off_team(edit db, team_id, person_id)
}

// This also withdraws a request to join.
export mutation leave(user: User, edit db: State, team_id: Text) {
  if access.own_standing(db, user, team_id) is not none { take_off_team(edit db, team_id, user.id) }
}

fn take_off_team(edit db: State, team_id: Str, person_id: Str) {
  db.memberships.remove((team_id, person_id))
  if not db.has_coach(team_id) {
    fail calls.invalid("A team needs a coach. Make someone else one first.")
  }
}
