// Starting and running a team.
import calls { Edit }
import server/backend { Tx, User }
import ../share/estimate { HeadCount }
import ../share/names { Name, TeamName, shown_name }
import ./access
import ./account
import ./state { Membership, State, Team }
import ./team_code

pub type Standing = state.Standing

// An athlete gets no code, and isn't told of anyone who is waiting.
pub data TeamDetails {
  key id: Text,
  name: Name,
  is_coach: Bool,
  code: Text?,
  athlete_count: HeadCount,
  waiting_count: Int,
}

pub spec fn is_rightly_shown(db: State, user_id: Str, team: TeamDetails) -> Bool {
  db.teams.row(team.id) is some(saved)
    and team.name == shown_name(saved.name)
    and match db.standing(team.id, user_id) {
      some(:coach) => team.is_coach and team.code == saved.code
      some(:athlete) => not team.is_coach and team.code is none and team.waiting_count == 0
      some(:waiting) | none => false
    }
}

export query details(user: User, db: State, id: Text) -> TeamDetails {
  claim if succeeds { result.id == id and is_rightly_shown(db, user.id, result) }

  viewer = access.member(db, user, id)
  TeamDetails {
    id,
    name: access.team_name(db, viewer),
    is_coach: viewer.is_coach,
    code: access.code(db, viewer),
    athlete_count: access.athlete_count(db, viewer),
    waiting_count: access.waiting_count(db, viewer),
  }
}

// Returns the new team's id.
export mutation start(user: User, edit db: State, edit tx: Tx, name: TeamName) -> Text {
  id = tx.new_id()
  db.teams.insert(id, Team { name, code: team_code.random() })
  founder = Membership { standing: :coach, email: account.caller_email(tx) }
  db.memberships.insert((id, user.id), founder)
  id
}

export mutation rename(user: User, edit db: State, id: Text, name: Edit<TeamName>) -> TeamName {
  coach = access.coach(db, user, id)
  chosen = name.over(access.team_name(db, coach))
  var team = access.team(db, coach)
  team.name = chosen
  db.teams.put(id, team)
  chosen
}

// For a code that has got out. Those who have already asked to join keep waiting.
export mutation replace_code(user: User, edit db: State, id: Text) {
  var team = access.team(db, access.coach(db, user, id))
  team.code = team_code.random()
  db.teams.put(id, team)
}

export mutation delete(user: User, edit db: State, id: Text) {
  coach = access.coach(db, user, id)
  db.remove_invitations_to(id)
  if access.has_surveys(db, coach) {
    fail calls.invalid("A team that has surveys can't be deleted.")
  }

  if access.has_others(db, coach) {
    fail calls.invalid("Remove everyone else from the team before you delete it.")
  }

  db.memberships.remove((id, user.id))
  db.teams.remove(id)
}
