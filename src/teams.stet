// Starting and running a team.
import server/backend { Tx, User }
import ./access
import ./state { Membership, State, Team }

pub type TeamName = state.TeamName
pub type Standing = state.Standing

pub data ListedTeam { key id: Text, name: Text, standing: Standing }

export query mine(user: User, db: State) -> List<ListedTeam> {
  access.places(db, user)
    .map(place => ListedTeam { id: place.team_id, name: place.team.name, standing: place.standing })
}

// Returns the new team's id.
export mutation start(user: User, edit db: State, edit tx: Tx, name: TeamName) -> Text {
  id = tx.new_id()
  db.teams.insert(id, Team { name })
  db.memberships.insert((id, user.id), Membership { standing: :coach })
  id
}
