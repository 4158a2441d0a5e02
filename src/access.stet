// Who may see and do what. Queries and mutations get their rows from these functions, and don't
// test the user themselves.
import server/backend { User }
import ./state { Standing, State, Team }

// A team, and the user's place on it.
pub data Place { team_id: Text, team: Team, standing: Standing }

// The teams that the user is on or has asked to join, oldest first.
pub fn places(db: State, user: User) -> List<Place> {
  db.memberships
    .all_with_key(it => it.person, user.id)
    .to_list()
    .filter_map(((key, membership)) => {
      Place { team_id: key.0, team: try db.teams.get(key.0), standing: membership.standing }
    })
}
