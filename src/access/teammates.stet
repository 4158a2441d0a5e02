// The replies that show someone their teams, and the people on them.
part of access

import fields

// As much of a team as someone may see before they're let in.
pub data Place { key team_id: Text, team_name: Name, standing: Standing? }

pub spec fn is_own_place(db: State, user_id: Str, place: Place) -> Bool {
  db.is_name_of_team(place.team_id, place.team_name)
    and db.standing(place.team_id, user_id) == place.standing
}

// The teams that the user is on or has asked to join, oldest first.
pub fn places(db: State, user: User) -> List<Place> {
  claim every place in result {
    is_own_place(db, user.id, place) and place.standing is not none
  }

  keys = db.memberships.all_with_key(it => it.person, user.id).keys()
  keys.map(((team_id, _)) => place_on(db, user, team_id))
}

pub fn place_for_code(db: State, user: User, typed: Str) -> Place {
  claim if succeeds {
    is_own_place(db, user.id, result)
      and db.teams.row(result.team_id)?.code == team_code.tidy(typed)
  }

  team_id = team_id_for_code(db, typed)
    else fail calls.not_found("No team has that code. Ask your coach for a new one.")

  place_on(db, user, team_id)
}

fn place_on(db: State, user: User, team_id: Str) -> Place {
  Place { team_id, team_name: db.team_name(team_id), standing: db.standing(team_id, user.id) }
}

pub data Teammate {
  key id: Text,
  name: Name,
  standing: Standing,
  email: Text?,
  request_id: Text?,
  is_me: Bool,
}

pub Teammate is fields.Fields

// Only coaches see email addresses, who is waiting, and their requests.
pub spec fn is_for_athletes(person: Teammate) -> Bool {
  person.standing is not :waiting and person.email is none and person.request_id is none
}

pub fn teammates(db: State, viewer: Viewer) -> List<Teammate> {
  claim every person in result {
    db.standing(viewer.team_id, person.id) == person.standing
      and (viewer.is_coach or is_for_athletes(person))
  }

  var found = List<Teammate>()
  for row in db.memberships.all().under(viewer.team_id) {
    (id, membership) = (row.key().1, row.value())
    if not may_see_person(viewer, membership) { continue }
    found.push(Teammate {
      id,
      name: db.name_of(id),
      standing: membership.standing,
      email: if may_see_addresses(viewer) { membership.email } else { none },
      request_id: if membership.standing is :waiting { membership.request_id } else { none },
      is_me: id == viewer.user_id,
    })
  }

  found
}

pub fn waiting_count(db: State, viewer: Viewer) -> Int {
  teammates(db, viewer).count(person => person.standing is :waiting)
}
