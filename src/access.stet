// Who may see and do what. Queries and mutations get their rows from these functions, and don't
// test the user themselves. The limits in package.stet keep them from reading a table.
import calls
import fields
import server/backend { User }
import ../share/estimate { HeadCount }
import ../share/names { Name, shown_name }
import ../share/plan { Plan }
import ./state { AskedList, Membership, Response, Standing, State, Survey, Team }
import ./team_code

const not_yours = "That doesn't exist, or it belongs to a team that you aren't on."
const only_coaches = "Only the team's coaches can do that."
const only_hosts_coaches = "Only the host team's coaches can do that."

// ## Teams

// Someone who has been let on to a team. Only this module can make one, so a query can't skip the
// check.
pub check Viewer {
  pub readonly user_id: Text,
  pub readonly team_id: Text,
  pub readonly is_coach: Bool,
}

// A stranger can't tell a team that they aren't on from one that doesn't exist.
pub fn member(db: State, user: User, team_id: Str) -> Viewer {
  spec standing = db.standing(team_id, user.id)
  claim succeeds == (standing == :athlete or standing == :coach)
  claim if succeeds {
    result.user_id == user.id
      and result.team_id == team_id
      and result.is_coach == (standing == :coach)
  }

  match db.standing(team_id, user.id) {
    none => fail calls.not_found(not_yours)
    some(:waiting) => fail calls.forbidden("A coach hasn't let you in yet.")
    some(found) => Viewer { user_id: user.id, team_id, is_coach: found is :coach }
  }
}

pub fn coach(db: State, user: User, team_id: Str) -> Viewer {
  claim succeeds == (db.standing(team_id, user.id) == :coach)
  claim if succeeds {
    result.user_id == user.id and result.team_id == team_id and result.is_coach
  }

  viewer = member(db, user, team_id)
  if not viewer.is_coach { fail calls.forbidden(only_coaches) }
  viewer
}

pub fn team(db: State, viewer: Viewer) -> Team {
  db.teams.get(viewer.team_id) else fail calls.not_found(not_yours)
}

pub fn team_name(db: State, viewer: Viewer) -> Name { db.team_name(viewer.team_id) }

pub fn code(db: State, viewer: Viewer) -> Text? {
  if viewer.is_coach { team(db, viewer).code } else { none }
}

// As much of a team as someone may see before they're let in.
pub data Place { key team_id: Text, team_name: Name, standing: Standing? }

pub spec fn is_own_place(db: State, user_id: Str, place: Place) -> Bool {
  db.is_name_of_team(place.team_id, place.team_name)
    and db.standing(place.team_id, user_id) == place.standing
}

// The teams that the user is on or has asked to join, oldest first.
pub fn places(db: State, user: User) -> List<Place> {
  claim every place in result {
    is_own_place(db, user.id, place) and place.standing is not none
  }

  keys = db.memberships.all_with_key(it => it.person, user.id).keys()
  keys.map(((team_id, _)) => place_on(db, user, team_id))
}

pub fn place_for_code(db: State, user: User, typed: Str) -> Place {
  claim if succeeds {
    is_own_place(db, user.id, result)
      and db.teams.row(result.team_id)?.code == team_code.tidy(typed)
  }

  team_id = team_id_for_code(db, typed)
    else fail calls.not_found("No team has that code. Ask your coach for a new one.")

  place_on(db, user, team_id)
}

fn place_on(db: State, user: User, team_id: Str) -> Place {
  Place { team_id, team_name: db.team_name(team_id), standing: db.standing(team_id, user.id) }
}

// Whoever has a team's code may ask to join it, or invite it to a draft.
pub fn team_id_for_code(db: State, typed: Str) -> Text? {
  (try db.teams.find(it => it.code, team_code.tidy(typed))).0
}

// ## People

pub fn own_standing(db: State, user: User, team_id: Str) -> Standing? {
  db.standing(team_id, user.id)
}

pub fn athlete_count(db: State, viewer: Viewer) -> HeadCount { db.athlete_count(viewer.team_id) }

// Who one of the coach's drafts would ask, from its host and the teams that have accepted.
pub fn list_if_opened(db: State, user: User, id: Str) -> AskedList {
  db.new_list(survey_to_run(db, user, id).opened(none))
}

// This counts those who are waiting, so it's only for coaches.
pub fn has_others(db: State, viewer: Viewer) -> Bool {
  proved require viewer.is_coach

  db.memberships.count_under(viewer.team_id) > 1
}

pub fn membership(db: State, viewer: Viewer, person_id: Str) -> Membership? {
  proved require viewer.is_coach

  db.memberships.get((viewer.team_id, person_id))
}

pub data Teammate {
  key id: Text,
  name: Name,
  standing: Standing,
  email: Text?,
  request_id: Text?,
  is_me: Bool,
}

pub Teammate is fields.Fields

// Only coaches see email addresses, who is waiting, and their requests.
pub spec fn is_for_athletes(person: Teammate) -> Bool {
  person.standing is not :waiting and person.email is none and person.request_id is none
}

pub fn teammates(db: State, viewer: Viewer) -> List<Teammate> {
  claim every person in result {
    db.standing(viewer.team_id, person.id) == person.standing
      and (viewer.is_coach or is_for_athletes(person))
  }

  var found = List<Teammate>()
  for row in db.memberships.all().under(viewer.team_id) {
    (id, membership) = (row.key().1, row.value())
    if membership.standing is :waiting and not viewer.is_coach { continue }
    found.push(Teammate {
      id,
      name: db.name_of(id),
      standing: membership.standing,
      email: if viewer.is_coach { membership.email } else { none },
      request_id: if membership.standing is :waiting { membership.request_id } else { none },
      is_me: id == viewer.user_id,
    })
  }

  found
}

pub fn waiting_count(db: State, viewer: Viewer) -> Int {
  teammates(db, viewer).count(person => person.standing is :waiting)
}

// ## Surveys

// Only coaches see drafts.
fn may_see(standing: Standing?, survey: Survey) -> Bool {
  standing == :coach or (standing == :athlete and survey.stage is not :draft)
}

// The claims say it again, so that a slip in `may_see` would be noticed.
pub spec fn is_visible_to(db: State, user_id: Str, saved: Survey) -> Bool {
  if saved.stage is :draft { return db.standing(saved.team_id, user_id) == :coach }
  any team_id: Text {
    saved.has_team(team_id) and db.standing(team_id, user_id) is some(:athlete | :coach)
  }
}

pub fn survey(db: State, user: User, id: Str) -> Survey {
  claim succeeds == (db.surveys.row(id) is some(saved) and is_visible_to(db, user.id, saved))
  claim if succeeds {
    db.surveys.row(id) is some(saved) and identical(result, saved)
  }

  found = db.surveys.get(id) else fail calls.not_found(not_yours)
  if not may_see(db.standing_in(found, user.id), found) { fail calls.not_found(not_yours) }
  found
}

// The user, on the first of a survey's teams that they're on.
pub fn member_of_any(db: State, user: User, found: Survey) -> Viewer {
  team_id = found.teams().first_where(id => db.standing(id, user.id) is some(:athlete | :coach))
    else fail calls.not_found(not_yours)

  member(db, user, team_id)
}

pub fn coaches_any(db: State, user: User, found: Survey) -> Bool {
  db.standing_in(found, user.id) == :coach
}

pub fn may_run(db: State, user: User, found: Survey) -> Bool {
  db.standing(found.team_id, user.id) == :coach
}

// The names of the teams that take part, with the host's first.
pub fn team_names(db: State, viewer: Viewer, found: Survey) -> List<Name> {
  proved require found.has_team(viewer.team_id)

  found.teams().map(id => db.team_name(id))
}

pub fn survey_to_run(db: State, user: User, id: Str) -> Survey {
  found = survey(db, user, id)
  if not may_run(db, user, found) {
    fail calls.forbidden(if found.is_joint() { only_hosts_coaches } else { only_coaches })
  }

  found
}

pub fn survey_to_answer(db: State, user: User, id: Str) -> Survey {
  found = survey(db, user, id)
  if db.standing_in(found, user.id) != :athlete {
    fail calls.forbidden("Coaches don't answer their team's surveys.")
  }

  if not is_asked(db, user, id) {
    when = if found.is_joint() {
      "before you joined, or while you coached one of its teams"
    } else {
      "before you joined"
    }

    fail calls.forbidden("This survey opened {when}, so you can't answer it.")
  }

  found
}

// A person can only ask this about themselves.
pub fn has_answered(db: State, user: User, survey_id: Str) -> Bool {
  db.receipts.has((survey_id, user.id))
}

pub fn is_asked(db: State, user: User, survey_id: Str) -> Bool {
  db.is_asked(survey_id, user.id)
}

// For a draft, that's the host's own athletes.
pub fn asked_count(db: State, viewer: Viewer, survey_id: Str) -> HeadCount {
  db.lists.read(survey_id, list => list.names.size) else athlete_count(db, viewer)
}

// Someone on a survey's list. `teams` is empty unless it's a joint survey.
pub data Listed { name: Name, teams: List<Name> = [] }

// They're sorted, so that their order doesn't tell whose account is the oldest.
pub fn asked_names(db: State, user: User, id: Str) -> List<Listed> {
  if survey(db, user, id).stage is not :open(_) { return [] }
  list = db.lists.get(id) else panic("a survey gets its list as it opens")
  list.names
    .map((user_id, name) => Listed { name: shown_name(name), teams: list.teams_of(user_id) })
    .sorted_by(person => (copy person.name, copy person.teams))
}

// This counts joint surveys, and the team's own drafts, so it's only for coaches.
pub fn has_surveys(db: State, viewer: Viewer) -> Bool {
  proved require viewer.is_coach

  db.surveys.count_by(it => it.team, viewer.team_id) > 0
}

// The surveys that the team takes part in and their ids, newest first.
pub fn surveys(db: State, viewer: Viewer) -> List<(Text, Survey)> {
  claim every (id, found) in result {
    db.surveys.row(id) is some(saved)
      and identical(saved, found)
      and found.has_team(viewer.team_id)
      and is_visible_to(db, viewer.user_id, found)
  }

  claim every id: Text {
    if db.surveys.row(id) is some(saved)
        and saved.has_team(viewer.team_id)
        and db.standing(viewer.team_id, viewer.user_id) is some(:athlete | :coach)
        and is_visible_to(db, viewer.user_id, saved) {
      any (listed_id, _) in result { listed_id == id }
    }
  }

  standing = db.standing(viewer.team_id, viewer.user_id)
  newest_first = db.surveys.all_with_key(it => it.team, viewer.team_id).reversed().to_list()
  newest_first.filter(((_, found)) => may_see(standing, found))
}

// ## Invitations

// All that a team sees of another. Two teams can have the same name.
pub data NamedTeam { key id: Text, name: Name }

pub spec fn is_rightly_named(db: State, team: NamedTeam) -> Bool {
  db.is_name_of_team(team.id, team.name)
}

fn named(db: State, id: Str) -> NamedTeam { NamedTeam { id, name: db.team_name(id) } }

pub data Guest { team: NamedTeam, response: Response }

// These are just the draft's invitations, as they're saved.
pub spec fn are_guests_of(db: State, saved: Survey, guests: [Guest]) -> Bool {
  (every guest in guests {
    saved.invitations.get(guest.team.id) == guest.response and is_rightly_named(db, guest.team)
  })
    and every id, _ in saved.invitations {
      any guest in guests { guest.team.id == id }
    }
}

// The teams that are invited to a draft, which only its host's coaches are told.
pub fn guests(db: State, viewer: Viewer, survey: Survey) -> List<Guest> {
  claim if viewer.is_coach and viewer.team_id == survey.team_id {
    are_guests_of(db, survey, result)
  } else {
    result.is_empty()
  }

  if not viewer.is_coach or viewer.team_id != survey.team_id { return [] }
  survey.invitations.map((id, response) => Guest { team: named(db, id), response })
}

pub fn draft_to_run(db: State, user: User, id: Str) -> Survey {
  found = survey_to_run(db, user, id)
  if found.stage is not :draft { fail calls.invalid("This survey has already been opened.") }
  found
}

// A team that has declined sees no more of a draft.
fn is_shown_draft(viewer: Viewer, survey: Survey) -> Bool {
  viewer.is_coach and survey.invitations.get(viewer.team_id) is some(:invited | :accepted)
}

// What a team is asked to accept. It doesn't say how the others have replied.
pub data Offer { plan: Plan, host: NamedTeam, others: List<NamedTeam> }

pub data Invitation { survey_id: Text, team: NamedTeam, has_accepted: Bool, offer: Offer }

// It has the draft's plan and its host, and every team but this one that could take part.
pub spec fn is_offer_of(db: State, saved: Survey, team_id: Str, offer: Offer) -> Bool {
  offer.plan == saved.plan
    and offer.host.id == saved.team_id
    and is_rightly_named(db, offer.host)
    and (every other in offer.others {
      saved.invitations.has(other.id) and is_rightly_named(db, other)
    })
    and every id, _ in saved.invitations {
      id == team_id or any other in offer.others { other.id == id }
    }
}

// The user coaches a team that's invited to this draft and hasn't declined.
pub spec fn is_own_invitation(db: State, user_id: Str, shown: Invitation) -> Bool {
  db.standing(shown.team.id, user_id) == :coach
    and db.surveys.row(shown.survey_id) is some(saved)
    and saved.stage is :draft
    and saved.invitations.get(shown.team.id)
      == if shown.has_accepted { Response.accepted } else { Response.invited }
    and is_offer_of(db, saved, shown.team.id, shown.offer)
}

pub fn draft_to_reply_to(db: State, viewer: Viewer, id: Str) -> Survey {
  if db.surveys.get(id) is some(found) and is_shown_draft(viewer, found) { return found }
  fail calls.not_found(
    "There's no such invitation now. If your team is taking part, the survey is on its page."
  )
}

pub fn invitation(db: State, viewer: Viewer, id: Str) -> Invitation {
  as_invitation(db, viewer, id, draft_to_reply_to(db, viewer, id))
}

// Newest first. An athlete has none.
pub fn invitations(db: State, viewer: Viewer) -> List<Invitation> {
  if not viewer.is_coach { return [] }
  drafts = db.surveys.all_with_key(it => it.invited, viewer.team_id).reversed().to_list()
  drafts.filter_map(((id, survey)) => {
    if is_shown_draft(viewer, survey) { as_invitation(db, viewer, id, survey) } else { none }
  })
}

fn as_invitation(db: State, viewer: Viewer, survey_id: Str, survey: Survey) -> Invitation {
  claim result.survey_id == survey_id and result.team.id == viewer.team_id
  claim result.has_accepted == (survey.invitations.get(viewer.team_id) == :accepted)
  claim is_offer_of(db, survey, viewer.team_id, result.offer)

  others = survey.invitations.keys().filter(id => id != viewer.team_id)
  Invitation {
    survey_id,
    team: named(db, viewer.team_id),
    has_accepted: survey.invitations.get(viewer.team_id) == :accepted,
    offer: Offer {
      plan: survey.plan,
      host: named(db, survey.team_id),
      others: others.map(id => named(db, id)),
    },
  }
}
