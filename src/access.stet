// Who may see and do what. Queries and mutations get their rows from these functions, and don't
// test the user themselves. The limits in package.stet keep them from reading a table.
//
// The parts in access/ build the replies that show other people and other teams. They're in this
// module so that those rows never leave it whole, and they ask this file what to leave out.
import calls
import server/backend { User }
import ../share/estimate { HeadCount }
import ../share/names { Name }
import ./state { AskedList, Membership, Standing, State, Survey, Team }
import ./team_code

part access/invited, access/listed, access/teammates

const not_yours = "That doesn't exist, or it belongs to a team that you aren't on."
const only_coaches = "Only the team's coaches can do that."
const only_hosts_coaches = "Only the host team's coaches can do that."

// ## Who is on a team

// Someone who has been let on to a team. Only this module can make one, so a query can't skip the
// check.
pub check Viewer {
  pub readonly user_id: Text,
  pub readonly team_id: Text,
  pub readonly is_coach: Bool,
}

// A stranger can't tell a team that they aren't on from one that doesn't exist.
pub fn member(db: State, user: User, team_id: Str) -> Viewer {
  spec standing = db.standing(team_id, user.id)
  claim succeeds == (standing == :athlete or standing == :coach)
  claim if succeeds {
    result.user_id == user.id
      and result.team_id == team_id
      and result.is_coach == (standing == :coach)
  }

  match db.standing(team_id, user.id) {
    none => fail calls.not_found(not_yours)
    some(:waiting) => fail calls.forbidden("A coach hasn't let you in yet.")
    some(found) => Viewer { user_id: user.id, team_id, is_coach: found is :coach }
  }
}

pub fn coach(db: State, user: User, team_id: Str) -> Viewer {
  claim succeeds == (db.standing(team_id, user.id) == :coach)
  claim if succeeds {
    result.user_id == user.id and result.team_id == team_id and result.is_coach
  }

  viewer = member(db, user, team_id)
  if not viewer.is_coach { fail calls.forbidden(only_coaches) }
  viewer
}

pub fn own_standing(db: State, user: User, team_id: Str) -> Standing? {
  db.standing(team_id, user.id)
}

// Whoever has a team's code may ask to join it, or invite it to a draft.
pub fn team_id_for_code(db: State, typed: Str) -> Text? {
  (try db.teams.find(it => it.code, team_code.tidy(typed))).0
}

// ## What anyone on a team may see

pub fn team_name(db: State, viewer: Viewer) -> Name {
  claim db.is_name_of_team(viewer.team_id, result)

  db.team_name(viewer.team_id)
}

pub fn athlete_count(db: State, viewer: Viewer) -> HeadCount { db.athlete_count(viewer.team_id) }

// ## What only its coaches may see

// The row has the team's code.
pub fn team(db: State, viewer: Viewer) -> Team {
  proved require viewer.is_coach

  db.teams.get(viewer.team_id) else fail calls.not_found(not_yours)
}

pub fn code(db: State, viewer: Viewer) -> Text? {
  if viewer.is_coach { team(db, viewer).code } else { none }
}

fn may_see_person(viewer: Viewer, membership: Membership) -> Bool {
  viewer.is_coach or membership.standing is not :waiting
}

fn may_see_addresses(viewer: Viewer) -> Bool { viewer.is_coach }

pub fn membership(db: State, viewer: Viewer, person_id: Str) -> Membership? {
  proved require viewer.is_coach

  db.memberships.get((viewer.team_id, person_id))
}

// This counts those who are waiting, so it's only for coaches.
pub fn has_others(db: State, viewer: Viewer) -> Bool {
  proved require viewer.is_coach

  db.memberships.count_under(viewer.team_id) > 1
}

// This counts joint surveys, and the team's own drafts, so it's only for coaches.
pub fn has_surveys(db: State, viewer: Viewer) -> Bool {
  proved require viewer.is_coach

  db.surveys.count_by(it => it.team, viewer.team_id) > 0
}

// ## Who may see a survey

// Only coaches see drafts.
fn may_see(standing: Standing?, survey: Survey) -> Bool {
  standing == :coach or (standing == :athlete and survey.stage is not :draft)
}

// The claims say it again, so that a slip in `may_see` would be noticed.
pub spec fn is_visible_to(db: State, user_id: Str, saved: Survey) -> Bool {
  if saved.stage is :draft { return db.standing(saved.team_id, user_id) == :coach }
  any team_id: Text {
    saved.has_team(team_id) and db.standing(team_id, user_id) is some(:athlete | :coach)
  }
}

pub fn survey(db: State, user: User, id: Str) -> Survey {
  claim succeeds == (db.surveys.row(id) is some(saved) and is_visible_to(db, user.id, saved))
  claim if succeeds {
    db.surveys.row(id) is some(saved) and identical(result, saved)
  }

  found = db.surveys.get(id) else fail calls.not_found(not_yours)
  if not may_see(db.standing_in(found, user.id), found) { fail calls.not_found(not_yours) }
  found
}

// The surveys that the team takes part in and their ids, newest first.
pub fn surveys(db: State, viewer: Viewer) -> List<(Text, Survey)> {
  claim every (id, found) in result {
    db.surveys.row(id) is some(saved)
      and identical(saved, found)
      and found.has_team(viewer.team_id)
      and is_visible_to(db, viewer.user_id, found)
  }

  claim every id: Text {
    if db.surveys.row(id) is some(saved)
        and saved.has_team(viewer.team_id)
        and db.standing(viewer.team_id, viewer.user_id) is some(:athlete | :coach)
        and is_visible_to(db, viewer.user_id, saved) {
      any (listed_id, _) in result { listed_id == id }
    }
  }

  standing = db.standing(viewer.team_id, viewer.user_id)
  newest_first = db.surveys.all_with_key(it => it.team, viewer.team_id).reversed().to_list()
  newest_first.filter(((_, found)) => may_see(standing, found))
}

// The user, on the first of a survey's teams that they're on.
pub fn member_of_any(db: State, user: User, found: Survey) -> Viewer {
  team_id = found.teams().first_where(id => db.standing(id, user.id) is some(:athlete | :coach))
    else fail calls.not_found(not_yours)

  member(db, user, team_id)
}

// The names of the teams that take part, with the host's first.
pub fn team_names(db: State, viewer: Viewer, found: Survey) -> List<Name> {
  proved require found.has_team(viewer.team_id)

  found.teams().map(id => db.team_name(id))
}

// For a draft, that's the host's own athletes.
pub fn asked_count(db: State, viewer: Viewer, survey_id: Str) -> HeadCount {
  db.lists.read(survey_id, list => list.names.size) else athlete_count(db, viewer)
}

fn shows_its_list(survey: Survey) -> Bool { survey.stage is :open(_) }

// ## Who may run a survey

pub fn may_run(db: State, user: User, found: Survey) -> Bool {
  db.standing(found.team_id, user.id) == :coach
}

pub fn survey_to_run(db: State, user: User, id: Str) -> Survey {
  found = survey(db, user, id)
  if not may_run(db, user, found) {
    fail calls.forbidden(if found.is_joint() { only_hosts_coaches } else { only_coaches })
  }

  found
}

pub fn draft_to_run(db: State, user: User, id: Str) -> Survey {
  found = survey_to_run(db, user, id)
  if found.stage is not :draft { fail calls.invalid("This survey has already been opened.") }
  found
}

// Who one of the coach's drafts would ask, from its host and the teams that have accepted.
pub fn list_if_opened(db: State, user: User, id: Str) -> AskedList {
  db.new_list(survey_to_run(db, user, id).opened(none))
}

fn may_see_guests(viewer: Viewer, draft: Survey) -> Bool {
  viewer.is_coach and viewer.team_id == draft.team_id
}

// ## Who may answer a survey

// `answers.send` then refuses them if they have already answered, or if it has closed.
pub fn survey_to_answer(db: State, user: User, id: Str) -> Survey {
  found = survey(db, user, id)
  if db.standing_in(found, user.id) != :athlete {
    fail calls.forbidden("Coaches don't answer their team's surveys.")
  }

  if not is_asked(db, user, id) {
    when = if found.is_joint() {
      "before you joined, or while you coached one of its teams"
    } else {
      "before you joined"
    }

    fail calls.forbidden("This survey opened {when}, so you can't answer it.")
  }

  found
}

pub fn coaches_any(db: State, user: User, found: Survey) -> Bool {
  db.standing_in(found, user.id) == :coach
}

pub fn is_asked(db: State, user: User, survey_id: Str) -> Bool { db.is_asked(survey_id, user.id) }

// A person can only ask this about themselves.
pub fn has_answered(db: State, user: User, survey_id: Str) -> Bool {
  db.receipts.has((survey_id, user.id))
}

// ## Who may reply to an invitation

// A team that has declined sees no more of a draft.
fn may_see_invitation(viewer: Viewer, survey: Survey) -> Bool {
  viewer.is_coach and survey.invitations.get(viewer.team_id) is some(:invited | :accepted)
}

pub fn draft_to_reply_to(db: State, viewer: Viewer, id: Str) -> Survey {
  if db.surveys.get(id) is some(found) and may_see_invitation(viewer, found) { return found }
  fail calls.not_found(
    "There's no such invitation now. If your team is taking part, the survey is on its page."
  )
}
