// Writing a survey, and opening it to its teams' athletes.
import calls { Edit, Seen }
import server/backend { Tx, User }
import ../share/estimate { HeadCount }
import ../share/names { Name, shown_name }
import ../share/plan { Plan }
import ../share/stage { Stage }
import ./access { Guest, Listed, Viewer }
import ./closing
import ./state { Response, State, Survey }

// A survey as a member of one of its teams sees it.
pub data ShownSurvey {
  key id: Text,
  team_id: Text,  // the reader's own (see the words above `Survey`, in state.stet)
  team_name: Name,
  teams: List<Name>,  // the names of all that take part, with the host's first
  is_joint: Bool,
  plan: Plan,
  stage: Stage,
  answer_count: HeadCount,
  asked_count: HeadCount,
  is_coach: Bool,  // of any of its teams
  may_run: Bool,
  is_asked: Bool,
  has_answered: Bool,
  why_locked: Text?,    // This is none while a coach may edit it.
  guests: List<Guest>,  // the teams that a draft invites
}

// The user may see this survey, and is shown its plan, its turnout and its result just as they're
// saved.
pub spec fn is_rightly_shown(db: State, user_id: Str, survey: ShownSurvey) -> Bool {
  db.surveys.row(survey.id) is some(saved)
    and access.is_visible_to(db, user_id, saved)
    and saved.has_team(survey.team_id)
    and db.is_name_of_team(survey.team_id, survey.team_name)
    and survey.teams.size == saved.teams().size
    and (every i, name in survey.teams { db.is_name_of_team(saved.teams()[i], name) })
    and survey.is_joint == saved.is_joint()
    and (survey.guests.is_empty()
      or (db.standing(saved.team_id, user_id) == :coach
        and access.are_guests_of(db, saved, survey.guests)))
    and survey.plan == saved.plan
    and survey.stage == saved.stage
    and survey.answer_count == saved.answer_count
    and (if db.lists.row(survey.id) is some(asked) { survey.asked_count == asked.names.size })
    and survey.is_asked == db.is_asked(survey.id, user_id)
    and survey.has_answered == (db.receipts.row((survey.id, user_id)) is not none)
}

fn shown(
  db: State,
  user: User,
  viewer: Viewer,
  team_name: Name,
  id: Str,
  survey: Survey,
) -> ShownSurvey {
  proved require survey.has_team(viewer.team_id)

  ShownSurvey {
    id,
    team_id: viewer.team_id,
    team_name,
    teams: access.team_names(db, viewer, survey),
    is_joint: survey.is_joint(),
    plan: survey.plan,
    stage: survey.stage,
    answer_count: survey.answer_count,
    asked_count: access.asked_count(db, viewer, id),
    is_coach: access.coaches_any(db, user, survey),
    may_run: access.may_run(db, user, survey),
    is_asked: access.is_asked(db, user, id),
    has_answered: access.has_answered(db, user, id),
    why_locked: why_locked(survey),
    guests: access.guests(db, viewer, survey),
  }
}

fn why_locked(survey: Survey) -> Text? {
  if survey.stage is :closed(_) { return "This survey has closed, so it can't be changed." }
  if survey.is_joint() { return "A joint survey can't be changed once it's open." }
  if survey.answer_count == 0 { return none }
  "Someone has answered, so the questions and the odds are locked."
}

// Gives the newest first.
export query list(user: User, db: State, team_id: Text) -> List<ShownSurvey> {
  claim if succeeds {
    db.standing(team_id, user.id) is some(:athlete | :coach) and every survey in result {
      survey.team_id == team_id and is_rightly_shown(db, user.id, survey)
    }
  }

  // None is left out, which would bury its result.
  claim if succeeds {
    every id: Text {
      if db.surveys.row(id) is some(saved)
          and saved.has_team(team_id)
          and access.is_visible_to(db, user.id, saved) {
        result.any(survey => survey.id == id)
      }
    }
  }

  viewer = access.member(db, user, team_id)
  team_name = access.team_name(db, viewer)
  access.surveys(db, viewer).map(((id, survey)) => shown(db, user, viewer, team_name, id, survey))
}

export query one(user: User, db: State, id: Text) -> ShownSurvey {
  spec may_see = db.surveys.row(id) is some(saved) and access.is_visible_to(db, user.id, saved)
  spec has_teams = db.surveys.row(id) is some(saved)
    and every team_id in saved.teams() { db.teams.row(team_id) is not none }
  claim if succeeds { may_see } else { not (may_see and has_teams) }
  claim if succeeds { result.id == id and is_rightly_shown(db, user.id, result) }

  survey = access.survey(db, user, id)
  viewer = access.member_of_any(db, user, survey)
  shown(db, user, viewer, access.team_name(db, viewer), id, survey)
}

// The people on an open survey's list, as they were when it opened. Any other survey gives none.
export query asked_names(user: User, db: State, id: Text) -> List<Listed> {
  claim succeeds == (db.surveys.row(id) is some(saved) and access.is_visible_to(db, user.id, saved))
  claim if succeeds {
    if db.surveys.row(id)?.stage is some(:open(_)) {
      db.lists.row(id) is some(asked)
        and is_permutation(result, asked.names.map((user_id, name) => Listed {
          name: shown_name(name),
          teams: asked.teams_of(user_id),
        }))
    } else {
      result.is_empty()
    }
  }

  access.asked_names(db, user, id)
}

// Returns the new draft's id.
export mutation create(user: User, edit db: State, edit tx: Tx, team_id: Text, plan: Plan) -> Text {
  _ = access.coach(db, user, team_id)
  id = tx.new_id()
  db.surveys.insert(id, Survey { team_id, plan })
  id
}

// Returns the id of a new draft, which invites the teams that took part.
export mutation ask_again(user: User, edit db: State, edit tx: Tx, id: Text) -> Text {
  survey = access.survey_to_run(db, user, id)
  if survey.stage is not :closed(_) { fail calls.invalid("This survey hasn't closed.") }
  invitations = Map.of(survey.partners, team_id => (copy team_id, Response.invited))
  draft_id = tx.new_id()
  db.surveys.insert(draft_id, Survey {
    team_id: survey.team_id,
    plan: survey.plan,
    invitations,
    partners: [],
  })

  draft_id
}

export mutation update(user: User, edit db: State, id: Text, change: Edit<Plan>) -> Plan {
  var survey = access.survey_to_run(db, user, id)
  if why_locked(survey) is some(reason) { fail calls.invalid(reason) }
  plan = change.over(survey.plan)
  if plan != survey.plan { survey.take_back_acceptances() }
  survey.plan = plan
  db.surveys.put(id, survey)
  survey.plan
}

// What a coach is told before they open a survey.
pub data Opening {
  plan: Plan,
  guests: List<Guest> = [],
  athlete_count: HeadCount,
  waiting_count: Int,
}

export query opening(user: User, db: State, id: Text) -> Opening {
  claim if succeeds {
    db.surveys.row(id) is some(saved)
      and db.standing(saved.team_id, user.id) == :coach
      and result.plan == saved.plan
      and access.are_guests_of(db, saved, result.guests)
      and result.athlete_count == db.new_list(saved.opened(none)).names.size
  }

  survey = access.survey_to_run(db, user, id)
  coach = access.coach(db, user, survey.team_id)
  Opening {
    plan: survey.plan,
    guests: access.guests(db, coach, survey),
    athlete_count: access.list_if_opened(db, user, id).names.size,
    waiting_count: access.waiting_count(db, coach),
  }
}

// With `seen`, a coach can't open questions that another has just rewritten, open them to a team
// that they weren't shown, or miss a warning because someone has just left or asked to join.
export mutation open(
  user: User,
  edit db: State,
  edit tx: Tx,
  id: Text,
  seen: Seen<Opening>,
  deadline: Moment? = none,
) {
  // The host's athletes are asked what its coach was shown, and with no team that they weren't.
  claim if succeeds {
    db.surveys.row(id) is some(saved)
      and saved.plan == seen.value.plan
      and every team_id in saved.partners {
        any guest in seen.value.guests { guest.team.id == team_id and guest.response is :accepted }
      }
  }

  survey = access.draft_to_run(db, user, id)
  seen.check_unchanged(opening(user, db, id))
  closing.check_deadline(deadline, tx.now)
  asked = access.list_if_opened(db, user, id)
  if asked.is_all_one_squad() {
    fail calls.invalid(
      "This joint survey can't open, since everyone that it would ask is an athlete of the same "
        + "team. Its result would be that team's own."
    )
  }

  db.lists.insert(id, asked)
  db.surveys.put(id, survey.opened(deadline))
}

export mutation delete(user: User, edit db: State, id: Text, seen: Seen<Plan>) {
  survey = access.survey_to_run(db, user, id)
  if survey.answer_count > 0 {
    fail calls.invalid("A survey that has answers can't be deleted.")
  }

  seen.check_unchanged(survey.plan)
  db.surveys.remove(id)
  db.lists.remove(id)
}
