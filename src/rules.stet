// The rules that every change has to follow, which `State.rules` applies. Each compares the State
// before a change with the State after it.
import ./state { State }

// ## Teams

pub fn only_coaches_change_teams(before: State, after: State, user_id: Str) -> Bool {
  after.teams.all_changes(before.teams, (team_id, old_team, _) => {
    old_team is none or before.standing(team_id, user_id) == :coach
  })
}

// By themselves, a person can only ask to join, leave, or coach a team that they're starting.
pub fn only_coaches_choose_members(before: State, after: State, user_id: Str) -> Bool {
  after.memberships.all_changes(before.memberships, (key, _, membership) => {
    (team_id, person_id) = key
    is_own_choice = match membership?.standing {
      none | some(:waiting) => true
      some(:coach) => not before.teams.has(team_id)
      some(:athlete) => false
    }

    before.standing(team_id, user_id) == :coach or (person_id == user_id and is_own_choice)
  })
}

pub fn teams_have_coaches(before: State, after: State) -> Bool {
  new_teams_do = after.teams.all_changes(before.teams, (team_id, old_team, _) => {
    old_team is not none or after.coach_count(team_id) > 0
  })

  new_teams_do and after.memberships.all_changes(before.memberships, (key, old_membership, _) => {
    old_membership?.standing != :coach or not after.teams.has(key.0) or after.coach_count(key.0) > 0
  })
}

// ## Surveys

pub fn only_coaches_run_surveys(before: State, after: State, user_id: Str) -> Bool {
  after.surveys.all_changes(before.surveys, (_, old_survey, new_survey) => {
    match (old_survey, new_survey) {
      (some(was), some(now)) =>
        now.team_id == was.team_id and before.standing(was.team_id, user_id) == :coach
      (some(survey), none) | (none, some(survey)) =>
        before.standing(survey.team_id, user_id) == :coach
      (none, none) => true
    }
  })
}
