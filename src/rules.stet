// The rules that every change has to follow, which state/each_change.stet applies in this order.
// Each compares the State before a change with the State after it.
//
// They check the code, so they have their own numbers and their own versions of its functions, on
// purpose. Don't merge those with the code's, or one slip would change both and nothing would fail.
import server/private_rows
import ../share/estimate { HeadCount, estimate }
import ./state { State, Survey }

// ## Teams

pub fn only_coaches_change_teams(before: State, after: State, user_id: Str) -> Bool {
  after.teams.all_changes(before.teams, (team_id, old_team, _) => {
    old_team is none or before.standing(team_id, user_id) == :coach
  })
}

// By themselves, a person can only ask to join, leave, or coach a team that they're starting.
pub fn only_coaches_choose_members(before: State, after: State, user_id: Str) -> Bool {
  after.memberships.all_changes(before.memberships, (key, _, membership) => {
    (team_id, person_id) = key
    is_own_choice = match membership?.standing {
      none | some(:waiting) => true
      some(:coach) => not before.teams.has(team_id)
      some(:athlete) => false
    }

    before.standing(team_id, user_id) == :coach or (person_id == user_id and is_own_choice)
  })
}

pub fn teams_have_coaches(before: State, after: State) -> Bool {
  new_teams_do = after.teams.all_changes(before.teams, (team_id, old_team, _) => {
    old_team is not none or after.has_coach(team_id)
  })

  new_teams_do and after.memberships.all_changes(before.memberships, (key, old_membership, _) => {
    old_membership?.standing != :coach or not after.teams.has(key.0) or after.has_coach(key.0)
  })
}

// A survey is only shown to its teams, so deleting one would bury its result.
pub fn teams_outlast_their_surveys(before: State, after: State) -> Bool {
  after.teams.all_changes(before.teams, (team_id, _, team) => {
    team is not none or after.surveys.count_by(it => it.team, team_id) == 0
  })
}

pub fn invitations_go_with_their_team(before: State, after: State) -> Bool {
  after.teams.all_changes(before.teams, (team_id, _, team) => {
    team is not none or after.surveys.count_by(it => it.invited, team_id) == 0
  })
}

// ## Who runs a survey

pub fn only_coaches_run_surveys(before: State, after: State, user_id: Str, now: Moment) -> Bool {
  after.surveys.all_changes(before.surveys, (_, old_survey, new_survey) => {
    match (old_survey, new_survey) {
      (some(was), some(edited)) => needs_no_coach(was, edited, now)
        or is_guests_own_change(before, was, edited, user_id)
        or (edited.team_id == was.team_id and before.standing(was.team_id, user_id) == :coach)
      (some(survey), none) | (none, some(survey)) =>
        before.standing(survey.team_id, user_id) == :coach
      (none, none) => true
    }
  })
}

// That's counting an answer, which has its own rule below, or closing a survey that's due.
fn needs_no_coach(was: Survey, edited: Survey, now: Moment) -> Bool {
  is_due = was.stage is :open(some(deadline)) and deadline <= now
  edited == Survey { ..was, answer_count: edited.answer_count }
    or (is_due and edited.stage is :closed(_) and edited == Survey { ..was, stage: edited.stage })
}

// An invited team's coach may change that team's invitation, and nothing else.
fn is_guests_own_change(db: State, was: Survey, edited: Survey, user_id: Str) -> Bool {
  edited == Survey { ..was, invitations: edited.invitations }
    and edited.invitations.all((team_id, _) => was.invitations.has(team_id))
    and was.invitations.all((team_id, response) => {
      edited.invitations.get(team_id) == response or db.standing(team_id, user_id) == :coach
    })
}

// A team is added to a draft as invited, and only its own coach answers for it. Its acceptance
// doesn't outlast a change to the plan, or the coming of a team that could be sent its names.
pub fn acceptances_are_for_the_draft_as_it_stands(
  before: State,
  after: State,
  user_id: Str,
) -> Bool {
  after.surveys.all_changes(before.surveys, (_, old_survey, new_survey) => {
    survey = new_survey else return true
    was = old_survey else return survey.invitations.all((_, response) => response is :invited)
    is_as_shown = survey.plan == was.plan
      and survey.invitations.all((team_id, _) => was.invitations.has(team_id))

    survey.invitations.all((team_id, response) => {
      earlier = was.invitations.get(team_id)
      is_own_word = earlier == response or before.standing(team_id, user_id) == :coach
      match response {
        :invited => earlier != :declined
        :accepted => earlier is some(:invited | :accepted) and is_own_word and is_as_shown
        :declined => is_own_word
      }
    })
  })
}

// With the rule above, a team is only ever asked the plan that its coach accepted.
pub fn only_teams_that_accepted_take_part(before: State, after: State) -> Bool {
  after.surveys.all_changes(before.surveys, (_, old_survey, new_survey) => {
    survey = new_survey else return true
    was = old_survey else return not survey.is_joint()
    if survey.is_joint() and survey.plan != was.plan { return false }
    if was.stage is not :draft or survey.stage is :draft { return survey.partners == was.partners }
    survey.partners.all(team_id => was.invitations.get(team_id) == :accepted)
      and was.invitations.all(
        (team_id, response) => response is not :accepted or survey.partners.has(team_id)
      )
  })
}

// ## Answers

// A receipt is only ever added, so nobody can be rid of theirs and answer again.
pub fn athletes_answer_once(before: State, after: State, user_id: Str, now: Moment) -> Bool {
  after.receipts.all_changes(before.receipts, (key, old_receipt, _) => {
    (survey_id, person_id) = key
    survey = before.surveys.get(survey_id) else return false
    old_receipt is none
      and person_id == user_id
      and before.standing_in(survey, user_id) == :athlete
      and survey.is_open_at(now)
  })
}

pub fn only_answers_are_counted(before: State, after: State, user_id: Str) -> Bool {
  counts_follow = after.surveys.all_changes(before.surveys, (id, old_survey, new_survey) => {
    added = (new_survey?.answer_count else 0) - (old_survey?.answer_count else 0)
    added == if is_answering(before, after, id, user_id) { 1 } else { 0 }
  })

  receipts_count = after.receipts.all_changes(before.receipts, (key, _, _) => {
    after.surveys.get(key.0)?.answer_count != before.surveys.get(key.0)?.answer_count
  })

  tallies_follow = after.tallies.all_changes(before.tallies, (id, _, tally) => {
    if tally is none { return after.surveys.get(id)?.stage is some(:closed(_)) }
    is_answering(before, after, id, user_id)
  })

  counts_follow and receipts_count and tallies_follow
}

fn is_answering(before: State, after: State, survey_id: Str, user_id: Str) -> Bool {
  after.receipts.has((survey_id, user_id)) and not before.receipts.has((survey_id, user_id))
}

// ## What can no longer change

pub fn answered_plans_are_locked(before: State, after: State) -> Bool {
  after.surveys.all_changes(before.surveys, (_, old_survey, new_survey) => {
    was = old_survey else return true
    has_no_answers = was.answer_count == 0 and (new_survey?.answer_count else 0) == 0
    has_no_answers or (new_survey is some(edited) and edited.plan == was.plan)
  })
}

// Athletes don't see a draft, and it never closes, so going back to one would bury a result.
pub fn drafts_have_no_answers(before: State, after: State) -> Bool {
  after.surveys.all_new_values(
    before.surveys,
    survey => survey.stage is not :draft or survey.answer_count == 0,
    is_sound => is_sound,
  )
}

// Once its closing time has passed, all that's left for a survey's stage is to close.
pub fn passed_deadlines_are_final(before: State, after: State, now: Moment) -> Bool {
  after.surveys.all_changes(before.surveys, (_, old_survey, new_survey) => {
    (some(was), some(edited)) = (old_survey, new_survey) else return true
    is_due = was.stage is :open(some(deadline)) and deadline <= now
    not is_due or edited.stage == was.stage or edited.stage is :closed(_)
  })
}

// One that nobody answered may still be deleted.
pub fn closed_surveys_are_final(before: State, after: State) -> Bool {
  after.surveys.all_changes(before.surveys, (_, old_survey, new_survey) => {
    old_survey?.stage is not some(:closed(_)) or new_survey is none or new_survey == old_survey
  })
}

// ## Results, and the totals that they come from

// The 12 isn't `smallest_group`, so that lowering that would break this rule.
pub fn only_large_groups_get_estimates(before: State, after: State) -> Bool {
  after.surveys.all_changes(before.surveys, (id, _, new_survey) => {
    survey = new_survey else return true
    :closed(outcome) = survey.stage else return true
    expected = if survey.answer_count < 12 { 0 } else { survey.plan.questions.size }
    outcome.estimates.size == expected and not after.tallies.has(id)
  })
}

// Each figure comes from its own question's total, the survey's die and its number of answers.
pub fn estimates_come_from_totals(before: State, after: State) -> Bool {
  after.surveys.all_changes(before.surveys, (id, _, new_survey) => {
    survey = new_survey else return true
    :closed(outcome) = survey.stage else return true
    (odds, size) = (survey.plan.die.odds(), survey.answer_count)
    size == (before.surveys.get(id)?.answer_count else 0) and every i, found in outcome.estimates {
      estimate(odds, size, yes_count(before, id, i)) == found
    }
  })
}

// A result with estimates has each question's own total, if three said yes and three said no. This
// doesn't call `publishable_count`, which it's here to check.
pub fn only_safe_totals_are_kept(before: State, after: State) -> Bool {
  after.surveys.all_changes(before.surveys, (id, _, new_survey) => {
    survey = new_survey else return true
    :closed(outcome) = survey.stage else return true
    outcome.said_yes.size == outcome.estimates.size and every i, kept in outcome.said_yes {
      total = yes_count(before, id, i)
      kept == if 3 <= total <= survey.answer_count - 3 { some(total) } else { none }
    }
  })
}

// So nobody has more say than anyone else, or can take back another's yes.
pub fn answers_add_at_most_one(before: State, after: State) -> Bool {
  after.tallies.all_changes(before.tallies, (id, _, tally) => {
    if tally is none { return true }
    survey = after.surveys.get(id) else return false
    every i in 0..survey.plan.questions.size {
      0 <= yes_count(after, id, i) - yes_count(before, id, i) <= 1
    }
  })
}

// This is kept apart from `counting.total`, by which `answers.send` states its claims, so that a
// slip in one doesn't weaken both.
fn yes_count(db: State, survey_id: Str, question: Size) -> HeadCount {
  saved = db.tallies.get(survey_id) else return 0
  saved.read(private_rows.read_as(survey_id))?.yes_counts.get(question) else 0
}

// ## Who is asked

pub fn opening_lists_the_athletes(before: State, after: State) -> Bool {
  after.surveys.all_changes(before.surveys, (id, _, new_survey) => {
    survey = new_survey else return not after.lists.has(id)
    not is_opening(before, after, id) or after.lists.get(id) == before.new_list(survey)
  })
}

// Otherwise its result could only be one team's own, and the other teams would see it. By the rule
// above, a joint list's squads are its teams' athletes. This doesn't call `is_all_one_squad`, which
// it's here to check.
pub fn joint_lists_go_beyond_each_team(before: State, after: State) -> Bool {
  after.lists.all_changes(before.lists, (_, _, new_list) => {
    list = new_list else return true
    list.names.is_empty() or list.squads.all(squad => {
      list.names.any((user_id, _) => not squad.athlete_ids.has(user_id))
    })
  })
}

pub fn lists_never_change(before: State, after: State) -> Bool {
  after.lists.all_changes(before.lists, (id, old_list, new_list) => {
    if old_list is none { return is_opening(before, after, id) }
    new_list is none and not after.surveys.has(id)
  })
}

pub fn only_those_asked_answer(before: State, after: State) -> Bool {
  after.receipts.all_changes(before.receipts, (key, _, _) => before.is_asked(key.0, key.1))
}

fn is_opening(before: State, after: State, survey_id: Str) -> Bool {
  has_opened(after, survey_id) and not has_opened(before, survey_id)
}

fn has_opened(db: State, survey_id: Str) -> Bool {
  db.surveys.get(survey_id)?.stage is some(:open(_) | :closed(_))
}
