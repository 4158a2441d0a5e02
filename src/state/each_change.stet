// What the store does with every change: it counts what the user has made, and applies the rules.
part of state

import server/saved_state
import ../roles { Role }
import ../rules

pub State is saved_state.Stored {
  keeps_members = true
  keeps_jobs = true
  staff_role = Role.staff.rank()  // The lowest rank for an export that takes `Staff`.

  // Counting here covers every mutation. Deleting gives nothing back.
  fn add_to_change(before: State, edit after: State, edit tx: saved_state.Tx) {
    made = max(0, after.teams.size() - before.teams.size())
      + max(0, after.surveys.size() - before.surveys.size())
    if made == 0 { return }
    day = time.date(tx.now)
    earlier = if after.usage.get(tx.user_id) is some(used) and used.day == day {
      used.count
    } else {
      0
    }

    after.usage.put(tx.user_id, Usage { day, count: earlier + made })
  }

  // This runs after every change, whichever mutation, job or sign-up made it. If a rule is broken,
  // nothing is saved. `proved require` has the prover show that no change can break one. Those
  // that are proved come in the same order, and under the same headings, as in rules.stet. Only the
  // first that's broken is reported, and the proofs are quicker in some orders than in others.
  fn rules(before: State, after: State, edit tx: saved_state.Tx) {
    // A new table won't compile until it's listed here, as a reminder to give it a rule.
    State {
      names,
      teams: _,
      memberships: _,
      surveys: _,
      lists: _,
      receipts: _,
      tallies: _,
      usage,
    } = after

    only_own_name = names.all_changes(before.names, (member_id, _, _) => member_id == tx.user_id)
    tx.guard_rule(
      "only staff can set someone else's name",
      only_own_name or tx.role >= Role.staff.rank(),
    )

    // Anyone can create an account, and these rows are held in memory.
    tx.guard_rule(
      "nobody makes more than 100 teams and surveys in a day",
      usage.all_new_values(before.usage, used => used.count, count => count <= 100),
      message: "You can start 100 teams and surveys a day. Please try again tomorrow.",
    )

    // ## Teams

    kept_teams = tx.keeps_rule(
      "only its coaches change a team",
      rules.only_coaches_change_teams(before, after, tx.user_id),
    )
    proved require kept_teams

    kept_members = tx.keeps_rule(
      "only its coaches decide who is on a team",
      rules.only_coaches_choose_members(before, after, tx.user_id),
    )
    proved require kept_members

    kept_coach = tx.keeps_rule("a team always has a coach", rules.teams_have_coaches(before, after))
    proved require kept_coach

    kept_teams_with_surveys = tx.keeps_rule(
      "a team that has surveys isn't deleted",
      rules.teams_outlast_their_surveys(before, after),
    )
    proved require kept_teams_with_surveys

    kept_invitations = tx.keeps_rule(
      "a team's invitations go when it does",
      rules.invitations_go_with_their_team(before, after),
    )
    proved require kept_invitations

    // ## Who runs a survey

    kept_surveys = tx.keeps_rule(
      "only a team's coaches run its surveys",
      rules.only_coaches_run_surveys(before, after, tx.user_id, tx.now),
    )
    proved require kept_surveys

    kept_acceptances = tx.keeps_rule(
      "only a team's coaches accept for it, and only the draft as it stands",
      rules.acceptances_are_for_the_draft_as_it_stands(before, after, tx.user_id),
    )
    proved require kept_acceptances

    kept_partners = tx.keeps_rule(
      "a survey opens to the teams that accepted it, and neither they nor it then change",
      rules.only_teams_that_accepted_take_part(before, after),
    )
    proved require kept_partners

    // ## Answers

    kept_receipts = tx.keeps_rule(
      "each athlete answers once, while the survey is open",
      rules.athletes_answer_once(before, after, tx.user_id, tx.now),
    )
    proved require kept_receipts

    kept_counts = tx.keeps_rule(
      "each answer is counted once, and nothing else is",
      rules.only_answers_are_counted(before, after, tx.user_id),
    )
    proved require kept_counts

    // ## What can no longer change

    kept_plans = tx.keeps_rule(
      "the odds and the questions can't change after the first answer",
      rules.answered_plans_are_locked(before, after),
    )
    proved require kept_plans

    kept_drafts = tx.keeps_rule(
      "a survey that has answers never goes back to a draft",
      rules.drafts_have_no_answers(before, after),
    )
    proved require kept_drafts

    kept_deadlines = tx.keeps_rule(
      "a closing time that has passed can't be moved",
      rules.passed_deadlines_are_final(before, after, tx.now),
    )
    proved require kept_deadlines

    kept_closed_surveys = tx.keeps_rule(
      "a closed survey never reopens or changes",
      rules.closed_surveys_are_final(before, after),
    )
    proved require kept_closed_surveys

    // ## Results, and the totals that they come from

    kept_group_size = tx.keeps_rule(
      "closing gives estimates to twelve or more, and deletes the totals",
      rules.only_large_groups_get_estimates(before, after),
    )
    proved require kept_group_size

    kept_estimates = tx.keeps_rule(
      "each estimate comes from its question's total and the survey's die",
      rules.estimates_come_from_totals(before, after),
    )
    proved require kept_estimates

    kept_said_yes = tx.keeps_rule(
      "closing keeps each number of yeses exactly, unless it would give answers away",
      rules.only_safe_totals_are_kept(before, after),
    )
    proved require kept_said_yes

    kept_totals = tx.keeps_rule(
      "an answer adds one or nothing to each total",
      rules.answers_add_at_most_one(before, after),
    )
    proved require kept_totals

    // ## Who is asked

    kept_new_lists = tx.keeps_rule(
      "a survey's list is its teams' athletes when it opens",
      rules.opening_lists_the_athletes(before, after),
    )
    proved require kept_new_lists

    kept_joint_lists = tx.keeps_rule(
      "a joint survey doesn't open to just one team's athletes",
      rules.joint_lists_go_beyond_each_team(before, after),
    )
    proved require kept_joint_lists

    kept_old_lists = tx.keeps_rule(
      "a survey's list never changes, and only goes when the survey does",
      rules.lists_never_change(before, after),
    )
    proved require kept_old_lists

    kept_to_the_list = tx.keeps_rule(
      "only those on a survey's list answer it",
      rules.only_those_asked_answer(before, after),
    )
    proved require kept_to_the_list
  }
}
