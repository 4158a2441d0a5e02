// What the server saves. Rows are held in memory, and each change is synced to a log on disk before
// the reply is sent. rules.stet has the rules that every change has to follow.
import time
import server/members
import server/private_rows { Private }
import server/saved_state
import server/store
import ../share/estimate { Estimate, HeadCount }
import ../share/joint { max_guests }
import ../share/names { Name, shown_name }
import ../share/plan { Plan }
import ./roles { Role }
import ./rules
import ./tally { Tally }

// These allow more than share/names.stet does, so that what earlier releases saved still opens.
pub type SavedUserName = Text where not it.is_blank() and it.char_count() <= 100
pub type SavedTeamName = Text where not it.is_blank() and it.char_count() <= 60

// Whoever has a team's code can ask to join it.
pub data Team { name: SavedTeamName, code: Text }

pub data TeamIndexes { code: store.Index<Text> }

pub TeamIndexes is store.Indexes<Text, Team> {
  fn add_keys(edit self, _id: Text, team: Team) { @code.add_unique(team.code) }
}

// A person's place on one team. It has nothing to do with their account's role.
pub type Standing = waiting | athlete | coach

// Anyone can choose any name, so coaches go by the address to tell who is asking to join.
// `request_id` is new each time that they ask, and sorts after earlier ones. It's empty for whoever
// started the team, or asked before those were kept.
pub data Membership { standing: Standing, email: Text, request_id: Text = "" }

pub data MembershipIndexes {
  person: store.Index<Text>,
  coaches: store.Index<Text>,
  athletes: store.Index<Text>,
}

pub MembershipIndexes is store.Indexes<(Text, Text), Membership> {
  fn add_keys(edit self, key: (Text, Text), membership: Membership) {
    @person.add(key.1)
    if membership.standing is :coach { @coaches.add(key.0) }
    if membership.standing is :athlete { @athletes.add(key.0) }
  }
}

pub type Stage = draft | open(deadline: Moment?) | closed(Outcome)

pub fn Stage.deadline(self) -> Moment? {
  if self is :open(deadline) { deadline } else { none }
}

// What a survey has published. `estimates` has one for each question, unless too few answered.
// So does `said_yes`, unless the survey closed before it was kept. A number that would give
// answers away is none.
pub data Outcome { closed_at: Moment, estimates: List<Estimate>, said_yes: List<HeadCount?> = [] }

// What a team has said to an invitation.
pub type Response = invited | accepted | declined

pub data Survey {
  team_id: Text,  // its host
  plan: Plan,
  stage: Stage = :draft,
  answer_count: HeadCount = 0,
  invitations: Map<Text, Response> = Map(),  // by team id, while it's a draft
  partners: List<Text> = [],                 // the teams that had accepted when it opened
}
  where invitations.size + partners.size <= max_guests
    and not invitations.has(team_id)
    and not partners.has(team_id)
    and if stage is :draft { partners.is_empty() } else { invitations.is_empty() }

pub fn Survey.is_joint(self) -> Bool { not @partners.is_empty() }

// The teams that take part, with the host first.
pub fn Survey.teams(self) -> List<Text> {
  claim every team_id: Text { result.has(team_id) == @has_team(team_id) }

  [copy @team_id] + @partners
}

pub fn Survey.has_team(self, team_id: Str) -> Bool { team_id == @team_id or @partners.has(team_id) }

// What a draft becomes. Any invitation that hasn't been accepted lapses.
pub fn Survey.opened(self, deadline: Moment?) -> Survey {
  claim every team_id: Text {
    result.partners.has(team_id) == (@invitations.get(team_id) == :accepted)
  }

  partners = @invitations.keys().filter(id => @invitations.get(id) == :accepted)
  Survey { ..self, stage: :open(deadline), invitations: Map(), partners }
}

// For when a draft is no longer what its invited teams were shown.
pub fn Survey.take_back_acceptances(edit self) {
  @invitations = Map.of(@invitations.keys(), id => {
    (copy id, if @invitations[id] is :declined { Response.declined } else { Response.invited })
  })
}

// The job that closes a survey may run late, so this looks at the deadline too.
pub fn Survey.is_open_at(self, now: Moment) -> Bool {
  claim result == match @stage {
    :open(none) => true
    :open(some(deadline)) => now < deadline
    :draft | :closed(_) => false
  }

  @stage is :open(deadline) and not (deadline is some(end) and end <= now)
}

pub data SurveyIndexes { team: store.Index<Text>, invited: store.Index<Text>, deadline: store.Due }

pub SurveyIndexes is store.Indexes<Text, Survey> {
  fn add_keys(edit self, _id: Text, survey: Survey) {
    claim every id: Text { @team.has(id) == (old @team.has(id) or survey.has_team(id)) }
    claim every id: Text {
      @invited.has(id) == (old @invited.has(id) or survey.invitations.has(id))
    }

    for team_id in survey.teams() { @team.add(team_id) }
    for team_id, _ in survey.invitations { @invited.add(team_id) }
    if survey.stage is :open(some(deadline)) { @deadline.add(deadline) }
  }
}

// Who a survey asks: its teams' athletes when it opened, by user id, with the names they had then.
// Only a joint survey has `squads`.
pub data AskedList { names: Map<Text, Text>, squads: List<Squad> = [] }

// One of a joint survey's teams, as it was when that opened.
pub data Squad { name: Text, athlete_ids: Set<Text> }

pub fn AskedList.teams_of(self, user_id: Str) -> List<Name> {
  @squads.filter_map(squad => {
    if squad.athlete_ids.has(user_id) { some(shown_name(squad.name)) } else { none }
  })
}

// True if this is a joint survey's list, and one of its teams has everyone on it. The rules have
// their own version, on purpose.
pub fn AskedList.is_all_one_squad(self) -> Bool {
  not @names.is_empty()
    and @squads.any(squad => @names.all((user_id, _) => squad.athlete_ids.has(user_id)))
}

// Says that someone has answered. It's empty on purpose, and doesn't even say when.
pub data Receipt {}

// How many teams and surveys someone made on the last day that they made any. The day is in UTC.
pub data Usage { day: time.Date, count: Int }

pub type State {
  pub names: store.Table<Text, SavedUserName> = store.Table(),                      // by user id
  pub teams: store.Table<Text, Team, store.InMemory, TeamIndexes> = store.Table(),  // by id

  // By team id and user id.
  pub memberships: store.Table<(Text, Text), Membership, store.InMemory, MembershipIndexes> =
    store.Table(),

  pub surveys: store.Table<Text, Survey, store.InMemory, SurveyIndexes> = store.Table(),  // by id
  pub lists: store.Table<Text, AskedList> = store.Table(),  // by survey id, once it has opened
  pub receipts: store.Table<(Text, Text), Receipt> = store.Table(),  // by survey id and user id

  // By survey id, which is also the owner, so no person can read one.
  pub tallies: store.Table<Text, Private<Tally>> = store.Table(),

  usage: store.Table<Text, Usage> = store.Table(),  // by user id
}

pub State is store.Tables

pub fn State.name_of(self, user_id: Str) -> Name { shown_name(@names.get(user_id) else "") }

pub fn State.team_name(self, team_id: Str) -> Name {
  claim @is_name_of_team(team_id, result)

  shown_name(@teams.get(team_id)?.name else panic("a survey only names teams that exist"))
}

pub spec fn State.is_name_of_team(self, team_id: Str, name: Str) -> Bool {
  @teams.row(team_id) is some(team) and name == shown_name(team.name)
}

pub fn State.standing(self, team_id: Str, user_id: Str) -> Standing? {
  // The rules and the code both call this, so only this claim would notice a mistake in it.
  claim result == @memberships.row((team_id, user_id))?.standing

  @memberships.get((team_id, user_id))?.standing
}

// Whoever coaches any of a survey's teams is a coach to it, even if they're an athlete on another.
pub fn State.standing_in(self, survey: Survey, user_id: Str) -> Standing? {
  // The rules and the code both call this, so only this claim would notice a mistake in it.
  spec coaches = any id: Text { survey.has_team(id) and @standing(id, user_id) == :coach }
  spec plays = any id: Text { survey.has_team(id) and @standing(id, user_id) == :athlete }
  claim result
    == if coaches { some(Standing.coach) } else if plays { some(Standing.athlete) } else { none }

  teams = survey.teams()
  if teams.any(id => @standing(id, user_id) == :coach) { return :coach }
  if teams.any(id => @standing(id, user_id) == :athlete) { :athlete } else { none }
}

pub fn State.has_coach(self, team_id: Str) -> Bool {
  // This checks the index, which the rules and the code both rely on.
  claim result == any user_id: Text { @standing(team_id, user_id) == :coach }

  @memberships.count_by(it => it.coaches, team_id) > 0
}

pub fn State.athlete_count(self, team_id: Str) -> HeadCount {
  @memberships.count_by(it => it.athletes, team_id)
}

// The list that a survey of these teams would get if it opened now.
pub fn State.athletes(self, survey: Survey) -> AskedList {
  // The rules and the code both call this, so only this claim would notice a mistake in it.
  claim every user_id: Text {
    result.names.get(user_id)
      == if @standing_in(survey, user_id) == :athlete { some(@name_of(user_id)) } else { none }
  }

  claim result.squads.size == if survey.is_joint() { survey.teams().size } else { 0 }
  claim every i, squad in result.squads { @is_squad_of(survey.teams()[i], squad) }

  teams = survey.teams()
  coaches = Set.of(@people_on(teams, :coach))
  asked = @people_on(teams, :athlete).filter(user_id => not coaches.has(user_id))
  AskedList {
    names: Map.of(asked, user_id => (copy user_id, @name_of(user_id))),
    squads: if survey.is_joint() { teams.map(id => @squad(id)) } else { [] },
  }
}

// Someone who is on several of the teams comes once for each.
fn State.people_on(self, team_ids: [Text], standing: Standing) -> List<Text> {
  require standing is not :waiting
  claim every user_id: Text {
    result.has(user_id) == any id in team_ids { @standing(id, user_id) == standing }
  }

  var found = List<Text>()
  for at, id in team_ids {
    invariant every user_id: Text {
      found.has(user_id) == any i in 0..at { @standing(team_ids[i], user_id) == standing }
    }

    found += if standing is :coach { @coach_ids(id) } else { @athlete_ids(id) }
  }

  found
}

fn State.coach_ids(self, team_id: Str) -> List<Text> {
  claim every user_id: Text {
    result.has(user_id) == (@standing(team_id, user_id) == :coach)
  }

  @memberships.all_with_key(it => it.coaches, team_id).keys().map(key => copy key.1)
}

fn State.athlete_ids(self, team_id: Str) -> List<Text> {
  claim every user_id: Text {
    result.has(user_id) == (@standing(team_id, user_id) == :athlete)
  }

  @memberships.all_with_key(it => it.athletes, team_id).keys().map(key => copy key.1)
}

spec fn State.is_squad_of(self, team_id: Str, squad: Squad) -> Bool {
  @is_name_of_team(team_id, squad.name) and every user_id: Text {
    squad.athlete_ids.has(user_id) == (@standing(team_id, user_id) == :athlete)
  }
}

fn State.squad(self, team_id: Str) -> Squad {
  claim @is_squad_of(team_id, result)

  Squad { name: @team_name(team_id), athlete_ids: Set.of(@athlete_ids(team_id)) }
}

pub fn State.is_asked(self, survey_id: Str, user_id: Str) -> Bool {
  claim result == (@lists.row(survey_id) is some(list) and list.names.has(user_id))

  @lists.read(survey_id, list => list.names.has(user_id)) == true
}

pub fn State.remove_invitations_to(edit self, team_id: Str) {
  for (id, draft) in @surveys.all_with_key(it => it.invited, team_id).to_list() {
    invariant every other: Text { @surveys.row(other)?.stage == old @surveys.row(other)?.stage }

    var survey = copy draft
    survey.invitations.swap_remove(team_id)
    @surveys.put(id, survey)
  }

  if @surveys.count_by(it => it.invited, team_id) > 0 { panic("each was in the index") }
}

pub const database = saved_state.Database<State>.new()

// Users sign in with an email address that they've shown is theirs. Their session is in a cookie.
pub const store_options: saved_state.Options = saved_state.Options {
  members: members.Options {
    token_transport: :cookie,
    names: :confirmed_emails,
    top_role: Role.admin.rank(),  // so that an admin who leaves can be removed by another
  },

  // Until they're erased, the store's files have each version of a tally, beside the receipt that
  // was saved with it. README.md promises this time, and traces.tests searches the files after it.
  erase_within: 15m,

  // Each change's reply is kept on disk for a day, and may hold a whole survey.
  max_idempotency_keys_per_caller: 2_000,
}

pub State is saved_state.Stored {
  keeps_members = true
  keeps_jobs = true
  staff_role = Role.staff.rank()  // The lowest rank for an export that takes `Staff`.

  // Counting here covers every mutation. Deleting gives nothing back.
  fn add_to_change(before: State, edit after: State, edit tx: saved_state.Tx) {
    made = max(0, after.teams.size() - before.teams.size())
      + max(0, after.surveys.size() - before.surveys.size())
    if made == 0 { return }
    day = time.date(tx.now)
    earlier = if after.usage.get(tx.user_id) is some(used) and used.day == day {
      used.count
    } else {
      0
    }

    after.usage.put(tx.user_id, Usage { day, count: earlier + made })
  }

  // This runs after every change, whichever mutation, job or sign-up made it. If a rule is broken,
  // nothing is saved. `proved require` has the prover show that no change can break one.
  fn rules(before: State, after: State, edit tx: saved_state.Tx) {
    // A new table won't compile until it's listed here, as a reminder to give it a rule.
    State {
      names,
      teams: _,
      memberships: _,
      surveys: _,
      lists: _,
      receipts: _,
      tallies: _,
      usage,
    } = after

    only_own_name = names.all_changes(before.names, (member_id, _, _) => member_id == tx.user_id)
    tx.guard_rule(
      "only staff can set someone else's name",
      only_own_name or tx.role >= Role.staff.rank(),
    )

    // Anyone can create an account, and these rows are held in memory.
    tx.guard_rule(
      "nobody makes more than 100 teams and surveys in a day",
      usage.all_new_values(before.usage, used => used.count, count => count <= 100),
      message: "You can start 100 teams and surveys a day. Please try again tomorrow.",
    )

    kept_teams = tx.keeps_rule(
      "only its coaches change a team",
      rules.only_coaches_change_teams(before, after, tx.user_id),
    )
    proved require kept_teams

    kept_members = tx.keeps_rule(
      "only its coaches decide who is on a team",
      rules.only_coaches_choose_members(before, after, tx.user_id),
    )
    proved require kept_members

    kept_coach = tx.keeps_rule("a team always has a coach", rules.teams_have_coaches(before, after))
    proved require kept_coach

    kept_surveys = tx.keeps_rule(
      "only a team's coaches run its surveys",
      rules.only_coaches_run_surveys(before, after, tx.user_id, tx.now),
    )
    proved require kept_surveys

    kept_consent = tx.keeps_rule(
      "only a team's coaches accept for it, and only the draft as it stands",
      rules.acceptances_are_for_the_draft_as_it_stands(before, after, tx.user_id),
    )
    proved require kept_consent

    kept_partners = tx.keeps_rule(
      "a survey opens to the teams that accepted it, and neither they nor it then change",
      rules.only_teams_that_accepted_take_part(before, after),
    )
    proved require kept_partners

    kept_once = tx.keeps_rule(
      "each athlete answers once, while the survey is open",
      rules.athletes_answer_once(before, after, tx.user_id, tx.now),
    )
    proved require kept_once

    kept_counts = tx.keeps_rule(
      "each answer is counted once, and nothing else is",
      rules.only_answers_are_counted(before, after, tx.user_id),
    )
    proved require kept_counts

    kept_odds = tx.keeps_rule(
      "the odds and the questions can't change after the first answer",
      rules.answered_plans_are_locked(before, after),
    )
    proved require kept_odds

    kept_closed = tx.keeps_rule(
      "a closed survey never reopens or changes",
      rules.closed_surveys_are_final(before, after),
    )
    proved require kept_closed

    kept_estimates = tx.keeps_rule(
      "closing gives estimates to twelve or more, and deletes the totals",
      rules.only_large_groups_get_estimates(before, after),
    )
    proved require kept_estimates

    kept_figures = tx.keeps_rule(
      "each estimate comes from its question's total and the survey's die",
      rules.estimates_come_from_totals(before, after),
    )
    proved require kept_figures

    kept_yeses = tx.keeps_rule(
      "closing keeps each number of yeses exactly, unless it would give answers away",
      rules.only_safe_totals_are_kept(before, after),
    )
    proved require kept_yeses

    kept_totals = tx.keeps_rule(
      "an answer adds one or nothing to each total",
      rules.answers_add_at_most_one(before, after),
    )
    proved require kept_totals

    kept_drafts = tx.keeps_rule(
      "a survey that has answers never goes back to a draft",
      rules.drafts_have_no_answers(before, after),
    )
    proved require kept_drafts

    kept_deadlines = tx.keeps_rule(
      "a closing time that has passed can't be moved",
      rules.passed_deadlines_are_final(before, after, tx.now),
    )
    proved require kept_deadlines

    kept_lists = tx.keeps_rule(
      "a survey's list is its teams' athletes when it opens",
      rules.opening_lists_the_athletes(before, after),
    )
    proved require kept_lists

    kept_fixed = tx.keeps_rule(
      "a survey's list never changes, and only goes when the survey does",
      rules.lists_never_change(before, after),
    )
    proved require kept_fixed

    kept_joint = tx.keeps_rule(
      "a joint survey doesn't open to just one team's athletes",
      rules.joint_lists_go_beyond_each_team(before, after),
    )
    proved require kept_joint

    kept_asked = tx.keeps_rule(
      "only those on a survey's list answer it",
      rules.only_those_asked_answer(before, after),
    )
    proved require kept_asked

    kept_results = tx.keeps_rule(
      "a team that has surveys isn't deleted",
      rules.teams_outlast_their_surveys(before, after),
    )
    proved require kept_results

    kept_invitations = tx.keeps_rule(
      "a team's invitations go when it does",
      rules.invitations_go_with_their_team(before, after),
    )
    proved require kept_invitations
  }
}
