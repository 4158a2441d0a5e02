// What the server saves, and how to look it up. Rows are held in memory, and each change is synced
// to a log on disk before the reply is sent. rules.stet has the rules that every change has to
// follow.
import time
import server/private_rows { Private }
import server/store
import ../share/estimate { Estimate, HeadCount }
import ../share/joint { max_guests }
import ../share/names { Name, shown_name }
import ../share/plan { Plan }
import ../share/stage { Stage }
import ./tally { Tally }

part state/each_change, state/lists, state/settings

// These allow more than share/names.stet does, so that what earlier releases saved still opens.
pub type SavedUserName = Text where not it.is_blank() and it.char_count() <= 100
pub type SavedTeamName = Text where not it.is_blank() and it.char_count() <= 60

// Whoever has a team's code can ask to join it.
pub data Team { name: SavedTeamName, code: Text }

pub data TeamIndexes { code: store.Index<Text> }

pub TeamIndexes is store.Indexes<Text, Team> {
  fn add_keys(edit self, _id: Text, team: Team) { @code.add_unique(team.code) }
}

// A person's place on one team. It has nothing to do with their account's role.
pub type Standing = waiting | athlete | coach

// Anyone can choose any name, so coaches go by the address to tell who is asking to join.
// `request_id` is new each time that they ask, and sorts after earlier ones. It's empty for whoever
// started the team, or asked before those were kept.
pub data Membership { standing: Standing, email: Text, request_id: Text = "" }

pub data MembershipIndexes {
  person: store.Index<Text>,
  coaches: store.Index<Text>,
  athletes: store.Index<Text>,
}

pub MembershipIndexes is store.Indexes<(Text, Text), Membership> {
  fn add_keys(edit self, key: (Text, Text), membership: Membership) {
    @person.add(key.1)
    if membership.standing is :coach { @coaches.add(key.0) }
    if membership.standing is :athlete { @athletes.add(key.0) }
  }
}

// What a team has said to an invitation.
pub type Response = invited | accepted | declined

// These words are saved or sent, so they can't be renamed, though several look alike.
// - The *host* is the team that wrote a survey. That's `Survey.team_id`, whereas
//   `ShownSurvey.team_id` is the reader's own team, which needn't be the host.
// - A *guest* is a team that a draft invites, however it has replied. The guests are saved as
//   `Survey.invitations`, and the host's coaches are sent them as `guests`.
// - `Offer.others` are the guests too, as one of them sees the rest: without their replies.
// - The *partners* are the guests that had accepted when it opened. A survey has no guests from
//   then on, and it's *joint* if it has partners.
// - Its *teams* are the host and the partners. A *squad* is one of them as it was at opening.
// - An `Invitation` is a draft as a guest's coach sees it. The query `roster.invitation` has
//   nothing to do with that, and gives what a team's link shows. Nor has `people.invite`, which
//   adds an account.
pub data Survey {
  team_id: Text,
  plan: Plan,
  stage: Stage = :draft,
  answer_count: HeadCount = 0,
  invitations: Map<Text, Response> = Map(),  // by team id
  partners: List<Text> = [],
}
  where invitations.size + partners.size <= max_guests
    and not invitations.has(team_id)
    and not partners.has(team_id)
    and if stage is :draft { partners.is_empty() } else { invitations.is_empty() }

pub fn Survey.is_joint(self) -> Bool { not @partners.is_empty() }

// The teams that take part, with the host first.
pub fn Survey.teams(self) -> List<Text> {
  claim every team_id: Text { result.has(team_id) == @has_team(team_id) }

  [copy @team_id] + @partners
}

pub fn Survey.has_team(self, team_id: Str) -> Bool { team_id == @team_id or @partners.has(team_id) }

// What a draft becomes. Any invitation that hasn't been accepted lapses.
pub fn Survey.opened(self, deadline: Moment?) -> Survey {
  claim every team_id: Text {
    result.partners.has(team_id) == (@invitations.get(team_id) == :accepted)
  }

  partners = @invitations.keys().filter(id => @invitations.get(id) == :accepted)
  Survey { ..self, stage: :open(deadline), invitations: Map(), partners }
}

// For when a draft is no longer what its invited teams were shown.
pub fn Survey.take_back_acceptances(edit self) {
  @invitations = Map.of(@invitations.keys(), id => {
    (copy id, if @invitations[id] is :declined { Response.declined } else { Response.invited })
  })
}

// The job that closes a survey may run late, so this looks at the deadline too.
pub fn Survey.is_open_at(self, now: Moment) -> Bool {
  claim result == match @stage {
    :open(none) => true
    :open(some(deadline)) => now < deadline
    :draft | :closed(_) => false
  }

  @stage is :open(deadline) and not (deadline is some(end) and end <= now)
}

pub data SurveyIndexes { team: store.Index<Text>, invited: store.Index<Text>, deadline: store.Due }

pub SurveyIndexes is store.Indexes<Text, Survey> {
  fn add_keys(edit self, _id: Text, survey: Survey) {
    claim every id: Text { @team.has(id) == (old @team.has(id) or survey.has_team(id)) }
    claim every id: Text {
      @invited.has(id) == (old @invited.has(id) or survey.invitations.has(id))
    }

    for team_id in survey.teams() { @team.add(team_id) }
    for team_id, _ in survey.invitations { @invited.add(team_id) }
    if survey.stage is :open(some(deadline)) { @deadline.add(deadline) }
  }
}

// Who a survey asks: its teams' athletes when it opened, by user id, with the names they had then.
// Only a joint survey has `squads`.
pub data AskedList { names: Map<Text, Text>, squads: List<Squad> = [] }

// One of a joint survey's teams, as it was when that opened.
pub data Squad { name: Text, athlete_ids: Set<Text> }

pub fn AskedList.teams_of(self, user_id: Str) -> List<Name> {
  @squads.filter_map(squad => {
    if squad.athlete_ids.has(user_id) { some(shown_name(squad.name)) } else { none }
  })
}

// True if this is a joint survey's list, and one of its teams has everyone on it. The rules have
// their own version, on purpose.
pub fn AskedList.is_all_one_squad(self) -> Bool {
  not @names.is_empty()
    and @squads.any(squad => @names.all((user_id, _) => squad.athlete_ids.has(user_id)))
}

// Says that someone has answered. It's empty on purpose, and doesn't even say when.
pub data Receipt {}

// How many teams and surveys someone made on the last day that they made any. The day is in UTC.
pub data Usage { day: time.Date, count: Int }

pub type State {
  pub names: store.Table<Text, SavedUserName> = store.Table(),                      // by user id
  pub teams: store.Table<Text, Team, store.InMemory, TeamIndexes> = store.Table(),  // by id

  // By team id and user id.
  pub memberships: store.Table<(Text, Text), Membership, store.InMemory, MembershipIndexes> =
    store.Table(),

  pub surveys: store.Table<Text, Survey, store.InMemory, SurveyIndexes> = store.Table(),  // by id
  pub lists: store.Table<Text, AskedList> = store.Table(),  // by survey id, once it has opened
  pub receipts: store.Table<(Text, Text), Receipt> = store.Table(),  // by survey id and user id

  // By survey id, which is also the owner, so no person can read one.
  pub tallies: store.Table<Text, Private<Tally>> = store.Table(),

  usage: store.Table<Text, Usage> = store.Table(),  // by user id
}

pub State is store.Tables

pub fn State.name_of(self, user_id: Str) -> Name { shown_name(@names.get(user_id) else "") }

pub fn State.team_name(self, team_id: Str) -> Name {
  claim @is_name_of_team(team_id, result)

  team = @teams.get(team_id) else panic("a team outlasts its members, surveys and invitations")
  shown_name(team.name)
}

pub spec fn State.is_name_of_team(self, team_id: Str, name: Str) -> Bool {
  @teams.row(team_id) is some(team) and name == shown_name(team.name)
}

pub fn State.standing(self, team_id: Str, user_id: Str) -> Standing? {
  // The rules and the code both call this, so only this claim would notice a mistake in it.
  claim result == @memberships.row((team_id, user_id))?.standing

  @memberships.get((team_id, user_id))?.standing
}

// Whoever coaches any of a survey's teams is a coach to it, even if they're an athlete on another.
pub fn State.standing_in(self, survey: Survey, user_id: Str) -> Standing? {
  // The rules and the code both call this, so only this claim would notice a mistake in it.
  spec coaches = any id: Text { survey.has_team(id) and @standing(id, user_id) == :coach }
  spec plays = any id: Text { survey.has_team(id) and @standing(id, user_id) == :athlete }
  claim result
    == if coaches { some(Standing.coach) } else if plays { some(Standing.athlete) } else { none }

  teams = survey.teams()
  if teams.any(id => @standing(id, user_id) == :coach) { return :coach }
  if teams.any(id => @standing(id, user_id) == :athlete) { :athlete } else { none }
}

pub fn State.has_coach(self, team_id: Str) -> Bool {
  // This checks the index, which the rules and the code both rely on.
  claim result == any user_id: Text { @standing(team_id, user_id) == :coach }

  @memberships.count_by(it => it.coaches, team_id) > 0
}

pub fn State.athlete_count(self, team_id: Str) -> HeadCount {
  @memberships.count_by(it => it.athletes, team_id)
}

pub fn State.is_asked(self, survey_id: Str, user_id: Str) -> Bool {
  claim result == (@lists.row(survey_id) is some(list) and list.names.has(user_id))

  @lists.read(survey_id, list => list.names.has(user_id)) == true
}

pub fn State.remove_invitations_to(edit self, team_id: Str) {
  for (id, draft) in @surveys.all_with_key(it => it.invited, team_id).to_list() {
    invariant every other: Text { @surveys.row(other)?.stage == old @surveys.row(other)?.stage }

    var survey = copy draft
    survey.invitations.swap_remove(team_id)
    @surveys.put(id, survey)
  }

  if @surveys.count_by(it => it.invited, team_id) > 0 { panic("each was in the index") }
}
