// Helpers that set up a team for a scene, and run its surveys.
import calls { ExportCall, Seen }
import server/scenarios { TestClient }
import ../share/die { Die, usual_die }
import ../share/plan { Plan, Question }
import ./access { Offer }
import ./account { joined, signed_in }
import ./answers
import ./home
import ./invitations
import ./roster
import ./surveys { Opening, ShownSurvey }
import ./teams

// A team, and its first coach.
pub data Club { id: Text, coach: TestClient }

pub fn new_club(name: Str = "Otters", coach_name: Str = "kim") -> Club {
  coach = joined(coach_name)
  Club { id: coach.send(Server.teams.start(name)), coach }
}

// A coach's first team, in a scene that starts on saved data.
pub fn saved_club(coach_name: Str) -> Club {
  coach = signed_in(coach_name)
  Club { id: coach.send(Server.home.overview()).teams[0].id, coach }
}

// A second team with the same coach.
pub fn Club.start_another(self, name: Str) -> Club {
  Club { id: @coach.send(Server.teams.start(name)), coach: @coach }
}

pub fn Club.code(self) -> Text { @coach.send(Server.teams.details(@id)).code else never }

pub fn Club.id_of(self, name: Str) -> Text {
  copy (@coach.send(Server.roster.list(@id)).first_where(it => it.name == name) else never).id
}

pub fn Club.add_newcomer(self, name: Str) -> TestClient {
  newcomer = joined(name)
  newcomer.send(Server.roster.ask_to_join(@code()))
  newcomer
}

pub fn Club.add_athlete(self, name: Str) -> TestClient {
  athlete = @add_newcomer(name)
  @coach.send(Server.roster.let_in(@id, [@id_of(name)]))
  athlete
}

pub fn Club.add_athletes(self, count: Int, prefix: Str = "athlete") -> List<TestClient> {
  List.filled_by(count, number => @add_athlete("{prefix}{number}"))
}

// For someone who already has an account.
pub fn Club.admit(self, person: TestClient, name: Str) {
  person.send(Server.roster.ask_to_join(@code()))
  @coach.send(Server.roster.let_in(@id, [@id_of(name)]))
}

pub fn Club.add_coach(self, name: Str) -> TestClient {
  assistant = @add_athlete(name)
  @coach.send(Server.roster.make_coach(@id, @id_of(name)))
  assistant
}

pub fn plan_with(texts: [Str], die: Die = usual_die, title: Str = "Check-in") -> Plan {
  Plan { title, questions: List.filled_by(texts.size, id => Question { id, text: texts[id] }), die }
}

pub fn Club.add_draft(self, plan: Plan) -> Text { @coach.send(Server.surveys.create(@id, plan)) }

pub fn Club.invite(self, id: Str, guest: Club) {
  @coach.send(Server.invitations.send(id, guest.code()))
}

pub fn Club.offer(self, id: Str) -> Seen<Offer> {
  Seen.of(@coach.send(Server.invitations.one(@id, id)).offer)
}

pub fn Club.accept(self, id: Str) { @coach.send(Server.invitations.accept(@id, id, @offer(id))) }

pub fn Club.decline(self, id: Str) { @coach.send(Server.invitations.decline(@id, id)) }

// Each team that a draft invites, as in "Seals invited".
pub fn Club.guests(self, id: Str) -> List<Text> {
  @survey(id).guests.map(guest => "{guest.team.name} {guest.response.name}")
}

pub fn Club.opening(self, id: Str) -> Seen<Opening> {
  Seen.of(@coach.send(Server.surveys.opening(id)))
}

// Returns a draft that each of `partners` has accepted.
pub fn Club.add_joint_draft(self, plan: Plan, partners: [Club]) -> Text {
  id = @add_draft(plan)
  for partner in partners { @invite(id, partner) }
  for partner in partners { partner.accept(id) }
  id
}

pub fn Club.open(self, id: Str, deadline: Moment? = none) {
  @coach.send(Server.surveys.open(id, @opening(id), deadline))
}

pub fn Club.add_open_survey(self, plan: Plan, partners: [Club] = []) -> Text {
  id = @add_joint_draft(plan, partners)
  @open(id)
  id
}

// The survey as the coach sees it.
pub fn Club.survey(self, id: Str) -> ShownSurvey { @coach.send(Server.surveys.one(id)) }

// An open survey's list, as in "ann" or, on a joint one, "ann Otters Seals".
pub fn Club.listed(self, id: Str) -> List<Text> {
  @coach.send(Server.surveys.asked_names(id))
    .map(person => ([copy person.name] + person.teams).join(" "))
}

pub fn answer(id: Str, plan: Plan, yeses: [Bool]) -> ExportCall<()> {
  Server.answers.send(id, Seen.of(plan), yeses.map(is_yes => if is_yes { 1 } else { 0 }))
}

// Has them all answer, so that each question gets its number of yeses.
pub fn answer_together(athletes: [TestClient], id: Str, plan: Plan, yes_counts: [Int]) {
  for i, athlete in athletes {
    athlete.send(answer(id, plan, yes_counts.map(count => i < count)))
  }
}
