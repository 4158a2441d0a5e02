// Compares the server with a plain model of a joint survey, whatever its teams and people do.
import calls { Edit }
import server/scenarios { TestClient, kill, start }
import ../share/plan { Plan }
import ./account { joined }
import ./club { Club, answer, new_club, plan_with }
import ./main { play }
import ./home
import ./invitations
import ./roster
import ./state { Response, Standing }
import ./surveys

with scenarios

type Side = otters | seals | terns
type Person = ann | bea | cy | dee

type Step =
  | invite(Side)
  | drop(Side)
  | accept(Side)
  | decline(Side)
  | reword
  | admit(Person, Side)
  | promote(Person, Side)
  | leave(Person, Side)
  | answer(Person)
  | restart

type Steps = List<Step> where it.size <= 12

// The Otters host it.
data Model {
  standings: Map<(Person, Side), Standing> = Map(),
  responses: Map<Side, Response> = Map(),
  taking_part: List<Side> = [],  // empty until it opens
  listed: Map<Person, List<Side>> = Map(),
  answered: List<Person> = [],
}

fn Model.sides(self, person: Person, standing: Standing) -> List<Side> {
  @taking_part.filter(side => @standings.get((person, side)) == standing)
}

fn Model.is_only_athlete(self, person: Person) -> Bool {
  not @sides(person, :athlete).is_empty() and @sides(person, :coach).is_empty()
}

fn Model.opened(self) -> Model {
  taking_part = Side.all.filter(side => side is :otters or @responses.get(side) == :accepted)
  var opened = Model { ..self, taking_part, responses: Map() }
  for person in Person.all {
    if opened.is_only_athlete(person) { opened.listed[person] = opened.sides(person, :athlete) }
  }

  opened
}

fn Model.is_joint_for_one_team(self) -> Bool {
  @taking_part.size > 1
    and not @listed.is_empty()
    and @taking_part.any(side => @listed.all((_, sides) => sides.has(side)))
}

fn Model.take_back(edit self) {
  for side in Side.all {
    if @responses.get(side) == :accepted { @responses[side] = :invited }
  }
}

// Returns false if the step should be refused.
fn Model.apply(edit self, step: Step) -> Bool {
  is_draft = @taking_part.is_empty()
  match step {
    :invite(side) => {
      if not is_draft or side is :otters or @responses.has(side) { return false }
      @take_back()
      @responses[side] = :invited
    }
    :drop(side) => {
      if not is_draft { return false }
      @responses.swap_remove(side)
    }
    :accept(side) | :decline(side) => {
      if @responses.get(side) is none | some(:declined) { return false }
      @responses[side] = if step is :accept(_) { :accepted } else { :declined }
    }
    :reword => {
      if @taking_part.size > 1 or not @answered.is_empty() { return false }
      @take_back()
    }
    :admit(person, side) => _ = @standings.get_or_insert((person, side), :athlete)
    :promote(person, side) => @standings[(person, side)] = :coach
    :leave(person, side) => @standings.swap_remove((person, side))
    :answer(person) => {
      if not @listed.has(person) or not @is_only_athlete(person) or @answered.has(person) {
        return false
      }

      @answered.push(person)
    }
    :restart => {}
  }

  true
}

fn Model.may_see(self, person: Person) -> Bool {
  if @taking_part.is_empty() { return @standings.get((person, :otters)) == :coach }
  @taking_part.any(side => @standings.has((person, side)))
}

fn Model.list(self) -> List<Text> {
  @listed.map((person, sides) => {
    labels = if @taking_part.size > 1 { sides.map(side => Text(side.name)) } else { [] }
    ([Text(person.name)] + labels).join(" ")
  })
}

// These come first, so that most runs have a joint survey with someone on two of its teams.
const first_steps: List<Step> = [
  :admit(:ann, :otters), :admit(:ann, :seals), :admit(:bea, :seals), :admit(:cy, :terns),
  :admit(:dee, :otters), :invite(:seals), :invite(:terns), :accept(:seals),
]

test "whatever its teams and people do, a survey asks and shows what the model says" (
  before: Steps,
  after: Steps,
) {
  set_time_limit(2m)
  play(() => {
    clubs = Side.all.map(side => new_club(side.name, "coach-of-{side.name}"))
    (host, clients) = (copy clubs[0], Person.all.map(person => joined(person.name)))
    id = host.add_draft(plan_with(["Hurt?"]))
    var model = Model {}
    for number, step in first_steps
        + before
        + after
        + Person.all.map(person => Step.answer(person)) {
      if number == first_steps.size + before.size {
        opened = model.opened()
        expect host.opening(id).value.athlete_count == opened.listed.size
        reply = host.coach.post_call(Server.surveys.open(id, host.opening(id)))
        expect reply.status() == if opened.is_joint_for_one_team() { 400 } else { 200 }
        if not opened.is_joint_for_one_team() { model = opened }
      }

      plan = copy host.survey(id).plan
      expect take_step(step, clubs, clients, id, plan) == model.apply(step)

      shown = host.survey(id)
      expect host.guests(id).sorted()
        == model.responses.map((side, said) => "{side.name} {said.name}").sorted()
      expect host.listed(id) == model.list() and shown.answer_count == model.answered.size
      for person in Person.all {
        client = clients[Int(person)]
        expect (client.post_call(Server.surveys.one(id)).status() == 200) == model.may_see(person)
        is_at_home = shown.stage is :open(_) and model.may_see(person)
        expect client.send(Server.home.overview()).open.size == if is_at_home { 1 } else { 0 }
      }
    }
  })
}

// Returns false if the server refuses it.
fn take_step(step: Step, clubs: [Club], clients: [TestClient], id: Str, plan: Plan) -> Bool {
  host = clubs[0]
  {
    match step {
      :invite(side) => host.invite(id, clubs[Int(side)])
      :drop(side) => host.coach.send(Server.invitations.drop(id, clubs[Int(side)].id))
      :accept(side) => clubs[Int(side)].accept(id)
      :decline(side) => clubs[Int(side)].decline(id)
      :reword => {
        reworded = plan_with(["{plan.questions[0].text}?"])
        _ = host.coach.send(Server.surveys.update(id, Edit.of(plan, reworded)))
      }
      :admit(person, side) | :promote(person, side) => {
        club = clubs[Int(side)]
        club.admit(clients[Int(person)], person.name)
        if step is :promote(_, _) {
          club.coach.send(Server.roster.make_coach(club.id, club.id_of(person.name)))
        }
      }
      :leave(person, side) => clients[Int(person)].send(Server.roster.leave(clubs[Int(side)].id))
      :answer(person) => clients[Int(person)].send(answer(id, plan, [true]))
      :restart => {
        kill()
        start([])
      }
    }
  } catch refusal {
    expect refusal.kind is :invalid | :forbidden | :not_found
    return false
  }

  true
}
