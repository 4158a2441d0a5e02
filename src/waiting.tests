// Scenes in which people ask to join while a coach has the People page open.
import test_tabs { BrowserTab, css, wait }
import server/scenarios { TestClient }
import ./account { joined, signed_in }
import ./clicks { click_through }
import ./club { Club, new_club, saved_club }
import ./main { old_disk, play, play_on }
import ./roster
import ./state { Standing }

with scenarios, test_tabs

fn Club.people(self, standing: Standing) -> List<Text> {
  everyone = @coach.send(Server.roster.list(@id))
  everyone.filter(it => it.standing == standing).map(it => Text(it.name)).sorted()
}

// The addresses in "Waiting to join", from the top.
fn rows(tab: BrowserTab) -> List<Text> { tab.texts(css(".waiting > ul small")) }

test "letting all in first names whoever has asked since the page opened, and nobody else" {
  play(() => {
    club = new_club()
    for number in 0..12 { _ = club.add_newcomer("wes{number}") }
    tab = club.coach.open_tab("/teams/{club.id}/people")
    tab.resize(390, 844)
    _ = club.add_newcomer("mal")
    wait(5s)
    tab.click("Let all 13 in")
    expect tab.texts(css("dialog li > div")) == ["mal mal@example.com"]
    expect not tab.has_text(css("dialog"), "wes")
    tab.click("Cancel")
    expect club.people(:waiting).size == 13

    tab.click("Let all 13 in")
    _ = club.add_newcomer("zed")
    wait(5s)
    expect club.people(:athlete) == [] and not tab.has_text(css("dialog"), "zed")
    tab.click(css("dialog .primary"))
    expect club.people(:athlete).size == 13 and club.people(:waiting) == ["zed"]
  })
}

test "if nobody has asked since the page opened, one press lets all in" {
  play(() => {
    club = new_club()
    for number in 0..12 { _ = club.add_newcomer("wes{number}") }
    tab = club.coach.open_tab("/teams/{club.id}/people")
    wait(5s)
    tab.click("Let all 12 in")
    expect club.people(:athlete).size == 12 and tab.count(css("dialog")) == 0
  })
}

test "a newcomer's row goes below the others, and not under the coach's pointer" {
  play(() => {
    (club, mal) = (new_club(), joined("mal"))
    _ = (club.add_newcomer("ann"), club.add_newcomer("bea"))
    tab = club.coach.open_tab("/teams/{club.id}/people")
    tab.resize(1000, 700)
    tab.point_at("Let ann in", 10.0, 10.0)
    mal.send(Server.roster.ask_to_join(club.code()))
    wait(2s)
    tab.pointer_down()
    tab.pointer_up()
    expect club.people(:athlete) == ["ann"]
    expect rows(tab) == ["bea@example.com", "mal@example.com"]
  })
}

test "a newcomer is let in by one press, unless someone else's doing has moved their row up" {
  play(() => {
    club = new_club()
    tab = club.coach.open_tab("/teams/{club.id}/people")
    newcomers = ["ann", "bea", "cy", "dee", "mal"].map(name => club.add_newcomer(name))
    wait(2s)
    click_through(tab, ["Let ann in", "Turn down bea", "Let cy in"])
    newcomers[3].send(Server.roster.leave(club.id))
    wait(2s)
    tab.click("Let mal in")
    expect club.people(:athlete) == ["ann", "cy"]
    expect tab.texts(css("dialog small")) == ["mal@example.com"]
    tab.click("Let them in")
    expect club.people(:athlete) == ["ann", "cy", "mal"] and tab.count(css("dialog")) == 0
  })
}

test "someone who was waiting before requests had ids stays above a newcomer, and isn't named" {
  play_on(old_disk, () => {
    club = saved_club("lee")
    tab = club.coach.open_tab("/teams/{club.id}/people")
    signed_in("athlete1").send(Server.roster.ask_to_join(club.code()))
    wait(2s)
    expect rows(tab) == ["blank0@example.com", "athlete1@example.com"]
    tab.click("Let all 2 in")
    expect tab.texts(css("dialog small")) == ["athlete1@example.com"]
  })
}

type Person = ann | bea | cy | dee

// What other people do. Someone who asks again withdraws first, too quickly for the page to see.
type Event = ask(Person) | ask_again(Person) | withdraw(Person) | admit(Person) | nothing
type Row = Int where 0 <= it <= 2

// A press's event comes while she's deciding: before she confirms, or after she has pointed.
type Step = elsewhere(Event) | let_all_in(Event, confirms: Bool) | let_in(Row, Event)
type Steps = List<Step> where it.size <= 8

data Request { name: Text, number: Int }  // Those from before the page opened are number 0.

data Scene {
  club: Club,
  clients: List<TestClient>,
  waiting: List<Request>,  // in the order that the page should have them
  athletes: List<Text> = [],
  request_count: Int = 0,
}

fn Scene.make_happen(edit self, event: Event) {
  :ask(person) | :ask_again(person) | :withdraw(person) | :admit(person) = event else return
  (client, name) = (copy @clients[Int(person)], person.name)
  if event is :ask_again(_) | :withdraw(_) {
    client.send(Server.roster.leave(@club.id))
    @waiting.retain(it => it.name != name)
    @athletes.retain(it => it != name)
  }

  is_waiting = @waiting.any(it => it.name == name)
  if event is :ask(_) | :ask_again(_) and not is_waiting and not @athletes.has(name) {
    client.send(Server.roster.ask_to_join(@club.code()))
    @request_count += 1
    @waiting.push(Request { name, number: @request_count })
  } else if event is :admit(_) and is_waiting {
    @club.admit(client, name)
    @let_in(@waiting.filter(it => it.name == name))
  }

  wait(2s)
}

fn Scene.let_in(edit self, take requests: List<Request>) {
  @athletes += @waiting.filter(it => requests.has(it)).map(it => copy it.name)
  @waiting.retain(it => not requests.has(it))
}

fn addresses(requests: [Request]) -> List<Text> { requests.map(it => "{it.name}@example.com") }

test "whoever comes and goes, a newcomer only gets in if the coach chose them or was told" (
  steps: Steps,
) {
  set_time_limit(2m)
  play(() => {
    (club, clients) = (new_club(), Person.all.map(person => joined(person.name)))
    for client in clients[2..] { client.send(Server.roster.ask_to_join(club.code())) }
    tab = club.coach.open_tab("/teams/{club.id}/people")
    waiting = ["cy", "dee"].map(name => Request { name, number: 0 })
    var scene = Scene { club, clients, waiting }
    for step in steps + [Step.let_all_in(:nothing, confirms: true)] {
      shown = copy scene.waiting
      match step {
        :elsewhere(event) => scene.make_happen(event)
        :let_all_in(event, confirms) => {
          if shown.size < 2 { continue }
          tab.click("Let all {shown.size} in")
          newcomers = shown.filter(it => it.number > 0)
          expect tab.texts(css("dialog small")) == addresses(newcomers)
          if not newcomers.is_empty() {
            scene.make_happen(event)
            tab.click(if confirms { css("dialog .primary") } else { "Cancel" })
          }

          if newcomers.is_empty() or confirms { scene.let_in(shown) }
        }
        :let_in(row, event) => {
          chosen = shown.get(row) else continue
          scene.make_happen(event)
          pressed = copy (scene.waiting.get(row) else continue)
          tab.click(css(".waiting > ul > :nth-child({row + 1}) button", text: "Let in"))
          is_told = tab.texts(css("dialog small")) == addresses([copy pressed])
          expect pressed == chosen or pressed.number == 0 or is_told
          if is_told { tab.click(css("dialog .primary")) }
          scene.let_in([pressed])
        }
      }

      wait(1s)
      expect rows(tab) == addresses(scene.waiting)
      expect club.people(:athlete) == scene.athletes.sorted()
    }
  })
}
