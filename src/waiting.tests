// Scenes in which people ask to join while a coach has the People page open.
import test_tabs { BrowserTab, css, wait }
import server/scenarios
import ./account { joined }
import ./club { Club, new_club }
import ./main { play }
import ./roster
import ./state { Standing }

with scenarios, test_tabs

fn Club.people(self, standing: Standing) -> List<Text> {
  everyone = @coach.send(Server.roster.list(@id))
  everyone.filter(it => it.standing == standing).map(it => Text(it.name)).sorted()
}

// The addresses in "Waiting to join", from the top.
fn rows(tab: BrowserTab) -> List<Text> { tab.texts(css(".waiting > ul small")) }

test "letting all in first names whoever has asked since the page opened, and nobody else" {
  play(() => {
    club = new_club()
    for number in 0..12 { _ = club.add_newcomer("wes{number}") }
    tab = club.coach.open_tab("/teams/{club.id}/people")
    tab.resize(390, 844)
    _ = club.add_newcomer("mal")
    wait(5s)
    tab.click("Let all 13 in")
    expect tab.texts(css("dialog li > div")) == ["mal mal@example.com"]
    expect not tab.has_text(css("dialog"), "wes")
    tab.click("Cancel")
    expect club.people(:waiting).size == 13

    tab.click("Let all 13 in")
    _ = club.add_newcomer("zed")
    wait(5s)
    expect club.people(:athlete) == [] and not tab.has_text(css("dialog"), "zed")
    tab.click(css("dialog .primary"))
    expect club.people(:athlete).size == 13 and club.people(:waiting) == ["zed"]
  })
}

test "if nobody has asked since the page opened, one press lets all in" {
  play(() => {
    club = new_club()
    for number in 0..12 { _ = club.add_newcomer("wes{number}") }
    tab = club.coach.open_tab("/teams/{club.id}/people")
    wait(5s)
    tab.click("Let all 12 in")
    expect club.people(:athlete).size == 12 and tab.count(css("dialog")) == 0
  })
}

test "a newcomer's row goes below the others, and not under the coach's pointer" {
  play(() => {
    (club, mal) = (new_club(), joined("mal"))
    _ = (club.add_newcomer("ann"), club.add_newcomer("bea"))
    tab = club.coach.open_tab("/teams/{club.id}/people")
    tab.resize(1000, 700)
    tab.point_at("Let ann in", 10.0, 10.0)
    mal.send(Server.roster.ask_to_join(club.code()))
    wait(2s)
    tab.pointer_down()
    tab.pointer_up()
    expect club.people(:athlete) == ["ann"]
    expect rows(tab) == ["bea@example.com", "mal@example.com"]
  })
}
