import tasks
import test_tabs { becomes_true, css, open_tab, wait }
import server/scenarios
import ./account { join_by_form, joined }
import ./clicks { click_through }
import ./club { new_club }
import ./main { play }
import ./teams
import ./home

with scenarios

test "a code only puts someone on the waiting list, however it's typed" {
  play(() => {
    (club, ann) = (new_club(), joined("ann"))
    expect ann.send(Server.roster.ask_to_join("AAAA-AAAA")) fails e and e.kind is :not_found
    ann.send(Server.roster.ask_to_join(club.code().lower_ascii().replace("-", " ")))
    expect ann.send(Server.roster.list(club.id)) fails e
      and e.message == "A coach hasn't let you in yet."
    expect ann.send(Server.roster.let_in(club.id, [club.id_of("ann")])) fails e
      and e.kind is :forbidden

    club.coach.send(Server.roster.let_in(club.id, [club.id_of("ann"), "nobody", club.id_of("kim")]))
    ann.send(Server.roster.ask_to_join(club.code()))
    expect ann.send(Server.roster.list(club.id)).map(it => it.standing) == [:coach, :athlete]
  })
}

test "an athlete sees no code, no addresses and nobody who is waiting, and changes nothing" {
  play(() => {
    club = new_club()
    (ann, _) = (club.add_athlete("ann"), club.add_newcomer("wes"))
    details = ann.send(Server.teams.details(club.id))
    expect details.code is none and details.waiting_count == 0 and details.athlete_count == 1
    expect ann.send(Server.roster.list(club.id)).map(it => it.email) == [none, none]

    wes = club.id_of("wes")
    for call in [
      Server.roster.let_in(club.id, [wes]),
      Server.roster.make_coach(club.id, club.id_of("ann")),
      Server.roster.remove(club.id, wes, Seen.of(Standing.waiting)),
      Server.teams.replace_code(club.id),
      Server.teams.delete(club.id),
    ] {
      expect ann.send(call) fails e and e.message == "Only the team's coaches can do that."
    }
  })
}

test "a code that has been replaced no longer works" {
  play(() => {
    club = new_club()
    old_code = club.code()
    club.coach.send(Server.teams.replace_code(club.id))
    expect joined("mal").send(Server.roster.ask_to_join(old_code)) fails e and e.kind is :not_found
  })
}

test "turning someone down doesn't remove them if another coach has let them in" {
  play(() => {
    club = new_club()
    (lee, ann) = (club.add_coach("lee"), club.add_athlete("ann"))
    turning_down = Server.roster.remove(club.id, club.id_of("ann"), Seen.of(Standing.waiting))
    expect lee.send(turning_down) fails e and e.code == "changed_elsewhere"
    lee.send(Server.roster.remove(club.id, club.id_of("ann"), Seen.of(Standing.athlete)))
    expect ann.send(Server.teams.details(club.id)) fails e and e.kind is :not_found
  })
}

test "when both coaches leave at once, one of them stays" {
  play(() => {
    simulate(only: [], () => {
      club = new_club()
      coaches = [copy club.coach, club.add_coach("lee")]
      replies = tasks.map_index(2, i => coaches[i].post_call(Server.roster.leave(club.id)))
      expect replies.count(reply => reply.status() == 200) == 1
      expect replies.count(reply => reply.contains("A team needs a coach.")) == 1
    })
  })
}

test "a team is only deleted once its coach is alone" {
  play(() => {
    club = new_club()
    wes = club.add_newcomer("wes")
    expect club.coach.send(Server.teams.delete(club.id)) fails e and e.kind is :invalid
    wes.send(Server.roster.leave(club.id))
    club.coach.send(Server.teams.delete(club.id))
    expect club.coach.send(Server.home.overview()).teams.is_empty()
  })
}

// ## Through the page

test "an athlete follows the link, makes an account, and is let in" with test_tabs {
  play(() => {
    club = new_club()
    coach = club.coach.open_tab("/teams/{club.id}/people")
    expect coach.texts(css(".team-code")) == [club.code()]
    coach.click("Copy link")
    expect (coach.copied() else "").ends_with("/join/{club.code()}")

    ann = open_tab("/join/{club.code()}")
    join_by_form(ann, "ann")
    ann.click("Ask to join")
    expect ann.is_visible("You've asked to join Otters")
    wait(2s)
    expect coach.is_visible("0 athletes")
    coach.click("Let ann in")
    expect coach.is_visible("1 athlete")
    expect becomes_true(2s, () => ann.is_visible("You're on Otters"))

    ann.visit("/teams/{club.id}/people")
    expect ann.texts(css(".roster .person > :last-child")) == ["ann", "kim"]
    expect ann.texts(css(".roster .badge")) == ["Athlete", "Coach"]
    expect not ann.received_text().contains("kim@example.com")
  })
}

test "a wrong code is explained, and a request can be withdrawn" with test_tabs {
  play(() => {
    (club, tab) = (new_club(), joined("ann").open_tab("/"))
    tab.click("Join a team")
    tab.type("Team code", "nonsense")
    tab.click("Find team")
    expect tab.is_visible("No team has that code. Ask your coach for a new one.")
    tab.type("Team code", club.code().lower_ascii())
    tab.click("Find team")
    tab.click("Ask to join")
    tab.click("Home")
    expect tab.is_visible("Waiting to be let in")
    tab.click("Withdraw from Otters")
    expect tab.count(css(".team-card")) == 0
  })
}

test "a coach lets everyone in, promotes one, removes another, and hands over" with test_tabs {
  play(() => {
    club = new_club()
    (ann, _) = (club.add_newcomer("ann"), club.add_newcomer("bo"))
    tab = club.coach.open_tab("/teams/{club.id}/people")
    tab.click("Let all 2 in")
    click_through(tab, ["Options for ann", "Make a coach", "Make coach"])
    click_through(tab, ["Options for bo", "Remove from team", "Remove"])
    expect tab.texts(css(".roster .badge")) == ["Coach", "Coach"]

    click_through(tab, ["Team options", "Rename team"])
    tab.type("Team name", "Sea Otters")
    click_through(tab, ["Save", "Team options", "Leave team", "Leave"])
    expect tab.address() == "/" and tab.count(css(".team-card")) == 0
    expect ann.send(Server.teams.details(club.id)).name == "Sea Otters"
  })
}
