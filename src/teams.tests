import calls { Seen }
import test_tabs { becomes_true, css, open_tab }
import server/scenarios { anonymous, kill }
import ./account { join_by_form, joined }
import ./main { play }
import ./clicks { click_through }
import ./club { new_club, plan_with }
import ./home
import ./roster

test "someone joins the site, starts a team, and is its coach" with scenarios, test_tabs {
  play(() => {
    tab = open_tab("/")
    join_by_form(tab, "kim")
    tab.click("Start a team")
    tab.type("Team name", " ")
    tab.click("Create team")
    expect tab.is_visible("A name needs a letter or digit that shows.")
    tab.type("Team name", "W".repeat(61))
    tab.click("Create team")
    expect tab.is_visible("Enter a name of up to 60 characters.")
    tab.type("Team name", "Otters")
    tab.click("Create team")
    tab.visit("/")
    expect tab.texts(css(".team-card h3")) == ["Otters"]
    expect tab.texts(css(".team-card .badge")) == ["Coach"]
    expect joined("mal").send(Server.home.overview()).teams.is_empty()
    expect anonymous().send(Server.home.overview()) fails e and e.kind is :signed_out
  })
}

test "a team is started once, even if that's sent again after the server is killed" with scenarios {
  play(() => {
    kim = joined("kim")
    same_call = kim.with_header("idempotency-key", "k1")
    id = same_call.send(Server.teams.start("Otters"))
    kill()
    scenarios.start([])
    expect same_call.send(Server.teams.start("Otters")) == id
    expect kim.send(Server.home.overview()).teams.size == 1
  })
}

test "the only coach is told why they can't leave, and deletes the team" with scenarios, test_tabs {
  play(() => {
    club = new_club()
    tab = club.coach.open_tab("/teams/{club.id}")
    click_through(tab, ["Team options", "Leave team", "Leave"])
    expect tab.has_text(css("body"), "A team needs a coach. Make someone else one first.")
    click_through(tab, ["Team options", "Delete team", "Delete"])
    expect tab.address() == "/" and tab.is_visible("You aren't on a team yet")
  })
}

test "an athlete who is removed loses the screen that they had open" with scenarios, test_tabs {
  play(() => {
    club = new_club()
    tab = club.add_athlete("ann").open_tab("/surveys/{club.add_open_survey(plan_with(["Hurt?"]))}")
    click_through(tab, ["I have a die", "Yes"])
    club.coach.send(Server.roster.remove(club.id, club.id_of("ann"), Seen.of(Standing.athlete)))
    gone = "That doesn't exist, or it belongs to a team that you aren't on."
    expect becomes_true(5s, () => tab.is_visible(gone)) and not tab.is_visible("Hurt?")
  })
}
