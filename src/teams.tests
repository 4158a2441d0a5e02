import test_tabs { css, open_tab }
import server/scenarios { anonymous, kill }
import ./account { join_by_form, joined }
import ./main { play }
import ./home

test "someone joins the site, starts a team, and is its coach" with scenarios, test_tabs {
  play(() => {
    tab = open_tab("/")
    join_by_form(tab, "kim")
    tab.click("Start a team")
    tab.type("Team name", " ")
    tab.click("Create team")
    expect tab.is_visible("Enter a name of up to 60 characters.")
    tab.type("Team name", "Otters")
    tab.click("Create team")
    tab.visit("/")
    expect tab.texts(css(".team-card h3")) == ["Otters"]
    expect tab.texts(css(".team-card .badge")) == ["Coach"]
    expect joined("mal").send(Server.home.overview()).teams.is_empty()
    expect anonymous().send(Server.home.overview()) fails e and e.kind is :signed_out
  })
}

test "a team is started once, even if that's sent again after the server is killed" with scenarios {
  play(() => {
    kim = joined("kim")
    same_call = kim.with_header("idempotency-key", "k1")
    id = same_call.send(Server.teams.start("Otters"))
    kill()
    scenarios.start([])
    expect same_call.send(Server.teams.start("Otters")) == id
    expect kim.send(Server.home.overview()).teams.size == 1
  })
}
