import test_tabs { css, wait }
import server/scenarios { TestClient }
import ../share/plan { Plan }
import ./club { Club, answer_together, new_club, plan_with }
import ./main { play }
import ./closing
import ./surveys
import ./teams

with scenarios, test_tabs

// Returns the id of a survey that has closed, a day after the one before.
fn run_survey(
  club: Club,
  athletes: [TestClient],
  asked: Plan,
  yes_counts: [Int],
  partners: [Club] = [],
) -> Text {
  wait(24h)
  id = club.add_open_survey(asked, partners: partners)
  answer_together(athletes, id, asked, yes_counts)
  club.coach.send(Server.closing.close(id))
  id
}

test "a result is set beside the earlier ones for the same question, wherever that came" {
  play(() => {
    club = new_club()
    athletes = club.add_athletes(24)
    first = run_survey(club, athletes, plan_with(["Hurt?", "Tired?", "Ill?"]), [12, 4, 12])
    _ = run_survey(club, athletes, plan_with(["Ill?", "hurt?"]), [10, 20])
    _ = run_survey(club, athletes[..9], plan_with(["Hurt?"]), [9])
    last =
      run_survey(club, athletes, plan_with(["Hurt?", "Tired?", "Ill?", "Cold?"]), [6, 18, 12, 0])

    // With the usual die, the rate is the yeses less 4, out of 16.
    tab = athletes[0].open_tab("/surveys/{last}")
    expect tab.texts(css(".rate strong")) == ["13%", "88%", "50%", "0%"]
    expect tab.texts(css(".past")) == [
      "Mar 3, 2027 100%", "Mar 2, 2027 50%", "Mar 2, 2027 0%", "Mar 3, 2027 38%", "Mar 2, 2027 50%",
    ]
    expect tab.texts(css(".trend")) == [
      "Lower than last time, by more than the dice would explain.",
      "Higher than last time, by more than the dice would explain.",
      "The range overlaps last time's, so any difference may be just the dice.",
    ]
    expect tab.name_of(css(".result:nth-of-type(2) .earlier .range-bar"))
      == "0%, between 0% and 25%"
    expect not tab.is_visible("Ask again")

    tab.visit("/surveys/{first}")
    expect tab.count(css(".past")) == 0
  })
}

test "only the last four results are set beside a new one" {
  play(() => {
    club = new_club()
    athletes = club.add_athletes(12)
    ids = List.filled_by(6, i => run_survey(club, athletes, plan_with(["Hurt?"]), [2 + i]))

    // The rate is the yeses less 2, out of 8.
    earlier = club.coach.send(Server.history.earlier(ids[5]))[0]
    expect earlier.map(past => Int(past.found.rate)) == [50, 38, 25, 13]
  })
}

test "asking again starts a draft with the same questions and die" {
  play(() => {
    (club, asked) = (new_club(), plan_with(["Hurt?", "Tired?"]))
    id = run_survey(club, [], asked, [])
    tab = club.coach.open_tab("/surveys/{id}")
    tab.click("Ask again")
    listed = club.coach.send(Server.surveys.list(club.id))
    expect listed.size == 2 and listed[0].stage is :draft and listed[0].plan == asked
    expect tab.address() == "/surveys/{listed[0].id}"
  })
}

test "earlier results come only from surveys of exactly the same teams, whichever was host" {
  play(() => {
    (otters, seals, terns) = (new_club(), new_club("Seals", "lee"), new_club("Terns", "tom"))
    (athletes, asked) =
      (otters.add_athletes(12) + seals.add_athletes(4, prefix: "seal"), plan_with(["Hurt?"]))
    _ = terns.add_athlete("tia")
    ids = [
      run_survey(otters, athletes[..12], asked, [5]),
      run_survey(otters, athletes[..14], asked, [6], partners: [copy seals]),
      run_survey(otters, athletes, asked, [8], partners: [copy seals, copy terns]),
      run_survey(otters, athletes[..12], asked, [7], partners: [copy terns]),
      run_survey(seals, athletes, asked, [4], partners: [copy otters]),
      run_survey(otters, athletes[..12], asked, [3]),
    ]

    tab = athletes[0].open_tab("/")
    shown = ids.map(id => {
      tab.visit("/surveys/{id}")
      (tab.texts(css(".rate strong")) + tab.texts(css(".past strong"))).join(" after ")
    })

    expect shown == ["38%", "39%", "50%", "63%", "13% after 39%", "13% after 38%"]
    expect athletes[15].open_tab("/surveys/{ids[4]}").texts(css(".past strong")) == ["39%"]
  })
}

test "asking a joint survey again invites the same teams, and each has to accept again" {
  set_time_limit(2m)
  play(() => {
    (otters, asked) = (new_club(), plan_with(["Hurt?"]))
    partners = ["Seals", "Terns", "Pikes"].map(name => new_club(name, name.lower_ascii()))
    var athletes = otters.add_athletes(20)
    for number, partner in partners {
      athletes += partner.add_athletes(20, prefix: "guest{number}-")
    }

    id = run_survey(otters, athletes, asked, [29], partners: partners)
    partners[0].coach.send(Server.teams.replace_code(partners[0].id))
    for other in [partners[0].coach, athletes[0]] {
      expect other.send(Server.surveys.ask_again(id)) fails e and e.kind is :forbidden
    }

    tab = otters.coach.open_tab("/surveys/{id}")
    expect tab.texts(css(".rate strong")) == ["29%"]
    expect tab.texts(css(".range strong")) == ["Likely 16% to 43%"]
    expect tab.has_text(css(".turnout"), "Answered by 80 of the 80 who were asked.")

    tab.click("Ask again")
    draft = copy otters.coach.send(Server.surveys.list(otters.id))[0].id
    expect otters.guests(draft) == ["Seals invited", "Terns invited", "Pikes invited"]
    expect tab.is_visible("20 athletes will be asked. Nobody can be added later.")
    partners[1].accept(draft)
    wait(2s)
    expect tab.is_visible("40 athletes will be asked. Nobody can be added later.")
  })
}

test "only a closed survey is asked again, and without the teams that declined or didn't reply" {
  play(() => {
    (otters, seals) = (new_club(), new_club("Seals", "lee"))
    (terns, pikes) = (new_club("Terns", "tom"), new_club("Pikes", "pat"))
    _ = (otters.add_athlete("ann"), seals.add_athlete("sue"))
    id = otters.add_draft(plan_with(["Hurt?"]))
    for guest in [seals, terns, pikes] { otters.invite(id, guest) }
    seals.accept(id)
    terns.decline(id)
    otters.open(id)
    expect otters.coach.send(Server.surveys.ask_again(id)) fails e
      and e.message == "This survey hasn't closed."

    otters.coach.send(Server.closing.close(id))
    draft = otters.coach.send(Server.surveys.ask_again(id))
    expect otters.survey(draft).stage is :draft and otters.guests(draft) == ["Seals invited"]
  })
}
