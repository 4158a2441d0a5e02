import test_tabs { css }
import server/scenarios
import ./clicks { click_through }
import ./club { answer, answer_together, new_club, plan_with }
import ./main { play }
import ./closing
import ./roster

with scenarios, test_tabs

test "the home screen has each team's open surveys, latest result and people who are waiting" {
  play(() => {
    club = new_club()
    athletes = club.add_athletes(12)
    _ = club.add_newcomer("wes")
    ids = ["Spring", "Summer", "Small", "Autumn"].map(title => {
      asked = plan_with(["Hurt?"], title: title)
      id = club.add_open_survey(asked)
      answer_together(athletes[..if title == "Small" { 3 } else { 12 }], id, asked, [5])
      id
    })

    // Spring is the last to close with an estimate, though it was the first to open.
    for index in [1, 0, 2] { club.coach.send(Server.closing.close(ids[index])) }
    seals = club.start_another("Seals")
    _ = seals.add_open_survey(plan_with(["Cold?"], title: "Winter"))

    coach = club.coach.open_tab("/")
    expect coach.texts(css(".survey-row h3")) == ["Autumn", "Winter", "Spring"]
    expect coach.texts(css(".team-card p")) == ["12 athletes", "0 athletes"]
    expect coach.texts(css(".team-card .badge")) == ["Coach", "1 waiting", "Coach"]

    athlete = athletes[0].open_tab("/")
    expect athlete.texts(css(".survey-row h3")) == ["Autumn", "Spring"]
    expect athlete.texts(css(".survey-row .facts span"))[..3]
      == ["Otters", "1 question", "Answered by 12 of the 12 who were asked"]
    expect athlete.texts(css(".team-card .badge")) == ["Athlete"]
  })
}

test "a survey's badge follows an athlete who answers it, is made a coach, and closes it" {
  play(() => {
    (club, asked) = (new_club(), plan_with(["Hurt?"]))
    (ann, others) = (club.add_athlete("ann"), club.add_athletes(11))
    id = club.add_open_survey(asked)
    (tab, badge) = (ann.open_tab("/"), css(".survey-row .badge"))
    expect tab.texts(badge) == ["Needs your answer"]
    ann.send(answer(id, asked, [true]))
    tab.reload()
    expect tab.texts(badge) == ["Answered"]
    club.coach.send(Server.roster.make_coach(club.id, club.id_of("ann")))
    tab.reload()
    expect tab.texts(badge) == ["Open"]

    answer_together(others, id, asked, [4])
    click_through(tab, ["Check-in", "Close survey", "Close and publish"])
    expect tab.has_text(css(".turnout"), "Answered by 12 of the 12 who were asked.")
    expect tab.texts(css(".rate strong, .range strong")) == ["38%", "Likely 0% to 75%"]
    tab.click("Home")
    expect tab.texts(badge) == ["Results"]
  })
}
