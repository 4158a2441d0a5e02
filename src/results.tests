// Scenes that close a survey on the page, and read back what it shows.
import test_tabs { becomes_true, css, wait }
import server/scenarios
import ../share/die { Die }
import ./clicks { click_through }
import ./club { answer_together, new_club, plan_with }
import ./main { play }
import ./closing
import ./roster

with scenarios, test_tabs

test "the coach and the athletes see each rate, its range and its bar" {
  play(() => {
    die = Die { faces: [:yes, :yes, :truth, :truth, :truth, :no] }
    (club, asked) = (new_club(), plan_with(["Hurt?", "Tired?", "Ill?"], die: die))
    (athletes, id) = (club.add_athletes(26), club.add_open_survey(asked))
    answer_together(athletes[..23], id, asked, [11, 13, 22])

    // The last answers go through the page, which has to send each with its own question.
    athlete = athletes[23].open_tab("/surveys/{id}")
    click_through(athlete, ["I have a die", "Yes", "Next", "Yes", "Next", "No", "Send my answers"])
    coach = club.coach.open_tab("/surveys/{id}")
    click_through(coach, ["Close survey", "Close and publish"])
    wait(2s)

    // Of 24 answers, 8 should be forced yeses and 12 truthful. So 12 yeses are 4 in 12, 14 are 6 in
    // 12, and 22 are more than all.
    for tab in [coach, athlete] {
      expect tab.texts(css(".result h2")) == ["Hurt?", "Tired?", "Ill?"]
      expect tab.texts(css(".rate strong")) == ["33%", "50%", "100%"]
      expect tab.texts(css(".range")) == [
        "Likely 0% to 67%, or 0 to 16 of the 24 who answered.",
        "Likely 8% to 84%, or 2 to 20 of the 24 who answered.",
        "Likely 62% to 100%, or 15 to 24 of the 24 who answered.",
      ]
      expect tab.has_text(css(".turnout"), "Answered by 24 of the 26 who were asked.")
      expect tab.has_text(css(".method"), "force about 8 to be yes and 4 to be no")
      expect tab.count(css(".caution")) == 1
        and tab.count(css(".result:first-of-type .caution")) == 1
      expect tab.attribute(css(".result:nth-of-type(2) .band"), "style") == "left: 8%; width: 76%;"
      expect tab.attribute(css(".result:first-of-type .marker"), "style") == "left: 33%;"
    }
  })
}

test "turnout is out of those who were asked, whoever has since left or joined" {
  play(() => {
    (club, asked) = (new_club(), plan_with(["Hurt?"]))
    (athletes, id) = (club.add_athletes(14), club.add_open_survey(asked))
    answer_together(athletes[..12], id, asked, [5])
    for leaver in athletes[..3] { leaver.send(Server.roster.leave(club.id)) }
    newcomers = List.filled_by(4, number => club.add_athlete("newcomer{number}"))
    club.coach.send(Server.closing.close(id))

    for reader in [club.coach, athletes[13], newcomers[0]] {
      tab = reader.open_tab("/")
      expect tab.has_text(css(".survey-row"), "Answered by 12 of the 14 who were asked")
      tab.click("Check-in")
      expect tab.has_text(css(".turnout"), "Answered by 12 of the 14 who were asked.")
      expect tab.texts(css(".rate strong")) == ["38%"]
      expect tab.texts(css(".range strong")) == ["Likely 0% to 75%"]
      expect not tab.received_text().contains("athlete5")
    }

    coach = club.coach.open_tab("/surveys/{id}")
    click_through(coach, ["Ask again", "Open to athletes"])
    expect coach.is_visible("Answered by 0 of the 15 who were asked")
    expect coach.texts(css(".names li"))
      == List.filled_by(11, i => "athlete{i + 3}") + List.filled_by(4, i => "newcomer{i}")
  })
}

test "a coach is warned before closing too early, and a late athlete is told that it's closed" {
  play(() => {
    (club, asked) = (new_club(), plan_with(["Hurt?"]))
    (athletes, id) = (club.add_athletes(12), club.add_open_survey(asked))
    answer_together(athletes[..11], id, asked, [11])
    late = athletes[11].open_tab("/surveys/{id}")
    click_through(late, ["I have a die", "Yes"])
    coach = club.coach.open_tab("/surveys/{id}")
    coach.click("Close survey")
    expect coach.has_text(css("dialog"), "there will be no estimate")

    late.set_network(:late_request(2s))
    late.click("Send my answers")
    coach.click("Close anyway")
    expect coach.is_visible("Too few answers for an estimate")
    expect coach.has_text(css("main"), "answered by 11 of the 12 who were asked")
      and not coach.has_text(css("main"), "%")
    expect becomes_true(10s, () => {
      late.is_visible("This survey has closed, so your answers weren't counted.")
    })

    coach.click("Otters")
    expect coach.texts(css(".survey-row .badge")) == ["No estimate"]
    late.visit("/")
    expect late.count(css(".survey-row")) == 0
  })
}
