// Scenes in which athletes answer on the page.
import calls { Edit }
import test_tabs { TabStorageArea, becomes_true, css, wait }
import server/scenarios { stored_rows }
import ../share/die { Die }
import ./clicks { click_through }
import ./club { answer, new_club, plan_with }
import ./main { play }
import ./roster
import ./surveys

with scenarios, test_tabs

const thanks = "Thank you. Your answers are in."

test "an athlete goes from the home screen through each question, and is never asked for a roll" {
  play(() => {
    club = new_club()
    tab = club.add_athlete("ann").open_tab("/")
    _ = club.add_draft(plan_with(["Ill?"], title: "Summer"))
    _ = club.add_open_survey(plan_with(["Hurt?", "Tired?"], title: "Spring"))
    wait(2s)
    expect tab.texts(css(".survey-row h3")) == ["Spring"] and tab.is_visible("Needs your answer")
    click_through(tab, ["Spring", "I have a die"])

    expect tab.is_visible("Question 1 of 2") and tab.is_visible("Hurt?") and tab.is_disabled("Next")
    expect tab.texts(css("main button, main input, main select")) == ["Yes", "No", "Next"]
    click_through(tab, ["Yes", "Next"])
    expect tab.is_visible("Tired?") and tab.is_disabled("Send my answers")
    tab.click("Back")
    expect tab.texts(css("[aria-pressed=true]")) == ["Yes"]
    click_through(tab, ["Next", "No", "Send my answers"])
    expect tab.is_visible(thanks) and tab.is_visible("Answered so far by 1 of the 1 who was asked.")

    tab.reload()
    expect tab.is_visible(thanks)
    tab.click("Home")
    expect tab.texts(css(".survey-row .badge")) == ["Answered"]
  })
}

test "each button that an athlete last pressed is counted, for its own question" {
  play(() => {
    club = new_club()
    ann = club.add_athlete("ann")
    id = club.add_open_survey(plan_with(["Hurt?", "Tired?", "Ill?"]))
    tab = ann.open_tab("/surveys/{id}")
    click_through(tab, ["I have a die", "No", "Next", "No", "Yes", "Back", "Yes", "Next", "Next"])
    click_through(tab, ["No", "Send my answers"])
    expect tab.is_visible(thanks)
    expect stored_rows("tallies") is [totals] and totals.value.contains(`"yes_counts":[1,1,0]`)
  })
}

test "answers aren't stored on the device, so a reload loses them" {
  play(() => {
    club = new_club()
    tab = club.add_athlete("ann").open_tab("/surveys/{club.add_open_survey(plan_with(["Hurt?"]))}")
    click_through(tab, ["I have a die", "Yes"])
    for area in TabStorageArea.all { expect tab.stored_keys(area).is_empty() }
    tab.reload()
    tab.click("I have a die")
    expect tab.count(css("[aria-pressed=true]")) == 0
  })
}

test "answers are counted once, whatever the network does" {
  play(() => {
    club = new_club()
    (ann, id) = (club.add_athlete("ann"), club.add_open_survey(plan_with(["Hurt?"])))
    tab = ann.open_tab("/surveys/{id}")
    click_through(tab, ["I have a die", "Yes"])
    tab.set_network(each(:lost_request(1), :lost_reply(1), :repeat(5s)))
    tab.click("Send my answers")
    wait(45s)
    expect tab.is_visible(thanks) and club.survey(id).answer_count == 1
    expect not tab.has_text(css("body"), "already")
  })
}

test "an athlete whose coach changes the odds midway has to start again" {
  play(() => {
    (club, first) = (new_club(), plan_with(["Hurt?"]))
    (ann, id) = (club.add_athlete("ann"), club.add_open_survey(first))
    tab = ann.open_tab("/surveys/{id}")
    click_through(tab, ["I have a die", "Yes"])
    second = plan_with(["Hurt?"], die: Die { faces: [:no, :truth, :truth, :truth, :yes, :yes] })
    _ = club.coach.send(Server.surveys.update(id, Edit.of(first, second)))
    wait(2s)

    expect tab.is_visible("Your coach has just changed this survey")
    click_through(tab, ["Start again", "I have a die"])
    expect tab.texts(css(".face-yes small")) == ["if you roll 5 or 6"]
    expect tab.is_disabled("Send my answers")
  })
}

test "a coach watches the count rise, and can no longer edit or delete" {
  play(() => {
    (club, asked) = (new_club(), plan_with(["Hurt?"]))
    (athletes, id) = (club.add_athletes(14), club.add_open_survey(asked))
    (tab, editor) =
      (club.coach.open_tab("/surveys/{id}"), club.coach.open_tab("/surveys/{id}/edit"))
    expect tab.is_visible("Edit") and tab.is_visible("Delete")

    for athlete in athletes[..11] { athlete.send(answer(id, asked, [true])) }
    athletes[0].send(Server.roster.leave(club.id))
    turnout = "Answered by 11 of the 14 who were asked"
    expect becomes_true(2s, () => tab.texts(css(".turnout h2")) == [turnout])
    expect tab.is_visible("1 more is needed for an estimate.")
    expect tab.count(css(".seat.taken")) == 11 and tab.count(css(".seat")) == 14
    expect not tab.is_visible("Edit") and not tab.is_visible("Delete")
    locked = "Someone has answered, so the questions and the odds are locked."
    expect tab.is_visible(locked) and editor.is_visible(locked) and editor.count(css("form")) == 0

    athletes[11].send(answer(id, asked, [true]))
    enough = "That's enough for an estimate, and more will narrow it."
    expect becomes_true(2s, () => tab.is_visible(enough))
  })
}
