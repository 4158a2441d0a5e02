// Scenes in which a coach writes a survey on the page.
import test_tabs { becomes_true, css }
import server/scenarios
import ../share/die { Die }
import ./clicks { click_through }
import ./club { new_club, plan_with }
import ./main { play }
import ./surveys

with scenarios, test_tabs

test "a coach writes, reorders and removes questions, and chooses each face" {
  play(() => {
    club = new_club()
    tab = club.coach.open_tab("/new-survey/{club.id}")
    tab.type("Title", "Spring")
    tab.type("Note to your athletes", "Be honest.")
    tab.click("Suggestions")
    tab.click("In the past month, have you trained through an injury?")
    for number, text in ["Ill?", "Tired?"] {
      tab.click("Add a question")
      tab.type("Question {number + 2}", text)
    }

    tab.click("Remove question 2")
    for key in ["space", "up", "space"] { tab.press_in("Move question 2", key) }
    tab.type("On a 1", "no")
    tab.type("On a 3", "yes")
    tab.click("Save draft")

    expect tab.texts(css(".questions li"))
      == ["Tired?", "In the past month, have you trained through an injury?"]
    expect tab.texts(css(".legend strong")) == ["Say yes", "Tell the truth", "Say no"]
    expect tab.texts(css(".legend small"))
      == ["if you roll 3", "if you roll 2, 4, or 5", "if you roll 1 or 6"]
    expect tab.count(css(".legend .face-no circle")) == 1 + 6
    expect tab.is_visible("Be honest.")
  })
}

test "a coach is asked before leaving a survey that they haven't saved" {
  play(() => {
    club = new_club()
    id = club.add_draft(plan_with(["Ill?"]))
    address = each("/new-survey/{club.id}", "/surveys/{id}/edit")
    tab = club.coach.open_tab(address)

    // This tab says no whenever it's asked, and there's nothing to ask about yet.
    tab.click("How it works")
    expect tab.address() == "/how-it-works"
    tab.back()

    tab.type("Title", "Spring")
    tab.type("Question 1", "Hurt?")
    click_through(tab, ["Add a question", "More cover for both"])
    tab.type("Question 2", "Tired?")
    tab.click("How it works")
    expect tab.address() == address
    expect tab.value("Question 2") == "Tired?" and tab.value("On a 2") == "yes"

    tab.click(each(css("footer .primary"), "Cancel"))
    expect tab.address() != address
  })
}

test "the form shows what each die costs and buys for a team of this size" {
  play(() => {
    club = new_club()
    _ = club.add_athletes(24)
    tab = club.coach.open_tab("/new-survey/{club.id}")
    figures = css(".trade-off dt + dd")
    expect tab.texts(figures) == ["1 in 6", "1 in 6", "±25 points"]
    expect tab.is_visible("if 24 athletes answer")

    // Half of 24 gives 14 yeses. Those fit any true count from 2 to 20, which is 8% to 84%.
    tab.click("More cover for a yes")
    expect tab.texts(figures) == ["2 in 6", "1 in 6", "±38 points"]
  })
}

test "a die with no cover, or a question that's asked twice, is explained and not saved" {
  play(() => {
    club = new_club()
    id = club.add_draft(plan_with(["Hurt?", "Tired?"]))
    tab = club.coach.open_tab("/surveys/{id}/edit")
    tab.type("On a 1", "truth")
    tab.click("Save changes")
    expect tab.is_visible("Give at least one face to each of yes, no and the truth.")
    tab.type("On a 2", "yes")
    tab.type("Question 2", "hurt?")
    tab.click("Save changes")
    expect tab.is_visible("Ask 1 to 12 different questions.")

    tab.type("Question 2", "Ill?")
    tab.click("Save changes")
    die = Die { faces: [:truth, :yes, :truth, :truth, :truth, :no] }
    expect club.coach.send(Server.surveys.one(id)).plan == plan_with(["Hurt?", "Ill?"], die: die)
  })
}

test "a coach opens one draft and deletes another, and an athlete sees only the open one" {
  play(() => {
    club = new_club()
    ann = club.add_athlete("ann").open_tab("/teams/{club.id}")
    _ = club.add_newcomer("wes")
    _ = club.add_draft(plan_with(["Hurt?", "Tired?"], title: "Spring"))
    _ = club.add_draft(plan_with(["Ill?"], title: "Summer"))
    tab = club.coach.open_tab("/teams/{club.id}")
    expect tab.is_visible("Invite 11 more athletes.") and tab.is_visible("1 waiting")
    expect tab.texts(css(".survey-row h3")) == ["Summer", "Spring"]

    click_through(tab, ["Spring", "Open to athletes", "Open anyway", "Otters"])
    expect tab.texts(css(".survey-row .badge")) == ["Draft", "Open"]
    expect becomes_true(2s, () => ann.texts(css(".survey-row h3")) == ["Spring"])
    expect not ann.is_visible("New survey") and not ann.received_text().contains("Summer")

    click_through(tab, ["Summer", "Delete", css("dialog button", text: "Delete")])
    expect tab.texts(css(".survey-row h3")) == ["Spring"]
  })
}
