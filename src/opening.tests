// Scenes in which a coach is told who a survey will ask, and opens it.
import tasks
import test_tabs { css, wait }
import server/scenarios
import ./clicks { click_through }
import ./club { answer, new_club, plan_with }
import ./main { play }
import ./roster
import ./surveys

with scenarios, test_tabs

const one_waiting = "1 person who is waiting to join won't be asked, unless you let them in first."
const no_estimate = "There can be no estimate, since that takes 12 answers."

test "a coach is told how many will be asked, and confirms if anyone is waiting or it's too few" {
  (athlete_count, waiting_count, asked, warnings): (Int, Int, Str, List<Text>) = each(
    (12, 0, "12 athletes", []),
    (14, 1, "14 athletes", [one_waiting]),
    (11, 0, "11 athletes", [no_estimate]),
    (1, 0, "1 athlete", [no_estimate]),
    (
      0,
      2,
      "0 athletes",
      [
        "2 people who are waiting to join won't be asked, unless you let them in first.",
        no_estimate,
      ],
    ),
  )
  play(() => {
    club = new_club()
    _ = (club.add_athletes(athlete_count), club.add_coach("lee"))
    for number in 0..waiting_count { _ = club.add_newcomer("wes{number}") }
    id = club.add_draft(plan_with(["Hurt?"]))
    tab = club.coach.open_tab("/surveys/{id}")
    expect tab.is_visible("{asked} will be asked. Nobody can be added later.")
    expect tab.texts(css(".alert")) == warnings

    tab.click("Open to athletes")
    if not warnings.is_empty() {
      expect tab.is_visible("Open it to {asked}?")
      expect tab.has_text(css("dialog"), "{warnings.join(" ")} Nobody can be added later.")
      tab.click("Cancel")
      expect club.survey(id).stage is :draft
      click_through(tab, ["Open to athletes", "Open anyway"])
    }

    expect club.survey(id).stage is :open(_) and club.survey(id).asked_count == athlete_count
  })
}

test "a survey doesn't open on numbers that have changed since its coach was told" {
  play(() => {
    (club, asked) = (new_club(), plan_with(["Hurt?"]))
    (athletes, id) = (club.add_athletes(12), club.add_draft(asked))
    told = club.opening(id)
    tab = club.coach.open_tab("/surveys/{id}")
    if each(true, false) {
      athletes[0].send(Server.roster.leave(club.id))
    } else {
      _ = club.add_newcomer("wes")
    }

    expect club.coach.send(Server.surveys.open(id, told)) fails e and e.code == "changed_elsewhere"
    wait(2s)
    click_through(tab, ["Open to athletes", "Open anyway"])
    expect club.survey(id).stage is :draft
    click_through(tab, ["Open to athletes", "Open anyway"])
    expect club.survey(id).stage is :open(_)
  })
}

test "someone who is let in as a survey opens is either left off its list, or stops it opening" {
  play(() => {
    simulate(only: [], () => {
      (club, asked) = (new_club(), plan_with(["Hurt?"]))
      (lee, wes, id) = (club.add_coach("lee"), club.add_newcomer("wes"), club.add_draft(asked))
      opening = Server.surveys.open(id, club.opening(id))
      admitting = Server.roster.let_in(club.id, [club.id_of("wes")])
      replies = tasks.map_index(2, i => {
        if i == 0 { club.coach.post_call(opening) } else { lee.post_call(admitting) }
      })

      expect replies[1].status() == 200
      expect (club.survey(id).stage is :open(_)) == (replies[0].status() == 200)
      expect wes.send(answer(id, asked, [true])) fails _
    })
  })
}
