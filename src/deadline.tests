// A scene starts on 2027-03-01, just after 09:00 UTC.
import calls { Edit, Seen }
import test_tabs { css, open_blank_tab, wait }
import time
import server/scenarios { kill, start }
import ./account { sign_in_by_form }
import ./club { answer, answer_together, new_club, plan_with }
import ./main { play }
import ./closing

with scenarios, test_tabs

fn today_at(hour: Int) -> Moment {
  time.parse("2027-03-01T{hour.zero_pad(2)}:00:00Z") else never
}

test "a survey closes by itself at the time that its coach last chose, in their zone" {
  play(() => {
    (club, asked) = (new_club(), plan_with(["Hurt?"]))
    (athletes, id) = (club.add_athletes(12), club.add_draft(asked))
    tab = open_blank_tab()
    tab.set_time_zone("Europe/Berlin")
    tab.visit("/surveys/{id}")
    sign_in_by_form(tab, "kim", "a-password")
    tab.type("Closing time (optional)", "2027-03-01T09:30")
    tab.click("Open to athletes")
    expect tab.is_visible("Choose a time that hasn't passed.")
    tab.type("Closing time (optional)", "2027-03-01T11:00")
    tab.click("Open to athletes")
    expect club.survey(id).stage == :open(today_at(10))

    answer_together(athletes, id, asked, [6])
    tab.click("Change closing time")
    tab.type("Closing time (optional)", "2027-03-01T09:30")
    tab.click("Save")
    expect tab.has_text(css("dialog"), "Choose a time that hasn't passed.")
    tab.type("Closing time (optional)", "2027-03-01T12:00")
    tab.click("Save")
    expect tab.has_text(css("main > header"), "Closes Mar 1, 2027, 12:00")
    tab.close()

    wait(90m)
    expect club.survey(id).stage == :open(today_at(11))
    wait(30m)
    expect club.survey(id).stage is :closed(outcome)
      and outcome.closed_at == today_at(11)
      and outcome.estimates[0].rate == 50
  })
}

test "a closing time that passes while the server is down still holds" {
  play(() => {
    (club, asked) = (new_club(), plan_with(["Hurt?"]))
    (ann, id) = (club.add_athlete("ann"), club.add_draft(asked))
    club.open(id, deadline: today_at(10))
    kill()
    wait(2h)
    start([])

    expect ann.send(answer(id, asked, [true])) fails e and e.message.contains("has closed")
    extending = Server.closing.set_deadline(id, Edit.of(some(today_at(10)), some(today_at(20))))
    expect club.coach.send(extending) fails e and e.kind is :invalid
    wait(1m)
    expect club.survey(id).stage is :closed(outcome) and outcome.closed_at == today_at(10)
  })
}

test "only a coach moves the closing time, never into the past, and they can remove it" {
  play(() => {
    (club, asked, at_ten) = (new_club(), plan_with(["Hurt?"]), some(today_at(10)))
    (ann, id) = (club.add_athlete("ann"), club.add_draft(asked))
    club.open(id, deadline: at_ten)
    removing = Server.closing.set_deadline(id, Edit.of(at_ten, none))
    expect ann.send(removing) fails e and e.kind is :forbidden
    expect club.coach.send(
      Server.closing.set_deadline(id, Edit.of(at_ten, some(today_at(8))))
    ) fails e and e.message == "Choose a time that hasn't passed."

    _ = club.coach.send(removing)
    wait(2h)
    ann.send(answer(id, asked, [true]))
  })
}
