// Scenes that download a team's results, and read the file back.
import calls { Edit }
import test_tabs { BrowserTab, css, open_blank_tab }
import time
import server/scenarios { TestClient, kill, move_clock, start, wait }
import ../share/die { Die }
import ./account { sign_in_by_form }
import ./club { Club, answer_together, new_club, plan_with }
import ./main { play }
import ./closing
import ./roster
import ./surveys
import ./teams

with scenarios, test_tabs

const header =
  "closed,survey,teams,question,asked,answered,said_yes,yes_faces,no_faces,rate,low,high"

// Presses the button, and returns the lines under the file's header.
fn download(tab: BrowserTab) -> List<Text> {
  earlier = tab.downloads().size
  tab.click("Download results")
  [file] = tab.downloads()[earlier..] else panic("one press saves one file")
  expect file.name == "results.csv"
  lines = (file.body.utf8() else never).split_text("\r\n").list().map(line => Text(line))
  expect lines[0] == "\u{feff}{header}" and lines.last() == ""
  lines[1..lines.size - 1].map(line => copy line)
}

fn rows_for(reader: TestClient, club: Club) -> List<Text> {
  download(reader.open_tab("/teams/{club.id}"))
}

fn close_at(club: Club, id: Str, when: Str) {
  move_clock((time.parse(when) else never) - Clock.now())
  club.coach.send(Server.closing.close(id))
}

const check_in = "2027-03-01,Check-in,Otters,Hurt?,16,14,6,1,1,39,7,72"

// Returns the Otters and their 16 athletes, once the survey above has closed.
fn otters_after_check_in() -> (Club, List<TestClient>) {
  (otters, asked) = (new_club(), plan_with(["Hurt?"]))
  (athletes, id) = (otters.add_athletes(16), otters.add_open_survey(asked))
  answer_together(athletes[..14], id, asked, [6])
  close_at(otters, id, "2027-03-01T12:00:00Z")
  (otters, athletes)
}

test "a coach and an athlete get the same file, before and after a restart" {
  play(() => {
    (otters, athletes) = otters_after_check_in()
    for _ in 0..2 {
      for reader in [otters.coach, athletes[0]] { expect rows_for(reader, otters) == [check_in] }
      kill()
      start([])
    }
  })
}

test "a joint survey is in each of its teams' files, and nobody else gets a row" {
  set_time_limit(3m)
  play(() => {
    (otters, athletes) = otters_after_check_in()
    (seals, terns) = (new_club("Seals", "lee"), new_club("Terns", "tom"))
    (guests, asked) = (seals.add_athletes(84, prefix: "seal"), plan_with(["Hurt?", "Hid it?"]))
    id = otters.add_joint_draft(asked, [copy seals, copy terns])
    terns.decline(id)
    otters.open(id)
    answer_together(athletes + guests[..64], id, asked, [29, 7])
    close_at(otters, id, "2027-03-08T12:00:00Z")

    joint: List<Text> = [
      "2027-03-08,Check-in,Otters; Seals,Hurt?,100,80,29,1,1,29,16,43",
      "2027-03-08,Check-in,Otters; Seals,Hid it?,100,80,7,1,1,0,0,13",
    ]
    expect rows_for(otters.coach, otters) == [Text(check_in)] + joint
    for reader in [seals.coach, guests[83]] { expect rows_for(reader, seals) == joint }

    athletes[0].send(Server.roster.leave(otters.id))
    for outsider in [otters.add_newcomer("wes"), athletes[0], terns.coach] {
      for club in [otters, seals] {
        expect outsider.send(Server.surveys.list(club.id)) fails e
          and e.kind is :forbidden | :not_found
        tab = outsider.open_tab("/teams/{club.id}")
        expect not tab.is_visible("Download results") and not tab.received_text().contains("Hurt?")
      }
    }

    expect terns.coach.send(Server.surveys.list(terns.id)).is_empty()
    expect not terns.coach.open_tab("/teams/{terns.id}").is_visible("Download results")
    expect seals.coach.send(Server.surveys.list(otters.id)) fails e and e.kind is :not_found
    expect rows_for(otters.add_athlete("lou"), otters) == [Text(check_in)] + joint
  })
}

test "text is quoted and can't run, and the date is in UTC wherever the reader is" {
  play(() => {
    die = Die { faces: [:yes, :yes, :truth, :truth, :truth, :no] }
    (terns, asked) = (new_club("Terns"), plan_with(["=Blessé?"], die: die, title: `Spring, "late"`))
    (athletes, id) = (terns.add_athletes(30), terns.add_open_survey(asked))
    answer_together(athletes, id, asked, [16])
    close_at(terns, id, "2027-03-01T23:30:00-05:00")

    tab = open_blank_tab()
    tab.set_time_zone("America/New_York")
    tab.visit("/teams/{terns.id}")
    sign_in_by_form(tab, "kim", "a-password")
    expect tab.has_text(css(".survey-row"), "Closed Mar 1, 2027")
    expect download(tab) == [`2027-03-02,"Spring, ""late""",Terns,'=Blessé?,30,30,16,2,1,40,3,70`]
  })
}

test "another team's name can't put a formula in the file, even if it's split at semicolons" {
  play(() => {
    (otters, guests) = (new_club(), new_club("x;=1+1;", "lee"))
    asked = plan_with(["Hurt; -or ill?", `Ill;"@home"?`], title: "a;b=c")
    athletes = otters.add_athletes(8) + guests.add_athletes(8, prefix: "guest")
    id = otters.add_open_survey(asked, partners: [copy guests])
    answer_together(athletes[..14], id, asked, [6, 6])
    close_at(otters, id, "2027-03-01T12:00:00Z")
    expect rows_for(otters.coach, otters) == [
      "2027-03-01,a;b=c,Otters; x;'=1+1;,Hurt; '-or ill?,16,14,6,1,1,39,7,72",
      `2027-03-01,a;b=c,Otters; x;'=1+1;,"Ill;""'@home""?",16,14,6,1,1,39,7,72`,
    ]
  })
}

test "there's no download until a survey has estimates, and then it has only that survey" {
  play(() => {
    (club, asked) = (new_club(), plan_with(["Hurt?"]))
    (athletes, _) = (club.add_athletes(16), club.add_draft(asked))
    (open, small) = (club.add_open_survey(asked), club.add_open_survey(asked))
    answer_together(athletes[..14], open, asked, [6])
    answer_together(athletes[..11], small, asked, [5])
    club.coach.send(Server.closing.close(small))
    readers = [copy club.coach, copy athletes[0]]
    for reader in readers {
      tab = reader.open_tab("/teams/{club.id}")
      expect tab.is_visible("No estimate") and not tab.is_visible("Download results")
    }

    close_at(club, open, "2027-03-01T12:00:00Z")
    for reader in readers { expect rows_for(reader, club) == [check_in] }
  })
}

test "answers from before a restart are in the number of yeses" {
  play(() => {
    (gulls, asked) = (new_club("Gulls"), plan_with(["Hurt?"]))
    (athletes, id) = (gulls.add_athletes(12), gulls.add_open_survey(asked))
    answer_together(athletes[..8], id, asked, [4])
    kill()
    start([])
    answer_together(athletes[8..], id, asked, [1])
    close_at(gulls, id, "2027-03-01T12:00:00Z")
    expect rows_for(gulls.coach, gulls) == ["2027-03-01,Check-in,Gulls,Hurt?,12,12,5,1,1,38,0,75"]
  })
}

// If the rows for one yes and for two differed, an athlete who said yes could tell that she was
// alone.
test "a row doesn't show that everyone, or everyone else, gave the same answer" {
  play(() => {
    (club, asked) = (new_club(), plan_with("A B C D E F G H".words().list()))
    (athletes, id) = (club.add_athletes(24), club.add_open_survey(asked))
    answer_together(athletes, id, asked, [0, 1, 2, 3, 21, 22, 23, 24])
    close_at(club, id, "2027-03-01T12:00:00Z")
    expect rows_for(athletes[0], club) == [
      "2027-03-01,Check-in,Otters,A,24,24,,1,1,0,0,25",
      "2027-03-01,Check-in,Otters,B,24,24,,1,1,0,0,25",
      "2027-03-01,Check-in,Otters,C,24,24,,1,1,0,0,25",
      "2027-03-01,Check-in,Otters,D,24,24,3,1,1,0,0,25",
      "2027-03-01,Check-in,Otters,E,24,24,21,1,1,100,75,100",
      "2027-03-01,Check-in,Otters,F,24,24,,1,1,100,75,100",
      "2027-03-01,Check-in,Otters,G,24,24,,1,1,100,75,100",
      "2027-03-01,Check-in,Otters,H,24,24,,1,1,100,75,100",
    ]
    expect club.coach.open_tab("/teams/{club.id}").has_text(css("main"), "fewer than three said")
  })
}

test "the earliest closing comes first, then the older survey, under the teams' present names" {
  play(() => {
    (otters, seals) = (new_club(), new_club("Seals", "lee"))
    athletes = otters.add_athletes(11) + [seals.add_athlete("sue")]
    plans = ["Late", "Older", "Newer", "Early"].map(title => plan_with(["Z?", "A?"], title: title))
    ids = plans.map(plan => seals.add_joint_draft(plan, [copy otters]))

    // They open newest first, and all close on the same day.
    deadline = Clock.now() + 2h
    for i in reverse 0..4 {
      closes = if i == 1 or i == 2 { some(deadline) } else { none }
      seals.open(ids[i], deadline: closes)
      answer_together(athletes, ids[i], plans[i], [5, 6])
    }

    seals.coach.send(Server.closing.close(ids[3]))
    wait(3h)
    seals.coach.send(Server.closing.close(ids[0]))
    _ = seals.coach.send(Server.teams.rename(seals.id, Edit.of("Seals", "Walruses")))
    expect rows_for(athletes[0], otters) == ["Early", "Older", "Newer", "Late"].flat_map(title => [
      "2027-03-01,{title},Walruses; Otters,Z?,12,12,5,1,1,38,0,75",
      "2027-03-01,{title},Walruses; Otters,A?,12,12,6,1,1,50,16,84",
    ])
  })
}

test "someone who has left gets no file from a page that was already open" {
  play(() => {
    (otters, athletes) = otters_after_check_in()
    tab = athletes[0].open_tab("/teams/{otters.id}")
    tab.set_network(:offline)
    athletes[0].send(Server.roster.leave(otters.id))
    tab.click("Download results")
    tab.set_network(:ok)
    wait(1m)
    expect tab.downloads().is_empty()
  })
}
