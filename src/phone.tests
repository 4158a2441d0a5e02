// Scenes in Chromium, which measure what can be seen on a phone, or in any other small window.
import calls { Edit }
import test_tabs { BoundingBox, BrowserTab, css, wait }
import server/scenarios { TestClient }
import ../share/plan { Plan }
import ./closing
import ./club { answer_together, new_club, plan_with }
import ./main { play }
import ./surveys

with scenarios, test_tabs

fn bottom_of(box: BoundingBox) -> F64 { box.y + box.height }

// The top and the bottom of what the bars leave of the window. Only a phone has one at the bottom.
fn between_bars(tab: BrowserTab, height: Int) -> (F64, F64) {
  (top, nav) = (bottom_of(tab.bounding_box(css(".shell > header"))), tab.bounding_box(css("nav")))
  (top, if nav.y > top { nav.y } else { F64(height) })
}

// ## Long words and long lists

test "the longest names and questions fit on a phone" {
  set_time_limit(2m)
  play(() => {
    club = new_club("W".repeat(60), "w".repeat(40))
    athletes = club.add_athletes(12)
    _ = club.add_athlete("a".repeat(40))
    asked = Plan { ..plan_with(["W".repeat(200)], title: "W".repeat(80)), note: "W".repeat(600) }
    (closed, open) = (club.add_open_survey(asked), club.add_open_survey(asked))
    answer_together(athletes, closed, asked, [6])
    club.coach.send(Server.closing.close(closed))
    _ = club.add_newcomer("m".repeat(40))
    guests = ["M", "N"].map(letter => new_club(letter.repeat(60), "coach-{letter.lower_ascii()}"))
    _ = guests[0].add_athlete("g".repeat(40))
    (joint, draft) =
      (club.add_open_survey(asked, partners: guests), club.add_joint_draft(asked, guests[..1]))
    club.invite(draft, guests[1])
    guests[0].accept(draft)
    paths: List<Text> = [
      "/",
      "/teams/{club.id}",
      "/teams/{club.id}/people",
      "/join/{club.code()}",
      "/new-survey/{club.id}",
      "/surveys/{open}",
      "/surveys/{open}/edit",
      "/surveys/{closed}",
      "/surveys/{joint}",
      "/surveys/{draft}",
      "/teams/{guests[0].id}",
      "/invitations/{guests[0].id}/{draft}",
    ]
    for reader in [club.coach, athletes[0], guests[0].coach] {
      tab = reader.open_tab("/")
      tab.resize(390, 800)
      too_wide = paths.filter(path => {
        tab.visit(path)
        tab.overflows_horizontally(css("html"))
      })

      expect too_wide == []
    }
  })
}

test "on a phone, the warning comes before 100 names, and she can start or read them all first" {
  set_time_limit(3m)
  play(() => {
    teams = ["Gulls", "Otters", "Seals", "Terns"]
    clubs = teams.map(team => new_club(team, "coach-{team.lower_ascii()}"))
    var athletes = List<TestClient>(), listed = List<Text>()
    for i, team in teams {
      for number in 10..35 {
        name: Text = "{team.lower_ascii()}{number}"
        athletes.push(clubs[i].add_athlete(name))
        listed.push("{name} {team}")
      }
    }

    id = clubs[0].add_open_survey(plan_with(["Hurt?"]), partners: clubs[1..])
    tab = athletes[0].open_tab("/surveys/{id}")
    tab.resize(390, 844)
    expect tab.texts(css(".names li")) == listed and tab.is_visible("100 names")
    (warning, button) =
      (tab.bounding_box(css(".who-is-asked .alert")), tab.bounding_box("I have a die"))
    expect tab.bounding_boxes(css(".names li")).all(name => name.y >= bottom_of(warning))
    expect bottom_of(warning) <= button.y and bottom_of(button) <= 2.0 * 844.0

    // She scrolls down. The button stays in sight, and each name is at some point clear of it.
    var seen = Set<Int>()
    for _ in 0..10 {
      tab.scroll_by(css(".shell > header"), 0.0, 500.0)
      ((top, bottom), bar) = (between_bars(tab, 844), tab.bounding_box(css(".start")))
      expect top <= bar.y and bottom_of(bar) <= bottom + 1.0 and bottom < 844.0
      for i, name in tab.bounding_boxes(css(".names li")) {
        if top <= name.y and bottom_of(name) <= bar.y { seen.add(i) }
      }
    }

    expect seen.size == 100
    tab.click("I have a die")
    expect tab.is_visible("Hurt?")
  })
}

test "on a phone, a long list of newcomers opens at its first name, and fits" {
  set_time_limit(2m)
  play(() => {
    club = new_club()
    tab = club.coach.open_tab("/teams/{club.id}/people")
    tab.resize(375, 553)
    for number in 0..20 { _ = club.add_newcomer("{"w".repeat(40)}{number}") }
    wait(2s)
    tab.click("Let all 20 in")
    first = tab.bounding_boxes(css("dialog li"))[0]
    expect 0.0 <= first.y and bottom_of(first) <= 553.0
    expect not tab.overflows_horizontally(css("dialog"))
  })
}

// ## Each question

// Each button, and the number of the question that it brings up.
const presses: List<(Str, Int)> = [
  ("I have a die", 1), ("Next", 2), ("Next", 3), ("Back", 2), ("Back", 1),
]

fn press_at_end(tab: BrowserTab, button: Str) {
  // A click would miss No if it were partly behind the bottom bar.
  if button == "Next" { tab.press_in("No", "enter") }
  tab.scroll_by(css(".shell > header"), 0.0, 10_000.0)
  tab.click(button)
}

test "on a small phone, each question comes up between the bars" {
  set_time_limit(2m)
  play(() => {
    texts: List<Str> = [
      "In the past month, have you trained through an injury?",
      "In the past month, have you hidden pain from a coach or physio?",
      "This season, have you taken painkillers to get through a session?",
    ]
    club = new_club()
    athletes = club.add_athletes(24)
    id = club.add_open_survey(plan_with(texts, title: "Mid-season check-in"))
    for (width, height) in [(375, 553), (360, 640), (390, 844)] {
      tab = athletes[0].open_tab("/surveys/{id}")
      tab.resize(width, height)
      for (button, number) in presses {
        press_at_end(tab, button)
        (top, bottom) = between_bars(tab, height)
        for shown in ["Question {number} of 3", texts[number - 1]] {
          box = tab.bounding_box(css("form :is(span, h2)", text: shown))
          expect top <= box.y and bottom_of(box) <= bottom
        }
      }

      tab.close()
    }
  })
}

test "a notice that takes the questions' place comes up between the bars too" {
  play(() => {
    (club, asked) = (new_club(), plan_with(["Hurt?"]))
    (athletes, id) = (club.add_athletes(24), club.add_open_survey(asked))
    tab = athletes[0].open_tab("/surveys/{id}")
    tab.resize(375, 553)
    press_at_end(tab, "I have a die")
    tab.press_in("No", "enter")
    if each(true, false) {
      press_at_end(tab, "Send my answers")
    } else {
      tab.scroll_by(css(".shell > header"), 0.0, 10_000.0)
      _ = club.coach.send(Server.surveys.update(id, Edit.of(asked, plan_with(["Ill?"]))))
      wait(2s)
    }

    ((top, bottom), title) = (between_bars(tab, 553), tab.bounding_box(css(".notice h2")))
    expect top <= title.y and bottom_of(title) <= bottom
  })
}

const margin = 20.0  // There may be this much room above a question's number.

type Width = Int where 320 <= it <= 1200
type Height = Int where 300 <= it <= 900
type WordCount = Int where 0 <= it <= 38

// A long note stands in for a long list of names.
test "whatever the window and the words, a question shows from its number down, as far as it fits" (
  width: Width,
  height: Height,
  word_counts: [WordCount; 3],
  has_long_heading: Bool,
) {
  set_time_limit(2m)
  play(() => {
    texts = List.filled_by(3, i => "Is {i}{" WWWW".repeat(word_counts[i])}?")
    var asked = plan_with(texts.map(text => text[..]))
    if has_long_heading {
      (asked.title, asked.note) = ("WWW ".repeat(20), "A\n".repeat(100))
    }

    club = new_club()
    tab = club.add_athlete("ann").open_tab("/surveys/{club.add_open_survey(asked)}")
    tab.resize(width, height)
    for (button, number) in presses {
      press_at_end(tab, button)
      (top, bottom) = between_bars(tab, height)
      first = tab.bounding_box(css("form span", text: "Question {number} of 3"))
      question = tab.bounding_box(css("form h2", text: texts[number - 1]))
      expect top <= first.y and first.y <= question.y and question.y + 40.0 <= bottom
      if bottom_of(question) - first.y <= bottom - top - margin {
        expect bottom_of(question) <= bottom
      }
    }
  })
}
