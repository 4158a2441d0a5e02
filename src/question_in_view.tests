// Scenes in Chromium, which measure whether an athlete can see the question that she's answering.
import test_tabs { BoundingBox, BrowserTab, css }
import server/scenarios
import ./club { new_club, plan_with }
import ./main { play }

with scenarios, test_tabs

fn bottom_of(box: BoundingBox) -> F64 { box.y + box.height }

// The top and the bottom of what a phone's two bars leave of the window.
fn between_bars(tab: BrowserTab) -> (F64, F64) {
  (bottom_of(tab.bounding_box(css(".shell > header"))), tab.bounding_box(css("nav")).y)
}

fn press_at_end(tab: BrowserTab, button: Str) {
  if button == "Next" { tab.click("No") }
  tab.scroll_by(css(".shell > header"), 0.0, 10_000.0)
  tab.click(button)
}

test "on a small phone, each question comes up between the bars" {
  set_time_limit(2m)
  play(() => {
    texts: List<Str> = [
      "In the past month, have you trained through an injury?",
      "In the past month, have you hidden pain from a coach or physio?",
      "This season, have you taken painkillers to get through a session?",
    ]
    club = new_club()
    athletes = club.add_athletes(24)
    id = club.add_open_survey(plan_with(texts, title: "Mid-season check-in"))
    for (width, height) in [(375, 553), (360, 640), (390, 844)] {
      tab = athletes[0].open_tab("/surveys/{id}")
      tab.resize(width, height)
      for (button, number) in [
        ("I have a die", 1), ("Next", 2), ("Next", 3), ("Back", 2), ("Back", 1),
      ] {
        press_at_end(tab, button)
        (top, bottom) = between_bars(tab)
        for shown in ["Question {number} of 3", texts[number - 1]] {
          box = tab.bounding_box(css("form :is(span, h2)", text: shown))
          expect top <= box.y and bottom_of(box) <= bottom
        }
      }

      tab.close()
    }
  })
}
