// Most athletes go by the pictures, so these count the pips on every face that's drawn.
import calls { Edit }
import random
import test_tabs { BoundingBox, BrowserTab, css, open_tab, wait }
import server/scenarios
import ../share/die { Die, Face }
import ./clicks { click_through }
import ./club { answer_together, new_club, plan_with }
import ./main { play }
import ./closing
import ./surveys

with scenarios, test_tabs

// The pips on each face in a row of them.
fn pips_in(tab: BrowserTab, row: Str) -> List<Int> {
  List.filled_by(tab.count(css("{row} .die-face")), i => {
    tab.count(css("{row} > :nth-child({i + 1}) circle"))
  })
}

// Each instruction, with the pips on the faces beside it.
fn legend(tab: BrowserTab) -> List<(Text, List<Int>)> {
  words = tab.texts(css(".legend strong"))
  List.filled_by(words.size, i => (words[i], pips_in(tab, ".legend li:nth-child({i + 1}) .faces")))
}

fn beside(yes: [Int], truth: [Int], no: [Int]) -> List<(Text, List<Int>)> {
  [("Say yes", yes), ("Tell the truth", truth), ("Say no", no)]
}

test "each of a survey's screens draws the faces that its coach chose" {
  play(() => {
    die = Die { faces: [:truth, :yes, :yes, :truth, :no, :truth] }
    chosen = beside([2, 3], [1, 4, 6], [5])
    (club, asked) = (new_club(), plan_with(["Hurt?", "Tired?"], die: die))
    (athletes, id) = (club.add_athletes(13), club.add_draft(asked))
    coach = club.coach.open_tab("/surveys/{id}/edit")
    expect pips_in(coach, ".sides") == [1, 2, 3, 4, 5, 6]
    coach.visit("/surveys/{id}")
    expect legend(coach) == chosen
    coach.click("Open to athletes")
    expect legend(coach) == chosen

    athlete = athletes[0].open_tab("/surveys/{id}")
    expect legend(athlete) == chosen
    athlete.click("I have a die")
    expect legend(athlete) == chosen
    click_through(athlete, ["Yes", "Next"])
    expect legend(athlete) == chosen

    answer_together(athletes[1..], id, asked, [5, 5])
    club.coach.send(Server.closing.close(id))
    athlete.reload()
    expect legend(athlete) == chosen
  })
}

test "an athlete sees the right faces for every die that a coach can choose" {
  set_time_limit(3m)
  play(() => {
    club = new_club()
    var asked = plan_with(["Hurt?"])
    (ann, id) = (club.add_athlete("ann"), club.add_open_survey(asked))
    tab = ann.open_tab("/surveys/{id}")
    var die_count = 0
    for code in 0..3.pow(6) {
      faces = List.filled_by(6, side => Face.all[code / 3.pow(side) % 3])
      if not Face.all.all(face => faces.has(face)) { continue }
      next = plan_with(["Hurt?"], die: Die { faces })
      asked = club.coach.send(Server.surveys.update(id, Edit.of(asked, next)))
      wait(2s)
      expect legend(tab) == beside(sides(faces, :yes), sides(faces, :truth), sides(faces, :no))
      die_count += 1
    }

    expect die_count == 540
  })
}

fn sides(faces: [Face], wanted: Face) -> List<Int> {
  [1, 2, 3, 4, 5, 6].filter(side => faces[side - 1] == wanted)
}

test "How it works draws the usual die, and the rolls that its made-up team follows" {
  play(() => {
    tab = open_tab("/how-it-works")
    expect legend(tab) == beside([1], [2, 3, 4, 5], [6])
    var dice = random.new(1)  // the made-up team's first seed
    rolls = List.filled_by(30, _ => dice.below(6) + 1)
    expect pips_in(tab, ".team") == rolls
    for i, roll in rolls {
      face = if roll == 1 { "yes" } else if roll == 6 { "no" } else { "truth" }
      expect tab.count(css(".team > .face-{face}:nth-child({i + 1})")) == 1
    }
  })
}

// A pip that's too small, off its face or under another would still be counted above.
test "every pip can be seen, apart from the others" {
  set_time_limit(2m)
  play(() => {
    tab = open_tab("/")
    for number in 1..=6 {
      drawing = ".dice > :nth-child({number})"
      face = tab.bounding_box(css("{drawing} rect"))
      pips = tab.bounding_boxes(css("{drawing} circle"))
      expect pips.size == number
      for pip in pips {
        expect pip.width >= face.width / 10.0 and is_inside(pip, face)
        expect pips.count(other => other.overlaps(pip)) == 1
      }
    }
  })
}

fn is_inside(inner: BoundingBox, outer: BoundingBox) -> Bool {
  outer.x <= inner.x <= outer.x + outer.width - inner.width
    and outer.y <= inner.y <= outer.y + outer.height - inner.height
}
