// What the page promises about an athlete's answers. Someone who knew all the others could work
// them out, so it mustn't say that a coach never can. Nor may it say that a joint survey never
// gives away one team's own result.
import test_tabs { css, open_tab }
import server/scenarios
import ./account { joined }
import ./clicks { click_through }
import ./club { Club, answer, answer_together, new_club, plan_with }
import ./main { play }
import ./closing

with scenarios, test_tabs

test "an athlete isn't told that their coach never sees their answers" {
  play(() => {
    club = new_club()
    (ann, id) = (club.add_athlete("ann"), club.add_open_survey(plan_with(["Hurt?"])))
    expect not ann.open_tab("/surveys/{id}").has_text(css("main"), "never sees your answers")
    expect not joined("bea").open_tab("/join/{club.code()}").has_text(css("main"), "never")
  })
}

// Add a sentence only if it's true of a team whose coach has made up every other account, and of a
// joint survey whose host has, or that only one team answers.
const true_assurances: List<Text> = [
  "Ask the question that nobody wants to answer",
  "In Dice Survey, a private roll sometimes dictates the answer",
  "Nobody else can answer it",
  "The app doesn't show any coach your answers, only totals for the whole group",
  "They've been added to the survey's totals, and the app doesn't show them again, even to you",
  "You're never asked what you rolled, so any answer could be the die's",
  "It can't allow for athletes who didn't answer, or who didn't follow their die",
  "So nobody has to own up, and the team still learns its true rate",
  "Only the team's rate and its number of yeses are shown, and only if at least 12 of you answer",
  "One rate is shown for all the teams together, with their number of yeses, and only if at least 12 answer in all",
]

fn is_assurance(sentence: Str) -> Bool {
  denials = "never|nobody|no one|can't|cannot|doesn't|won't|anonym|secret|private|hidden|confiden"
  is_about_a_team = has_any(sentence, "team") and has_any(sentence, "result|rate")
  (has_any(sentence, "answer|totals") and has_any(sentence, denials))
    or (is_about_a_team and has_any(sentence, "{denials}|no |not |none|nothing|alone|only"))
}

fn has_any(sentence: Str, words: Str) -> Bool {
  words.split('|').list().any(word => sentence.lower_ascii().contains(word))
}

test "whatever a screen says to reassure someone about answers or results is known to be true" {
  set_time_limit(3m)
  play(() => {
    (club, asked) = (new_club(), plan_with(["Hurt?"]))
    (athletes, seals) = (club.add_athletes(13), new_club("Seals", "lee"))
    _ = seals.add_athlete("sue")
    var ids = List<Text>()
    for partners in [List<Club>(), [copy seals]] {
      opened = List.filled_by(3, _ => club.add_open_survey(asked, partners: partners))
      for id in opened[..2] { answer_together(athletes[..12], id, asked, [5]) }
      for id in opened[1..] { club.coach.send(Server.closing.close(id)) }
      ids += opened + [club.add_joint_draft(asked, partners)]
    }

    paths: List<Text> = [
      "/",
      "/how-it-works",
      "/account",
      "/join/{club.code()}",
      "/teams/{club.id}",
      "/teams/{club.id}/people",
      "/new-survey/{club.id}",
      "/invitations/{seals.id}/{ids[7]}",
    ]
    survey_paths = ids.map(id => "/surveys/{id}")
    (late, waiting, stranger) = (club.add_athlete("lou"), club.add_newcomer("wes"), joined("mal"))
    readers = [
      copy club.coach,
      copy athletes[0],
      copy athletes[12],
      late,
      waiting,
      stranger,
      copy seals.coach,
    ]

    var shown = List<Text>()
    for tab in readers.map(reader => reader.open_tab("/")) + [open_tab("/")] {
      for path in paths + survey_paths {
        tab.visit(path)
        shown += tab.screen().replace("?", ".").lines().map(line => Text(line))
      }

      tab.close()
    }

    sentences = shown.flat_map(line => line.split('.').list().map(part => Text(part.trim())))
    assurances = Set.of(sentences.filter(sentence => is_assurance(sentence))).keys()
    expect assurances.filter(sentence => not true_assurances.has(sentence)) == []
    expect assurances.size == true_assurances.size
  })
}

test "an athlete is told beforehand that the number of yeses will be shown" {
  play(() => {
    (club, seals, asked) = (new_club(), new_club("Seals", "lee"), plan_with(["Hurt?"]))
    (tab, _) = (club.add_athlete("ann").open_tab("/how-it-works"), seals.add_athlete("sue"))
    expect tab.has_text(css(".points"), "a rate and a number of yeses")
    for partners in [List<Club>(), [copy seals]] {
      tab.visit("/surveys/{club.add_open_survey(asked, partners: partners)}")
      expect tab.has_text(css(".promises"), "number of yeses")
    }
  })
}

test "How it works says when someone could work out an athlete's answers" {
  play(() => {
    tab = open_tab("/how-it-works")
    expect tab.has_text(
      css(".points"),
      "Someone who knew all the other answers could work out yours",
    )
    expect tab.has_text(css(".points"), "answer only if those are really your teammates")
  })
}

test "How it works and the joining page say what a joint survey shares" {
  play(() => {
    tab = joined("ann").open_tab("/join/{new_club().code()}")
    expect tab.has_text(css("main"), "joint survey, the other teams will see your name")
    tab.visit("/how-it-works")
    for point in [
      "one rate for everyone together",
      "every team that takes part sees your name and your team",
      "count only on the people you know",
    ] {
      expect tab.has_text(css(".points"), point)
    }
  })
}

test "a coach reads before accepting that the result could be her team's own, as anyone can" {
  play(() => {
    (otters, seals) = (new_club(), new_club("Seals", "lee"))
    id = otters.add_draft(plan_with(["Hurt?"]))
    otters.invite(id, seals)
    tab = seals.coach.open_tab("/invitations/{seals.id}/{id}")
    expect not tab.screen().contains("none for your team alone")
    expect tab.has_text(
      css(".terms"),
      "If few from other teams answer, the result is in effect your team's own, and every team sees it.",
    )
    expect open_tab("/how-it-works").has_text(
      css(".points"),
      "If few from other teams answer, the result is in effect one team's own, and every team sees it.",
    )
  })
}

test "a joint survey doesn't speak as if it were one team's" {
  play(() => {
    (otters, seals, asked) = (new_club(), new_club("Seals", "lee"), plan_with(["Hurt?"]))
    (_, sue) = (otters.add_athlete("ann"), seals.add_athlete("sue"))
    id = otters.add_joint_draft(asked, [copy seals])
    coach = otters.coach.open_tab("/surveys/{id}")
    expect coach.has_text(css("main"), "Once it's open, a joint survey can't be edited")
    click_through(coach, ["Open to athletes", "Open anyway"])

    tab = sue.open_tab("/surveys/{id}")
    expect tab.has_text(css(".promises"), "One rate is shown for all the teams together")
    expect not tab.screen().contains("the team's") and not tab.screen().contains("teammates")

    late = seals.add_athlete("wes").open_tab("/")
    expect late.texts(css(".survey-row .badge")) == ["Not on its list"]
    late.click("Check-in")
    expect late.has_text(css("main"), "It opened before you joined, or while you coached")
    expect late.count(css("main button")) == 0
  })
}
