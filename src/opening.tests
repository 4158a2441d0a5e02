// Scenes in which a coach is told who a survey will ask, and opens it.
import tasks
import test_tabs { css, wait }
import server/scenarios
import ./account { signed_in }
import ./clicks { click_through }
import ./club { answer, answer_together, new_club, plan_with }
import ./main { old_disk, play, play_on }
import ./closing
import ./home
import ./invitations
import ./roster
import ./surveys

with scenarios, test_tabs

const one_waiting = "1 person who is waiting to join won't be asked, unless you let them in first."
const no_estimate = "There can be no estimate, since that takes 12 answers."

test "a coach is told how many will be asked, and confirms if anyone is waiting or it's too few" {
  (athlete_count, waiting_count, asked, warnings): (Int, Int, Str, List<Text>) = each(
    (12, 0, "12 athletes", []),
    (14, 1, "14 athletes", [one_waiting]),
    (11, 0, "11 athletes", [no_estimate]),
    (1, 0, "1 athlete", [no_estimate]),
    (
      0,
      2,
      "0 athletes",
      [
        "2 people who are waiting to join won't be asked, unless you let them in first.",
        no_estimate,
      ],
    ),
  )
  play(() => {
    club = new_club()
    _ = (club.add_athletes(athlete_count), club.add_coach("lee"))
    for number in 0..waiting_count { _ = club.add_newcomer("wes{number}") }
    id = club.add_draft(plan_with(["Hurt?"]))
    tab = club.coach.open_tab("/surveys/{id}")
    expect tab.is_visible("{asked} will be asked. Nobody can be added later.")
    expect tab.texts(css(".alert")) == warnings

    tab.click("Open to athletes")
    if not warnings.is_empty() {
      expect tab.is_visible("Open it to {asked}?")
      expect tab.has_text(css("dialog"), "{warnings.join(" ")} Nobody can be added later.")
      tab.click("Cancel")
      expect club.survey(id).stage is :draft
      click_through(tab, ["Open to athletes", "Open anyway"])
    }

    expect club.survey(id).stage is :open(_) and club.survey(id).asked_count == athlete_count
  })
}

test "a survey doesn't open on numbers that have changed since its coach was told" {
  play(() => {
    (club, asked) = (new_club(), plan_with(["Hurt?"]))
    (athletes, id) = (club.add_athletes(12), club.add_draft(asked))
    told = club.opening(id)
    tab = club.coach.open_tab("/surveys/{id}")
    if each(true, false) {
      athletes[0].send(Server.roster.leave(club.id))
    } else {
      _ = club.add_newcomer("wes")
    }

    expect club.coach.send(Server.surveys.open(id, told)) fails e and e.code == "changed_elsewhere"
    wait(2s)
    click_through(tab, ["Open to athletes", "Open anyway"])
    expect club.survey(id).stage is :draft
    click_through(tab, ["Open to athletes", "Open anyway"])
    expect club.survey(id).stage is :open(_)
  })
}

test "someone who is let in as a survey opens is either left off its list, or stops it opening" {
  play(() => {
    simulate(only: [], () => {
      (club, asked) = (new_club(), plan_with(["Hurt?"]))
      (lee, wes, id) = (club.add_coach("lee"), club.add_newcomer("wes"), club.add_draft(asked))
      opening = Server.surveys.open(id, club.opening(id))
      admitting = Server.roster.let_in(club.id, [club.id_of("wes")])
      replies = tasks.map_index(2, i => {
        if i == 0 { club.coach.post_call(opening) } else { lee.post_call(admitting) }
      })

      expect replies[1].status() == 200
      expect (club.survey(id).stage is :open(_)) == (replies[0].status() == 200)
      expect wes.send(answer(id, asked, [true])) fails _
    })
  })
}

// ## Joint surveys

const one_team_only: Text = "This joint survey can't open, since everyone that it would ask is an "
  + "athlete of the same team. Its result would be that team's own."

test "the host hears of its own waiting people only, and of any change in who takes part" {
  play(() => {
    (otters, seals) = (new_club(), new_club("Seals", "lee"))
    _ = (
      otters.add_athletes(12),
      otters.add_newcomer("wes"),
      seals.add_newcomer("wim"),
      seals.add_newcomer("wu"),
    )
    id = otters.add_joint_draft(plan_with(["Hurt?"]), [copy seals])
    expect otters.coach.open_tab("/surveys/{id}").texts(css(".alert.warning")) == [
      "1 person who is waiting to join your team won't be asked as part of it, unless you let them in first.",
    ]

    // The Seals have no athletes, so the number that will be asked stays the same.
    told = otters.opening(id)
    seals.decline(id)
    expect otters.coach.send(Server.surveys.open(id, told)) fails e
      and e.code == "changed_elsewhere"
  })
}

test "a team that declines as a survey opens either stops it opening, or is too late" {
  play(() => {
    simulate(only: [], () => {
      (otters, seals, asked) = (new_club(), new_club("Seals", "lee"), plan_with(["Hurt?"]))
      _ = (otters.add_athlete("ann"), seals.add_athlete("sue"))
      id = otters.add_joint_draft(asked, [copy seals])
      (opening, declining) =
        (Server.surveys.open(id, otters.opening(id)), Server.invitations.decline(seals.id, id))
      replies = tasks.map_index(2, i => {
        if i == 0 { otters.coach.post_call(opening) } else { seals.coach.post_call(declining) }
      })

      has_opened = replies[0].status() == 200
      expect has_opened != (replies[1].status() == 200)
      expect otters.listed(id) == if has_opened { ["ann Otters", "sue Seals"] } else { [] }
    })
  })
}

test "a host with no athletes is told why it can't ask one guest, and opens once another accepts" {
  play(() => {
    (otters, seals, terns) = (new_club(), new_club("Seals", "lee"), new_club("Terns", "tom"))
    _ = (seals.add_athletes(16), terns.add_athletes(5, prefix: "tern"))
    id = otters.add_draft(plan_with(["Hurt?"]))
    for guest in [seals, terns] { otters.invite(id, guest) }
    seals.accept(id)

    tab = otters.coach.open_tab("/surveys/{id}")
    click_through(tab, ["Open to athletes", "Open anyway"])
    expect tab.is_visible(one_team_only) and otters.survey(id).stage is :draft
    expect tab.texts(css(".guests .badge")) == ["Accepted", "Invited"]

    terns.accept(id)
    wait(2s)
    click_through(tab, ["Open to athletes", "Open to athletes"])  // The teams have changed.
    expect tab.is_visible("Answered by 0 of the 21 who were asked")
  })
}

test "opening is refused just when one team has everyone who would be asked" {
  (only_otters, on_both, only_seals, asked_count): (Int, Int, Int, Int?) =
    each((14, 0, 0, none), (0, 3, 13, none), (8, 0, 8, 16), (1, 3, 1, 5), (0, 0, 0, 0))
  play(() => {
    (otters, seals) = (new_club(), new_club("Seals", "lee"))
    _ = (otters.add_athletes(only_otters), seals.add_athletes(only_seals, prefix: "seal"))
    for number, athlete in otters.add_athletes(on_both, prefix: "both") {
      seals.admit(athlete, "both{number}")
    }

    id = otters.add_joint_draft(plan_with(["Hurt?"]), [copy seals])
    if asked_count is some(count) {
      otters.open(id)
      expect otters.survey(id).is_joint and otters.survey(id).asked_count == count
    } else {
      expect otters.open(id) fails e and e.message == one_team_only
      expect otters.guests(id) == ["Seals accepted"]
    }
  })
}

test "a joint survey that an earlier release opened to one team's athletes goes on" {
  play_on(old_disk, () => {
    lee = signed_in("lee")
    [joint] = lee.send(Server.home.overview()).open else never
    answer_together(List.filled_by(12, n => signed_in("athlete{n}")), joint.id, joint.plan, [5])
    lee.send(Server.closing.close(joint.id))
    expect lee.open_tab("/surveys/{joint.id}").texts(css(".rate strong")) == ["38%"]
  })
}
