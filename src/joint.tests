// Scenes in which several teams answer one survey. Kim coaches the Otters, and Lee the Seals.
import calls { Edit, Seen }
import test_tabs { BrowserTab, css, wait }
import server/scenarios { TestClient }
import ./clicks { click_through }
import ./club { answer, answer_together, new_club, plan_with }
import ./main { play }
import ./closing
import ./invitations
import ./roster
import ./state { Standing }
import ./surveys
import ./teams

with scenarios, test_tabs

test "to answer, someone has to be on the list, an athlete of one of its teams, and coach none" {
  play(() => {
    (otters, seals, asked) = (new_club(), new_club("Seals", "lee"), plan_with(["Hurt?"]))
    otters.admit(seals.coach, "lee")
    (bea, cy, wes) =
      (otters.add_athlete("bea"), otters.add_athlete("cy"), seals.add_newcomer("wes"))
    others = seals.add_athletes(11, prefix: "seal")
    id = otters.add_open_survey(asked, partners: [copy seals])
    yes = answer(id, asked, [true])
    expect wes.send(Server.surveys.one(id)) fails e and e.kind is :not_found
    expect otters.listed(id).filter(line => not line.starts_with("seal"))
      == ["bea Otters", "cy Otters"]
    expect seals.coach.send(yes) fails e and e.kind is :forbidden

    bea.send(Server.roster.leave(otters.id))
    expect bea.send(yes) fails e and e.kind is :not_found
    seals.admit(bea, "bea")
    bea.send(yes)

    seals.admit(cy, "cy")
    seals.coach.send(Server.roster.make_coach(seals.id, seals.id_of("cy")))
    expect cy.send(yes) fails e and e.message == "Coaches don't answer their team's surveys."

    // Lee is then only an athlete, but was left off the list.
    seals.admit(wes, "wes")
    seals.coach.send(Server.roster.leave(seals.id))
    for latecomer in [wes, seals.coach] {
      expect latecomer.send(yes) fails e
        and e.message.starts_with("This survey opened before you joined, or")
    }

    answer_together(others, id, asked, [4])
    otters.coach.send(Server.closing.close(id))
    tab = wes.open_tab("/surveys/{id}")
    expect tab.texts(css(".rate strong")) == ["38%"]
    expect tab.has_text(css(".turnout"), "Answered by 12 of the 13 who were asked.")
  })
}

test "only the host's coaches run a joint survey, and nobody edits it or takes a team out" {
  play(() => {
    (otters, seals, terns) = (new_club(), new_club("Seals", "lee"), new_club("Terns", "tom"))
    (asked, _, _) = (plan_with(["Hurt?"]), seals.add_athlete("sue"), seals.add_newcomer("wes"))
    _ = otters.add_athlete("ann")
    (own, id) =
      (seals.add_open_survey(asked), otters.add_joint_draft(asked, [copy seals, copy terns]))
    terns.decline(id)
    otters.open(id)

    (kim, lee) = (copy otters.coach, copy seals.coach)
    rewording = Server.surveys.update(id, Edit.of(asked, plan_with(["Tired?"])))
    only_host = "Only the host team's coaches can do that."
    expect lee.send(rewording) fails e and e.message == only_host
    expect lee.send(Server.closing.set_deadline(id, Edit.of(none, Clock.now() + 1h))) fails e
      and e.message == only_host
    for call in [
      Server.closing.close(id),
      Server.surveys.delete(id, Seen.of(asked)),
      Server.invitations.drop(id, seals.id),
    ] {
      expect lee.send(call) fails e and e.message == only_host
    }

    expect seals.decline(id) fails e and e.kind is :not_found
    expect kim.send(Server.invitations.drop(id, seals.id)) fails e and e.kind is :invalid
    expect kim.send(rewording) fails e
      and e.message == "A joint survey can't be changed once it's open."
    expect seals.survey(id).teams == ["Otters", "Seals"]

    expect otters.listed(id) == ["ann Otters", "sue Seals"]
    expect kim.send(Server.roster.list(seals.id)) fails e and e.kind is :not_found
    expect kim.send(Server.teams.details(seals.id)) fails e and e.kind is :not_found
    expect kim.send(Server.surveys.list(seals.id)) fails e and e.kind is :not_found
    expect kim.send(Server.surveys.one(own)) fails e and e.kind is :not_found
    expect terns.survey(id) fails e and e.kind is :not_found
    expect terns.coach.send(Server.surveys.list(terns.id)).is_empty()
  })
}

test "someone who may not close a survey is told whose job it is, if they may see it at all" {
  play(() => {
    (otters, seals, asked) = (new_club(), new_club("Seals", "lee"), plan_with(["Hurt?"]))
    (ann, sue, wes) =
      (otters.add_athlete("ann"), seals.add_athlete("sue"), otters.add_newcomer("wes"))
    own = Server.closing.close(otters.add_open_survey(asked))
    joint = Server.closing.close(otters.add_open_survey(asked, partners: [copy seals]))
    expect ann.send(own) fails e and e.message == "Only the team's coaches can do that."
    for reader in [ann, sue, seals.coach] {
      expect reader.send(joint) fails e and e.message == "Only the host team's coaches can do that."
    }

    for (outsider, call) in [(sue, own), (seals.coach, own), (wes, own), (wes, joint)] {
      expect outsider.send(call) fails e
        and e.message == "That doesn't exist, or it belongs to a team that you aren't on."
    }
  })
}

test "a team isn't deleted while a survey that it took part in exists" {
  play(() => {
    (otters, seals, asked) = (new_club(), new_club("Seals", "lee"), plan_with(["Hurt?"]))
    (_, sue, has_answer) = (otters.add_athlete("ann"), seals.add_athlete("sue"), each(true, false))
    id = otters.add_open_survey(asked, partners: [copy seals])
    if has_answer { answer_together([sue], id, asked, [1]) }
    otters.coach.send(Server.closing.close(id))
    seals.coach.send(Server.roster.remove(seals.id, seals.id_of("sue"), Seen.of(Standing.athlete)))
    expect seals.coach.send(Server.teams.delete(seals.id)) fails e
      and e.message == "A team that has surveys can't be deleted."

    if has_answer { return }
    otters.coach.send(Server.surveys.delete(id, Seen.of(asked)))
    seals.coach.send(Server.teams.delete(seals.id))
  })
}

test "a joint list gives each name once, with its teams as they were at opening, and a warning" {
  play(() => {
    (otters, seals, asked) = (new_club(), new_club("Seals", "lee"), plan_with(["Hurt?"]))
    (_, ann, bea) = (otters.add_athlete("zoe"), otters.add_athlete("ann"), seals.add_athlete("bea"))
    seals.admit(ann, "ann")
    id = otters.add_open_survey(asked, partners: [copy seals])
    ann.send(Server.roster.leave(seals.id))
    otters.admit(bea, "bea")
    _ = seals.coach.send(Server.teams.rename(seals.id, Edit.of("Seals", "Sea Lions")))

    for reader in [otters.coach, seals.coach, ann, bea] {
      tab = reader.open_tab("/surveys/{id}")
      expect tab.texts(css(".names li")) == ["ann Otters and Seals", "bea Seals", "zoe Otters"]
      expect tab.has_text(css(".who-is-asked .alert"), "count only on the people")
      expect not tab.received_text().contains("@example.com")
    }

    expect bea.open_tab("/surveys/{id}").texts(css(".who-is-asked .alert")) == [
      "Someone who knew all the other answers could work out yours. "
        + "Any of these names could be made up, so count only on the people you know.",
    ]
    otters.coach.send(Server.closing.close(id))
    expect seals.listed(id).is_empty()
  })
}

test "a joint survey links back to the first of its teams that the reader is still on" {
  play(() => {
    (otters, seals) = (new_club(), new_club("Seals", "lee"))
    (ann, _, _) = (otters.add_athlete("ann"), otters.add_athlete("bea"), seals.add_athlete("sue"))
    seals.admit(ann, "ann")
    _ = otters.add_open_survey(plan_with(["Hurt?"]), partners: [copy seals])
    tab = ann.open_tab("/teams/{seals.id}")
    tab.click("Check-in")
    expect tab.texts(css(".back")) == ["Otters"]

    ann.send(Server.roster.leave(otters.id))
    tab.reload()
    expect tab.texts(css(".back")) == ["Seals"]
    expect tab.texts(css(".names li")) == ["ann Otters and Seals", "bea Otters", "sue Seals"]
    click_through(tab, ["I have a die", "Yes", "Send my answers"])
    expect tab.is_visible("Answered so far by 1 of the 3 who were asked.")
  })
}

test "two teams get one turnout and one result, and an athlete on both is asked once" {
  play(() => {
    (otters, seals, asked) = (new_club(), new_club("Seals", "lee"), plan_with(["Hurt?"]))
    (ann, others) =
      (otters.add_athlete("ann"), otters.add_athletes(8) + seals.add_athletes(7, prefix: "seal"))
    seals.admit(ann, "ann")
    id = otters.add_joint_draft(asked, [copy seals])
    kim = otters.coach.open_tab("/surveys/{id}")
    expect kim.is_visible("16 athletes will be asked. Nobody can be added later.")
    expect kim.has_text(css(".partners"), "It opens to your team and Seals.")
    kim.click("Open to athletes")
    expect kim.count(css(".names li")) == 16 and not kim.is_visible("Edit")

    tab = ann.open_tab("/")
    expect tab.texts(css(".survey-row .badge")) == ["Needs your answer"]
    expect tab.texts(css(".facts span"))[0] == "Otters and Seals"
    click_through(tab, ["Check-in", "I have a die", "Yes", "Send my answers"])
    expect ann.send(answer(id, asked, [true])) fails e
      and e.message == "You've already answered this survey."
    answer_together(others[..13], id, asked, [5])

    lee = seals.coach.open_tab("/surveys/{id}")
    expect lee.is_visible("Answered by 14 of the 16 who were asked")
    expect lee.texts(css("main button")) == ["Copy link"]
    wait(2s)
    click_through(kim, ["Close survey", "Close and publish"])

    for (reader, club) in [
      (otters.coach, otters),
      (others[0], otters),
      (seals.coach, seals),
      (others[14], seals),
      (ann, seals),
    ] {
      page = reader.open_tab("/")
      expect page.texts(css(".survey-row .badge")) == ["Results"]
      page.visit("/teams/{club.id}")
      page.click("Check-in")
      expect page.is_visible("A joint survey of Otters and Seals, hosted by Otters.")
      expect page.texts(css(".rate strong")) == ["39%"]
      expect page.texts(css(".range strong")) == ["Likely 7% to 72%"]
      expect page.has_text(css(".turnout"), "Answered by 14 of the 16 who were asked.")
    }

    expect lee.texts(css("main button")) == ["Print"]
    lee.click("Seals")
    expect lee.address() == "/teams/{seals.id}"
  })
}

// Two surveys get the same answers, and `from_seals` says how many of each come from the Seals. In
// the first two rows their only athlete answers or doesn't. In the last, they may give every
// answer.
test "both teams see the same turnout and result, whichever of them the answers came from" {
  set_time_limit(2m)
  (otter_count, seal_count, from_seals, count, yeses, figures) = each(
    (20, 1, [1, 0], 14, 6, some(("39%", "Likely 7% to 72%"))),
    (20, 1, [1, 0], 11, 6, none),
    (14, 16, [13, 7], 13, 8, some(("67%", "Likely 30% to 100%"))),
  )
  play(() => {
    (otters, seals, asked) = (new_club(), new_club("Seals", "lee"), plan_with(["Hurt?"]))
    (hosts, guests) =
      (otters.add_athletes(otter_count), seals.add_athletes(seal_count, prefix: "seal"))

    // They close at the same moment, so neither is shown as the other's earlier result.
    deadline = Clock.now() + 1h
    ids = from_seals.map(share => {
      id = otters.add_joint_draft(asked, [copy seals])
      otters.open(id, deadline: deadline)
      answer_together(guests[..share] + hosts[..count - share], id, asked, [yeses])
      id
    })

    turnout: Text = "{count} of the {otter_count + seal_count} who were asked"
    result = figures?.0 else "Too few answers for an estimate"
    for coach in [otters.coach, seals.coach] {
      screen = same_on_both(coach, ids).screen()
      expect screen.contains(turnout) and not screen.contains(result)
    }

    wait(2h)
    for reader in [otters.coach, seals.coach, hosts[0], guests[0]] {
      tab = same_on_both(reader, ids)
      expect tab.screen().contains(turnout) and tab.screen().contains(result)
      (rate, range) = figures else continue
      expect tab.has_text(css(".turnout"), "Answered by {turnout}.")
      expect tab.texts(css(".rate strong, .range strong")) == [rate, range]
    }
  })
}

// Expects two surveys' screens to differ only in their ids, and returns the first's tab.
fn same_on_both(reader: TestClient, ids: [Text]) -> BrowserTab {
  (first, second) = (reader.open_tab("/surveys/{ids[0]}"), reader.open_tab("/surveys/{ids[1]}"))
  expect first.screen().replace(ids[0], ids[1]) == second.screen()
  first
}
