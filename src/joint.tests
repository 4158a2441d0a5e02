// Scenes in which several teams answer one survey. Kim coaches the Otters, and Lee the Seals.
import calls { Edit, Seen }
import test_tabs { css }
import server/scenarios
import ./club { answer, answer_together, click_through, new_club, plan_with }
import ./main { play }
import ./closing
import ./invitations
import ./roster
import ./state { Standing }
import ./surveys
import ./teams

with scenarios, test_tabs

test "to answer, someone has to be on the list, an athlete of one of its teams, and coach none" {
  play(() => {
    (otters, seals, asked) = (new_club(), new_club("Seals", "lee"), plan_with(["Hurt?"]))
    otters.admit(seals.coach, "lee")
    (bea, cy, wes) =
      (otters.add_athlete("bea"), otters.add_athlete("cy"), seals.add_newcomer("wes"))
    id = otters.add_open_survey(asked, partners: [copy seals])
    yes = answer(id, asked, [true])
    expect wes.send(Server.surveys.one(id)) fails e and e.kind is :not_found
    expect otters.listed(id) == ["bea Otters", "cy Otters"]
    expect seals.coach.send(yes) fails e and e.kind is :forbidden

    bea.send(Server.roster.leave(otters.id))
    expect bea.send(yes) fails e and e.kind is :not_found
    seals.admit(bea, "bea")
    bea.send(yes)

    seals.admit(cy, "cy")
    seals.coach.send(Server.roster.make_coach(seals.id, seals.id_of("cy")))
    expect cy.send(yes) fails e and e.message == "Coaches don't answer their team's surveys."

    // Lee is then only an athlete, but was left off the list.
    seals.admit(wes, "wes")
    seals.coach.send(Server.roster.leave(seals.id))
    for latecomer in [wes, seals.coach] {
      expect latecomer.send(yes) fails e
        and e.message.starts_with("This survey opened before you joined, or")
    }

    otters.coach.send(Server.closing.close(id))
    shown = wes.send(Server.surveys.one(id))
    expect shown.stage is :closed(_) and shown.answer_count == 1 and shown.asked_count == 2
  })
}

test "only the host's coaches run a joint survey, and nobody edits it or takes a team out" {
  play(() => {
    (otters, seals, terns) = (new_club(), new_club("Seals", "lee"), new_club("Terns", "tom"))
    (asked, _, _) = (plan_with(["Hurt?"]), seals.add_athlete("sue"), seals.add_newcomer("wes"))
    (own, id) =
      (seals.add_open_survey(asked), otters.add_joint_draft(asked, [copy seals, copy terns]))
    terns.decline(id)
    otters.coach.send(Server.surveys.open(id, otters.opening(id)))

    (kim, lee) = (copy otters.coach, copy seals.coach)
    rewording = Server.surveys.update(id, Edit.of(asked, plan_with(["Tired?"])))
    only_host = "Only the host team's coaches can do that."
    expect lee.send(rewording) fails e and e.message == only_host
    expect lee.send(Server.closing.set_deadline(id, Edit.of(none, Clock.now() + 1h))) fails e
      and e.message == only_host
    for call in [
      Server.closing.close(id),
      Server.surveys.delete(id, Seen.of(asked)),
      Server.invitations.drop(id, seals.id),
    ] {
      expect lee.send(call) fails e and e.message == only_host
    }

    expect seals.decline(id) fails e and e.kind is :not_found
    expect kim.send(Server.invitations.drop(id, seals.id)) fails e and e.kind is :invalid
    expect kim.send(rewording) fails e
      and e.message == "A joint survey can't be changed once it's open."
    expect seals.survey(id).teams == ["Otters", "Seals"]

    expect otters.listed(id) == ["sue Seals"]
    expect kim.send(Server.roster.list(seals.id)) fails e and e.kind is :not_found
    expect kim.send(Server.teams.details(seals.id)) fails e and e.kind is :not_found
    expect kim.send(Server.surveys.list(seals.id)) fails e and e.kind is :not_found
    expect kim.send(Server.surveys.one(own)) fails e and e.kind is :not_found
    expect terns.survey(id) fails e and e.kind is :not_found
    expect terns.coach.send(Server.surveys.list(terns.id)).is_empty()
  })
}

test "a team isn't deleted while a survey that it took part in exists" {
  play(() => {
    (otters, seals, asked) = (new_club(), new_club("Seals", "lee"), plan_with(["Hurt?"]))
    (sue, has_answer) = (seals.add_athlete("sue"), each(true, false))
    id = otters.add_open_survey(asked, partners: [copy seals])
    if has_answer { answer_together([sue], id, asked, [1]) }
    otters.coach.send(Server.closing.close(id))
    seals.coach.send(Server.roster.remove(seals.id, seals.id_of("sue"), Seen.of(Standing.athlete)))
    expect seals.coach.send(Server.teams.delete(seals.id)) fails e
      and e.message == "A team that has surveys can't be deleted."

    if has_answer { return }
    otters.coach.send(Server.surveys.delete(id, Seen.of(asked)))
    seals.coach.send(Server.teams.delete(seals.id))
  })
}

test "a joint list gives each name once, with its teams as they were at opening, and a warning" {
  play(() => {
    (otters, seals, asked) = (new_club(), new_club("Seals", "lee"), plan_with(["Hurt?"]))
    (_, ann, bea) = (otters.add_athlete("zoe"), otters.add_athlete("ann"), seals.add_athlete("bea"))
    seals.admit(ann, "ann")
    id = otters.add_open_survey(asked, partners: [copy seals])
    ann.send(Server.roster.leave(seals.id))
    otters.admit(bea, "bea")
    _ = seals.coach.send(Server.teams.rename(seals.id, Edit.of("Seals", "Sea Lions")))

    for reader in [otters.coach, seals.coach, ann, bea] {
      tab = reader.open_tab("/surveys/{id}")
      expect tab.texts(css(".names li")) == ["ann Otters and Seals", "bea Seals", "zoe Otters"]
      expect tab.has_text(css(".who-is-asked .alert"), "count only on the people")
      expect not tab.received_text().contains("@example.com")
    }

    expect bea.open_tab("/surveys/{id}").texts(css(".who-is-asked .alert")) == [
      "Someone who knew all the other answers could work out yours. "
        + "Any of these names could be made up, so count only on the people you know.",
    ]
    otters.coach.send(Server.closing.close(id))
    expect seals.listed(id).is_empty()
  })
}
