// Scenes in which a draft's coach invites other teams, and their coaches reply.
import calls { Edit }
import tasks
import test_tabs { css, wait }
import server/scenarios
import ./clicks { click_through }
import ./club { new_club, plan_with }
import ./main { play }
import ./surveys
import ./teams

with scenarios, test_tabs

test "a coach invites teams by their codes, and drops one" {
  play(() => {
    (otters, seals, terns) = (new_club(), new_club("Seals", "lee"), new_club("Terns", "tom"))
    tab = otters.coach.open_tab("/surveys/{otters.add_draft(plan_with(["Hurt?"]))}")
    for code in [seals.code(), terns.code().lower_ascii(), "nonsense"] {
      tab.type("Team code", code)
      tab.click("Invite team")
    }

    expect tab.is_visible("No team has that code.")
    expect tab.texts(css(".guests .name")) == ["Seals", "Terns"]
    expect tab.texts(css(".guests .badge")) == ["Invited", "Invited"]
    tab.click("Drop Seals")
    expect tab.texts(css(".guests .name")) == ["Terns"]

    // Her own changes don't make her press twice.
    click_through(tab, ["Open to athletes", "Open anyway"])
    expect tab.is_visible("Answered by 0 of the 0 who were asked")
  })
}

test "an invitation is refused for an unknown code, the host's own, a repeat, and a tenth team" {
  play(() => {
    otters = new_club()
    id = otters.add_draft(plan_with(["Hurt?"]))
    others = List.filled_by(10, number => new_club("Team {number}", "coach{number}"))
    expect otters.coach.send(Server.invitations.send(id, "AAAA-AAAA")) fails e
      and e.message == "No team has that code."
    expect otters.invite(id, otters) fails e and e.message == "That's your own team's code."

    for other in others[..9] { otters.invite(id, other) }
    expect otters.invite(id, others[0]) fails e
      and e.message == "That team has already been invited."
    expect otters.invite(id, others[9]) fails e
      and e.message == "You can invite up to 9 other teams. Drop one to make room."
    expect otters.guests(id) == List.filled_by(9, number => "Team {number} invited")

    otters.coach.send(Server.invitations.drop(id, others[8].id))
    otters.invite(id, others[9])
  })
}

test "only the host's coaches invite or drop a team, and only before opening" {
  play(() => {
    (otters, seals, terns) = (new_club(), new_club("Seals", "lee"), new_club("Terns", "tom"))
    (ann, id) = (otters.add_athlete("ann"), otters.add_draft(plan_with(["Hurt?"])))
    otters.invite(id, seals)
    changes = [Server.invitations.send(id, terns.code()), Server.invitations.drop(id, seals.id)]
    for change in changes {
      expect ann.send(change) fails e and e.kind is :not_found
      expect seals.coach.send(change) fails e and e.kind is :not_found
    }

    otters.open(id)
    for change in changes {
      expect otters.coach.send(change) fails e
        and e.message == "This survey has already been opened."
    }
  })
}

test "a coach has to confirm that unanswered invitations will lapse" {
  play(() => {
    otters = new_club()
    (_, id) = (otters.add_athletes(12), otters.add_draft(plan_with(["Hurt?"])))
    told = otters.opening(id)
    otters.invite(id, new_club("Seals", "lee"))
    expect otters.coach.send(Server.surveys.open(id, told)) fails e
      and e.code == "changed_elsewhere"

    tab = otters.coach.open_tab("/surveys/{id}")
    tab.click("Open to athletes")
    expect tab.has_text(css("dialog"), "1 unanswered invitation will lapse: Seals.")
    tab.click("Cancel")
    expect otters.survey(id).stage is :draft
    click_through(tab, ["Open to athletes", "Open anyway"])
    expect otters.survey(id).stage is :open(_) and otters.guests(id).is_empty()
  })
}

test "a team that has only been invited is deleted, and disappears from each draft" {
  play(() => {
    (otters, seals, terns) = (new_club(), new_club("Seals", "lee"), new_club("Terns", "tom"))
    ids = List.filled_by(3, _ => otters.add_draft(plan_with(["Hurt?"])))
    for id in ids {
      for guest in [terns, seals] { otters.invite(id, guest) }
    }

    terns.accept(ids[0])
    terns.decline(ids[1])
    terns.coach.send(Server.teams.delete(terns.id))
    for id in ids { expect otters.guests(id) == ["Seals invited"] }
  })
}

test "any coach of an invited team sees the draft and replies, and nobody else does" {
  play(() => {
    (otters, seals, terns) = (new_club(), new_club("Seals", "lee"), new_club("Terns", "tom"))
    (asked, assistant) = (plan_with(["Hurt?"]), seals.add_coach("liz"))
    id = otters.add_draft(asked)
    for guest in [seals, terns] { otters.invite(id, guest) }
    offer = seals.offer(id)
    expect offer.value.plan == asked and offer.value.host.name == "Otters"
    expect offer.value.others.map(team => copy team.name) == ["Terns"]

    sue = seals.add_athlete("sue")
    expect sue.send(Server.invitations.list(seals.id)).is_empty()
    expect sue.send(Server.surveys.list(seals.id)).is_empty()
    for other in [sue, seals.add_newcomer("wes"), copy otters.coach, copy terns.coach] {
      expect other.send(Server.invitations.one(seals.id, id)) fails _
      expect other.send(Server.invitations.accept(seals.id, id, offer)) fails _
      expect other.send(Server.invitations.decline(seals.id, id)) fails _
    }

    assistant.send(Server.invitations.accept(seals.id, id, offer))
    expect otters.guests(id) == ["Seals accepted", "Terns invited"]
    seals.decline(id)
    expect otters.guests(id) == ["Seals declined", "Terns invited"]
  })
}

test "a team that has declined sees no more of a draft, unless it's dropped and invited afresh" {
  play(() => {
    (otters, seals, asked) = (new_club(), new_club("Seals", "lee"), plan_with(["Hurt?"]))
    id = otters.add_draft(asked)
    otters.invite(id, seals)
    accepting = Server.invitations.accept(seals.id, id, seals.offer(id))
    seals.decline(id)
    expect seals.coach.send(accepting) fails e and e.kind is :not_found

    _ = otters.coach.send(Server.surveys.update(id, Edit.of(asked, plan_with(["Tired?"]))))
    otters.invite(id, new_club("Terns", "tom"))
    expect otters.invite(id, seals) fails e and e.message == "That team has already been invited."
    expect seals.coach.send(Server.invitations.list(seals.id)).is_empty()
    expect seals.offer(id) fails e and e.kind is :not_found

    otters.coach.send(Server.invitations.drop(id, seals.id))
    otters.invite(id, seals)
    expect seals.coach.send(Server.invitations.list(seals.id)).size == 1
  })
}

test "rewording a draft or inviting another team takes back acceptances, and refuses old ones" {
  play(() => {
    (otters, seals, terns) = (new_club(), new_club("Seals", "lee"), new_club("Terns", "tom"))
    (first, second) = (plan_with(["Hurt?"]), plan_with(["Injured?"]))
    (_, sue, id) = (otters.add_athletes(2), seals.add_athlete("sue"), otters.add_draft(first))
    otters.invite(id, seals)
    for is_rewording in [true, false] {
      old_page = Server.invitations.accept(seals.id, id, seals.offer(id))
      seals.coach.send(old_page)
      expect otters.guests(id) == ["Seals accepted"]
      if is_rewording {
        _ = otters.coach.send(Server.surveys.update(id, Edit.of(first, second)))
      } else {
        otters.invite(id, terns)
      }

      expect seals.coach.send(old_page) fails e and e.code == "changed_elsewhere"
      expect otters.guests(id)[0] == "Seals invited"
    }

    tab = otters.coach.open_tab("/surveys/{id}")
    tab.click("Open to athletes")
    expect tab.has_text(css("dialog"), "2 unanswered invitations will lapse: Seals and Terns.")
    tab.click("Open anyway")
    expect otters.survey(id).asked_count == 2 and otters.survey(id).why_locked is none
    for outsider in [sue, seals.coach, terns.coach] {
      expect outsider.send(Server.surveys.one(id)) fails e and e.kind is :not_found
    }

    for guest in [seals, terns] {
      expect guest.coach.send(Server.invitations.list(guest.id)).is_empty()
      expect guest.coach.send(Server.surveys.list(guest.id)).is_empty()
    }
  })
}

test "an old acceptance is refused if a team has been swapped for another of the same name" {
  play(() => {
    (otters, seals, terns) = (new_club(), new_club("Seals", "lee"), new_club("Terns", "tom"))
    id = otters.add_draft(plan_with(["Hurt?"]))
    for guest in [seals, terns] { otters.invite(id, guest) }
    old_page = Server.invitations.accept(seals.id, id, seals.offer(id))
    otters.coach.send(Server.invitations.drop(id, terns.id))
    otters.invite(id, new_club("Terns", "mal"))
    expect seals.coach.send(old_page) fails e and e.code == "changed_elsewhere"
  })
}

test "an acceptance outlasts an unchanged save, a refused invitation and a dropped team" {
  play(() => {
    (otters, seals, terns) = (new_club(), new_club("Seals", "lee"), new_club("Terns", "tom"))
    asked = plan_with(["Hurt?"])
    id = otters.add_draft(asked)
    for guest in [seals, terns] { otters.invite(id, guest) }
    seals.accept(id)
    _ = otters.coach.send(Server.surveys.update(id, Edit.of(asked, asked)))
    expect otters.invite(id, terns) fails _
    otters.coach.send(Server.invitations.drop(id, terns.id))
    expect otters.guests(id) == ["Seals accepted"]
  })
}

test "a coach finds an invitation at home and on the team's page, accepts it, and then declines" {
  play(() => {
    (otters, seals, terns) = (new_club(), new_club("Seals", "lee"), new_club("Terns", "tom"))
    (sue, id) = (seals.add_athlete("sue"), otters.add_draft(plan_with(["Hurt?", "Ill?"])))
    for guest in [seals, terns] { otters.invite(id, guest) }
    (tab, athlete) = (seals.coach.open_tab("/"), sue.open_tab("/"))
    for path in ["/", "/teams/{seals.id}"] {
      for reader in [tab, athlete] { reader.visit(path) }
      expect tab.texts(css(".facts span")) == ["Invitation from Otters to Seals", "2 questions"]
      expect tab.texts(css(".survey-row .badge")) == ["Needs your reply"]
      expect not athlete.received_text().contains("Otters")
    }

    tab.click("Check-in")
    expect tab.is_visible("An invitation from Otters") and tab.is_visible("Also invited: Terns.")
    expect tab.is_visible("Your athletes' names will be shown to every team that takes part.")
    expect tab.texts(css(".questions li")) == ["Hurt?", "Ill?"]
    expect tab.texts(css(".legend small"))[0] == "if you roll 1"
    tab.click("Accept")
    expect tab.texts(css(".badge")) == ["Accepted"]
    host = otters.coach.open_tab("/surveys/{id}")
    expect host.texts(css(".guests .badge")) == ["Accepted", "Invited"]

    click_through(tab, ["Decline", "Decline it"])
    expect tab.address() == "/teams/{seals.id}" and tab.count(css(".survey-row")) == 0
    wait(2s)
    expect host.texts(css(".guests .badge")) == ["Declined", "Invited"]
  })
}

test "someone who coaches two invited teams replies for each, under its present name" {
  play(() => {
    (otters, seals) = (new_club(), new_club("Seals", "lee"))
    terns = seals.start_another("Terns")
    id = otters.add_draft(plan_with(["Hurt?"]))
    for guest in [seals, terns] { otters.invite(id, guest) }
    seals.accept(id)
    _ = seals.coach.send(Server.teams.rename(seals.id, Edit.of("Seals", "Sea Lions")))

    lee = seals.coach.open_tab("/")
    expect lee.texts(css(".facts span:first-child"))
      == ["Invitation from Otters to Sea Lions", "Invitation from Otters to Terns"]
    expect lee.texts(css(".survey-row .badge")) == ["Accepted", "Needs your reply"]
    kim = otters.coach.open_tab("/surveys/{id}")
    expect kim.texts(css(".guests .name")) == ["Sea Lions", "Terns"]
    expect kim.texts(css(".guests .badge")) == ["Accepted", "Invited"]
  })
}

test "a coach whose page shows a reworded draft has to press Accept again" {
  play(() => {
    (otters, seals, asked) = (new_club(), new_club("Seals", "lee"), plan_with(["Hurt?"]))
    id = otters.add_draft(asked)
    otters.invite(id, seals)
    tab = seals.coach.open_tab("/invitations/{seals.id}/{id}")
    _ = otters.coach.send(Server.surveys.update(id, Edit.of(asked, plan_with(["Tired?"]))))
    wait(2s)
    tab.click("Accept")
    expect otters.guests(id) == ["Seals invited"] and tab.texts(css(".questions li")) == ["Tired?"]
    tab.click("Accept")
    expect otters.guests(id) == ["Seals accepted"]
  })
}

test "the host is warned before a change or another invitation takes back acceptances" {
  play(() => {
    (otters, seals, terns) = (new_club(), new_club("Seals", "lee"), new_club("Terns", "tom"))
    id = otters.add_draft(plan_with(["Hurt?"]))
    otters.invite(id, seals)
    seals.accept(id)
    (path, field, typed, button, anyway): (Text, Str, Text, Str, Str) = each(
      ("/surveys/{id}/edit", "Question 1", "Tired?", "Save changes", "Save anyway"),
      ("/surveys/{id}", "Team code", terns.code(), "Invite team", "Invite anyway"),
    )
    tab = otters.coach.open_tab(path)
    expect tab.has_text(css(".take-back"), "takes back every acceptance")
    tab.type(field, typed)
    tab.click(button)
    expect tab.has_text(css("dialog"), "Seals will have to accept again.")
    tab.click(css("dialog button", text: "Cancel"))
    expect otters.guests(id) == ["Seals accepted"] and tab.value(field) == typed
    click_through(tab, [button, anyway])
    expect otters.guests(id)[0] == "Seals invited" and tab.address() == "/surveys/{id}"
  })
}

test "an acceptance that's sent as the draft is reworded never stands" {
  play(() => {
    simulate(only: [], () => {
      (otters, seals, asked) = (new_club(), new_club("Seals", "lee"), plan_with(["Hurt?"]))
      id = otters.add_draft(asked)
      otters.invite(id, seals)
      rewording = Server.surveys.update(id, Edit.of(asked, plan_with(["Tired?"])))
      accepting = Server.invitations.accept(seals.id, id, seals.offer(id))
      replies = tasks.map_index(2, i => {
        if i == 0 { otters.coach.post_call(rewording) } else { seals.coach.post_call(accepting) }
      })

      expect replies[0].status() == 200 and otters.guests(id) == ["Seals invited"]
    })
  })
}
