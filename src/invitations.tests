// Scenes in which a draft's coach invites other teams.
import test_tabs { css }
import server/scenarios
import ./club { click_through, new_club, plan_with }
import ./main { play }
import ./surveys
import ./teams

with scenarios, test_tabs

test "a coach invites teams by their codes, and drops one" {
  play(() => {
    (otters, seals, terns) = (new_club(), new_club("Seals", "lee"), new_club("Terns", "tom"))
    tab = otters.coach.open_tab("/surveys/{otters.add_draft(plan_with(["Hurt?"]))}")
    for code in [seals.code(), terns.code().lower_ascii(), "nonsense"] {
      tab.type("Team code", code)
      tab.click("Invite team")
    }

    expect tab.is_visible("No team has that code.")
    expect tab.texts(css(".guests .name")) == ["Seals", "Terns"]
    expect tab.texts(css(".guests .badge")) == ["Invited", "Invited"]
    tab.click("Drop Seals")
    expect tab.texts(css(".guests .name")) == ["Terns"]
  })
}

test "an invitation is refused for an unknown code, the host's own, a repeat, and a tenth team" {
  play(() => {
    otters = new_club()
    id = otters.add_draft(plan_with(["Hurt?"]))
    others = List.filled_by(10, number => new_club("Team {number}", "coach{number}"))
    expect otters.coach.send(Server.invitations.send(id, "AAAA-AAAA")) fails e
      and e.message == "No team has that code."
    expect otters.invite(id, otters) fails e and e.message == "That's your own team's code."

    for other in others[..9] { otters.invite(id, other) }
    expect otters.invite(id, others[0]) fails e
      and e.message == "That team has already been invited."
    expect otters.invite(id, others[9]) fails e
      and e.message == "You can invite up to 9 other teams. Drop one to make room."
    expect otters.guests(id) == List.filled_by(9, number => "Team {number} invited")

    otters.coach.send(Server.invitations.drop(id, others[8].id))
    otters.invite(id, others[9])
  })
}

test "only the host's coaches invite or drop a team, and only before opening" {
  play(() => {
    (otters, seals, terns) = (new_club(), new_club("Seals", "lee"), new_club("Terns", "tom"))
    (ann, id) = (otters.add_athlete("ann"), otters.add_draft(plan_with(["Hurt?"])))
    otters.invite(id, seals)
    changes = [Server.invitations.send(id, terns.code()), Server.invitations.drop(id, seals.id)]
    for change in changes {
      expect ann.send(change) fails e and e.kind is :not_found
      expect seals.coach.send(change) fails e and e.kind is :not_found
    }

    otters.coach.send(Server.surveys.open(id, otters.opening(id)))
    for change in changes {
      expect otters.coach.send(change) fails e
        and e.message == "This survey has already been opened."
    }
  })
}

test "a coach has to confirm that unanswered invitations will lapse" {
  play(() => {
    otters = new_club()
    (_, id) = (otters.add_athletes(12), otters.add_draft(plan_with(["Hurt?"])))
    told = otters.opening(id)
    otters.invite(id, new_club("Seals", "lee"))
    expect otters.coach.send(Server.surveys.open(id, told)) fails e
      and e.code == "changed_elsewhere"

    tab = otters.coach.open_tab("/surveys/{id}")
    tab.click("Open to athletes")
    expect tab.has_text(css("dialog"), "1 unanswered invitation will lapse: Seals.")
    tab.click("Cancel")
    expect otters.survey(id).stage is :draft
    click_through(tab, ["Open to athletes", "Open anyway"])
    expect otters.survey(id).stage is :open(_) and otters.guests(id).is_empty()
  })
}

test "a team that has only been invited is deleted, and disappears from each draft" {
  play(() => {
    (otters, seals, terns) = (new_club(), new_club("Seals", "lee"), new_club("Terns", "tom"))
    ids = List.filled_by(2, _ => otters.add_draft(plan_with(["Hurt?"])))
    for id in ids {
      for guest in [terns, seals] { otters.invite(id, guest) }
    }

    terns.coach.send(Server.teams.delete(terns.id))
    for id in ids { expect otters.guests(id) == ["Seals invited"] }
  })
}
