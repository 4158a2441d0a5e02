// Scenes in which a joint survey's result would be one team's own.
import test_tabs { css, open_tab, wait }
import server/scenarios
import ./account { signed_in }
import ./clicks { click_through }
import ./club { answer_together, new_club, plan_with }
import ./main { old_disk, play, play_on }
import ./closing
import ./home

with scenarios, test_tabs

const reason: Text = "This joint survey can't open, since everyone that it would ask is an athlete "
  + "of the same team. Its result would be that team's own."

test "a host with no athletes is told why it can't ask one guest, and opens once another accepts" {
  play(() => {
    (otters, seals, terns) = (new_club(), new_club("Seals", "lee"), new_club("Terns", "tom"))
    _ = (seals.add_athletes(16), terns.add_athletes(5, prefix: "tern"))
    id = otters.add_draft(plan_with(["Hurt?"]))
    for guest in [seals, terns] { otters.invite(id, guest) }
    seals.accept(id)

    tab = otters.coach.open_tab("/surveys/{id}")
    click_through(tab, ["Open to athletes", "Open anyway"])
    expect tab.is_visible(reason) and otters.survey(id).stage is :draft
    expect tab.texts(css(".guests .badge")) == ["Accepted", "Invited"]

    terns.accept(id)
    wait(2s)
    click_through(tab, ["Open to athletes", "Open to athletes"])  // The teams have changed.
    expect tab.is_visible("Answered by 0 of the 21 who were asked")
  })
}

test "opening is refused just when one team has everyone who would be asked" {
  (only_otters, on_both, only_seals, asked_count): (Int, Int, Int, Int?) =
    each((14, 0, 0, none), (0, 3, 13, none), (8, 0, 8, 16), (1, 3, 1, 5), (0, 0, 0, 0))
  play(() => {
    (otters, seals) = (new_club(), new_club("Seals", "lee"))
    _ = (otters.add_athletes(only_otters), seals.add_athletes(only_seals, prefix: "seal"))
    for number, athlete in otters.add_athletes(on_both, prefix: "both") {
      seals.admit(athlete, "both{number}")
    }

    id = otters.add_joint_draft(plan_with(["Hurt?"]), [copy seals])
    if asked_count is some(count) {
      otters.open(id)
      expect otters.survey(id).is_joint and otters.survey(id).asked_count == count
    } else {
      expect otters.open(id) fails e and e.message == reason
      expect otters.guests(id) == ["Seals accepted"]
    }
  })
}

test "a joint survey that an earlier release opened to one team's athletes goes on" {
  play_on(old_disk, () => {
    lee = signed_in("lee")
    [joint] = lee.send(Server.home.overview()).open else never
    answer_together(List.filled_by(12, n => signed_in("athlete{n}")), joint.id, joint.plan, [5])
    lee.send(Server.closing.close(joint.id))
    expect lee.open_tab("/surveys/{joint.id}").texts(css(".rate strong")) == ["38%"]
  })
}

test "a coach reads before accepting that the result could be her team's own, as anyone can" {
  play(() => {
    (otters, seals) = (new_club(), new_club("Seals", "lee"))
    id = otters.add_draft(plan_with(["Hurt?"]))
    otters.invite(id, seals)
    tab = seals.coach.open_tab("/invitations/{seals.id}/{id}")
    expect not tab.screen().contains("none for your team alone")
    expect tab.has_text(
      css(".terms"),
      "If few from other teams answer, the result is in effect your team's own, and every team sees it.",
    )
    expect open_tab("/how-it-works").has_text(
      css(".points"),
      "If few from other teams answer, the result is in effect one team's own, and every team sees it.",
    )
  })
}

test "both teams see the same result, whether or not its answers all came from one of them" {
  set_time_limit(2m)
  play(() => {
    (otters, seals, asked) = (new_club(), new_club("Seals", "lee"), plan_with(["Hurt?"]))
    (hosts, guests) = (otters.add_athletes(14), seals.add_athletes(16, prefix: "seal"))

    // They close at the same moment, so neither is shown as the other's earlier result.
    deadline = Clock.now() + 1h
    ids = [0, 6].map(host_count => {
      id = otters.add_joint_draft(asked, [copy seals])
      otters.open(id, deadline: deadline)
      answer_together(hosts[..host_count] + guests[..13 - host_count], id, asked, [8])
      id
    })

    wait(2h)
    for reader in [otters.coach, seals.coach, hosts[0], guests[0]] {
      tabs = ids.map(id => reader.open_tab("/surveys/{id}"))
      expect tabs[0].screen().replace(ids[0], ids[1]) == tabs[1].screen()
      expect tabs[0].has_text(css(".turnout"), "Answered by 13 of the 30 who were asked.")
      expect tabs[0].texts(css(".rate strong, .range strong")) == ["67%", "Likely 30% to 100%"]
    }
  })
}
