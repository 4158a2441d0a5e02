// Each test plays a scene twice, changing only a secret. It then has the outsiders try every query
// and mutation, and fails if any of them is sent something different.
import calls { Edit }
import server/scenarios { Reply, TestClient, anonymous }
import server/two_worlds
import ../share/plan { Plan }
import ./account { joined, signed_in }
import ./club { Club, answer, answer_together, new_club, plan_with }
import ./main { play }
import ./outsider { try_writes }
import ./closing
import ./roster
import ./surveys

with scenarios

// two_worlds needs someone who can tell the worlds apart, and nobody can tell what was answered. So
// a witness from outside the team writes a draft for their own, which differs in each world.
fn mark_world(witness: Club, question: Str) -> Reply {
  witness.coach.post_call(Server.surveys.create(witness.id, plan_with([question])))
}

test "nobody can tell what an athlete answered, while it's open or if it closes with too few" {
  set_time_limit(5m)
  (others, closes) = each((12, false), (10, true))

  // Closing a large group is meant to tell its rate. The next test covers that.
  two_worlds.run(play, except: ["POST /_calls/closing/close"], worlds => {
    (club, asked, witness) = (new_club(), plan_with(["Hurt?"]), new_club("Seals", "wit"))
    (athletes, ann, id) =
      (club.add_athletes(others), club.add_athlete("ann"), club.add_open_survey(asked))
    answer_together(athletes, id, asked, [4])
    outsiders = [copy club.coach, copy ann, copy athletes[0], signed_in("admin")]
    _ = worlds.secretly_either(
      owner: witness.coach,
      outsiders: outsiders,
      () => {
        ann.send(answer(id, asked, [true]))
        mark_world(witness, "Yes")
      },
      () => {
        ann.send(answer(id, asked, [false]))
        mark_world(witness, "No")
      },
    )

    for outsider in outsiders { try_writes(outsider, club, id, asked) }
    if closes { club.coach.send(Server.closing.close(id)) }
  })
}

test "a published result doesn't tell which of two athletes said yes" {
  set_time_limit(5m)
  two_worlds.run(play, worlds => {
    (club, asked, witness) = (new_club(), plan_with(["Hurt?"]), new_club("Seals", "wit"))
    (athletes, id) = (club.add_athletes(12), club.add_open_survey(asked))
    (ann, bo) = (copy athletes[0], copy athletes[1])
    answer_together(athletes[2..], id, asked, [4])
    _ = worlds.secretly_either(
      owner: witness.coach,
      outsiders: [copy club.coach, copy athletes[2]],
      () => {
        answer_together([copy ann, copy bo], id, asked, [1])
        mark_world(witness, "Ann")
      },
      () => {
        answer_together([copy bo, copy ann], id, asked, [1])
        mark_world(witness, "Bo")
      },
    )

    for outsider in [club.coach, athletes[2]] { try_writes(outsider, club, id, asked) }
    club.coach.send(Server.closing.close(id))
  })
}

test "nobody else can tell which athlete has answered" {
  set_time_limit(5m)
  two_worlds.run(play, worlds => {
    (club, asked) = (new_club(), plan_with(["Hurt?"]))
    (athletes, id) = (club.add_athletes(3), club.add_open_survey(asked))
    outsiders = [copy club.coach, copy athletes[2], signed_in("admin")]
    _ = worlds.secretly_either(
      owner: athletes[0],
      outsiders: outsiders,
      () => athletes[0].post_call(answer(id, asked, [true])),
      () => athletes[1].post_call(answer(id, asked, [true])),
    )

    athletes[2].send(answer(id, asked, [false]))
    for outsider in outsiders { try_writes(outsider, club, id, asked) }
  })
}

test "nobody outside a team can tell what it asks, or who is on it" {
  set_time_limit(5m)
  two_worlds.run(play, worlds => {
    (club, asked, seals) = (new_club(), plan_with(["Hurt?"]), new_club("Seals", "sam"))
    (former, wes, id) =
      (club.add_athlete("ann"), club.add_newcomer("wes"), club.add_open_survey(asked))
    _ = (club.add_newcomer("bo"), club.add_newcomer("cy"))
    former.send(Server.roster.leave(club.id))
    outsiders = [former, wes, copy seals.coach, signed_in("admin"), anonymous()]
    _ = worlds.secretly_either(
      owner: club.coach,
      outsiders: outsiders,
      () => admit_and_ask(club, id, "bo", "Tired?"),
      () => admit_and_ask(club, id, "cy", "Hungry?"),
    )

    for outsider in outsiders { try_writes(outsider, club, id, plan_with(["Tired?"])) }
  })
}

fn admit_and_ask(club: Club, id: Str, name: Str, question: Str) -> Reply {
  club.coach.send(Server.roster.let_in(club.id, [club.id_of(name)]))
  _ = club.add_open_survey(plan_with(["Ill?"]))  // so that its list differs too
  club.coach.post_call(Server.surveys.update(id, Edit.of(club.survey(id).plan, plan_with([
    question,
  ]))))
}

test "an athlete can't tell what a draft asks, or who is waiting to join" {
  set_time_limit(5m)
  two_worlds.run(play, worlds => {
    (club, asked) = (new_club(), plan_with(["Hurt?"]))
    (ann, bo, cy) = (club.add_athlete("ann"), joined("bo"), joined("cy"))
    (id, draft_id, code) = (club.add_open_survey(asked), club.add_draft(asked), club.code())
    _ = worlds.secretly_either(
      owner: club.coach,
      outsiders: [copy ann],
      () => {
        bo.send(Server.roster.ask_to_join(code))
        club.coach.post_call(Server.surveys.update(draft_id, Edit.of(asked, plan_with(["Tired?"]))))
      },
      () => {
        cy.send(Server.roster.ask_to_join(code))
        club.coach.post_call(Server.surveys.update(draft_id, Edit.of(asked, plan_with(["Ill?"]))))
      },
    )

    for target in [id, draft_id] { try_writes(ann, club, target, plan_with(["Tired?"])) }
  })
}

test "nobody else can tell which team an answer came from, while it's open or once it has closed" {
  set_time_limit(5m)
  two_worlds.run(play, worlds => {
    (otters, terns, asked) = (new_club(), new_club("Terns", "tom"), plan_with(["Hurt?"]))
    (athletes, tia) = (otters.add_athletes(14), terns.add_athlete("tia"))
    ids = List.filled_by(2, _ => otters.add_open_survey(asked, partners: [copy terns]))
    for id in ids { answer_together(athletes[..13], id, asked, [5]) }
    outsiders = [copy otters.coach, copy terns.coach, copy athletes[0]]
    _ = worlds.secretly_either(
      owner: tia,
      outsiders: outsiders,
      () => say_yes_to_both(tia, ids, asked),
      () => say_yes_to_both(athletes[13], ids, asked),
    )

    otters.coach.send(Server.closing.close(ids[0]))
    for outsider in outsiders { try_writes(outsider, otters, ids[1], asked) }
  })
}

fn say_yes_to_both(athlete: TestClient, ids: [Text], asked: Plan) -> Reply {
  athlete.send(answer(ids[0], asked, [true]))
  athlete.post_call(answer(ids[1], asked, [true]))
}

test "a joint survey's teams can't tell what else each other asks, or who has asked to join" {
  set_time_limit(5m)
  two_worlds.run(play, worlds => {
    (otters, seals, asked) = (new_club(), new_club("Seals", "lee"), plan_with(["Hurt?"]))
    (ann, _, _) = (otters.add_athlete("ann"), seals.add_athlete("sue"), seals.add_newcomer("bo"))
    (_, own) = (seals.add_newcomer("cy"), seals.add_open_survey(asked))
    joint = otters.add_open_survey(asked, partners: [copy seals])
    outsiders = [copy otters.coach, ann]
    _ = worlds.secretly_either(
      owner: seals.coach,
      outsiders: outsiders,
      () => admit_and_ask(seals, own, "bo", "Tired?"),
      () => admit_and_ask(seals, own, "cy", "Hungry?"),
    )

    for outsider in outsiders { try_writes(outsider, seals, joint, asked) }
  })
}

test "neither an invited team's athletes nor a team that has declined can tell what a draft asks" {
  set_time_limit(5m)
  two_worlds.run(play, worlds => {
    (otters, seals, terns) = (new_club(), new_club("Seals", "lee"), new_club("Terns", "tom"))
    (sue, _, asked) = (seals.add_athlete("sue"), terns.add_athlete("tia"), plan_with(["Hurt?"]))
    id = otters.add_joint_draft(asked, [copy seals, copy terns])
    terns.decline(id)
    _ = worlds.secretly_either(
      owner: otters.coach,
      outsiders: [copy sue, copy terns.coach],
      () => otters.coach.post_call(Server.surveys.update(id, Edit.of(asked, plan_with([
        "Tired?",
      ])))),
      () => otters.coach.post_call(Server.surveys.update(id, Edit.of(asked, plan_with(["Ill?"])))),
    )

    try_writes(sue, seals, id, plan_with(["Tired?"]))
    try_writes(terns.coach, terns, id, plan_with(["Tired?"]))
    for outsider in [sue, terns.coach] {
      _ = outsider.post_call(Server.roster.make_coach(terns.id, terns.id_of("tia")))
    }
  })
}
