// Each test plays a scene twice, changing only a secret. It then has the outsiders try every query
// and mutation, and fails if any of them is sent something different.
import server/scenarios { Reply }
import server/two_worlds
import ./account { signed_in }
import ./club { Club, answer, answer_together, new_club, plan_with, try_writes }
import ./main { play }
import ./closing
import ./surveys

with scenarios

// two_worlds needs someone who can tell the worlds apart, and nobody can tell what was answered. So
// a witness from outside the team writes a draft for their own, which differs in each world.
fn mark_world(witness: Club, question: Str) -> Reply {
  witness.coach.post_call(Server.surveys.create(witness.id, plan_with([question])))
}

test "nobody can tell what an athlete answered, while it's open or if it closes with too few" {
  set_time_limit(5m)
  (others, closes) = each((10, false), (8, true))

  // Closing a large group is meant to tell its rate. The next test covers that.
  two_worlds.run(play, except: ["POST /_calls/closing/close"], worlds => {
    (club, asked, witness) = (new_club(), plan_with(["Hurt?"]), new_club("Seals", "wit"))
    (athletes, ann, id) =
      (club.add_athletes(others), club.add_athlete("ann"), club.add_open_survey(asked))
    answer_together(athletes, id, asked, [4])
    outsiders = [copy club.coach, copy ann, copy athletes[0], signed_in("admin")]
    _ = worlds.secretly_either(
      owner: witness.coach,
      outsiders: outsiders,
      () => {
        ann.send(answer(id, asked, [true]))
        mark_world(witness, "Yes")
      },
      () => {
        ann.send(answer(id, asked, [false]))
        mark_world(witness, "No")
      },
    )

    for outsider in outsiders { try_writes(outsider, club, id) }
    if closes { club.coach.send(Server.closing.close(id)) }
  })
}

test "a published result doesn't tell which of two athletes said yes" {
  set_time_limit(5m)
  two_worlds.run(play, worlds => {
    (club, asked, witness) = (new_club(), plan_with(["Hurt?"]), new_club("Seals", "wit"))
    (athletes, id) = (club.add_athletes(10), club.add_open_survey(asked))
    (ann, bo) = (copy athletes[0], copy athletes[1])
    answer_together(athletes[2..], id, asked, [4])
    _ = worlds.secretly_either(
      owner: witness.coach,
      outsiders: [copy club.coach, copy athletes[2]],
      () => {
        answer_together([copy ann, copy bo], id, asked, [1])
        mark_world(witness, "Ann")
      },
      () => {
        answer_together([copy bo, copy ann], id, asked, [1])
        mark_world(witness, "Bo")
      },
    )

    for outsider in [club.coach, athletes[2]] { try_writes(outsider, club, id) }
    club.coach.send(Server.closing.close(id))
  })
}

test "nobody else can tell which athlete has answered" {
  set_time_limit(5m)
  two_worlds.run(play, worlds => {
    (club, asked) = (new_club(), plan_with(["Hurt?"]))
    (athletes, id) = (club.add_athletes(3), club.add_open_survey(asked))
    outsiders = [copy club.coach, copy athletes[2], signed_in("admin")]
    _ = worlds.secretly_either(
      owner: athletes[0],
      outsiders: outsiders,
      () => athletes[0].post_call(answer(id, asked, [true])),
      () => athletes[1].post_call(answer(id, asked, [true])),
    )

    athletes[2].send(answer(id, asked, [false]))
    for outsider in outsiders { try_writes(outsider, club, id) }
  })
}
