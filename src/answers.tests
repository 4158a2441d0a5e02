import calls { Edit }
import tasks
import server/scenarios { anonymous, kill, start }
import ../share/die { Die }
import ./account { joined }
import ./club { answer, new_club, plan_with }
import ./main { play }
import ./roster
import ./surveys

with scenarios

const safer_die = Die { faces: [:yes, :yes, :truth, :truth, :truth, :no] }

test "an athlete answers once, even after a restart, or after leaving and coming back" {
  play(() => {
    (club, asked) = (new_club(), plan_with(["Hurt?"]))
    (ann, id) = (club.add_athlete("ann"), club.add_open_survey(asked))
    ann.send(answer(id, asked, [true]))
    kill()
    start([])
    ann.send(Server.roster.leave(club.id))
    ann.send(Server.roster.ask_to_join(club.code()))
    club.coach.send(Server.roster.let_in(club.id, [club.id_of("ann")]))

    expect ann.send(answer(id, asked, [false])) fails e
      and e.message == "You've already answered this survey."
    expect club.survey(id).answer_count == 1
  })
}

test "when three athletes each answer from two devices at once, three answers count" {
  play(() => {
    simulate(only: [], () => {
      (club, asked) = (new_club(), plan_with(["Hurt?"]))
      (athletes, id) = (club.add_athletes(3), club.add_open_survey(asked))
      replies = tasks.map_index(6, i => athletes[i % 3].post_call(answer(id, asked, [i < 3])))
      expect replies.count(reply => reply.status() == 200) == 3
      expect club.survey(id).answer_count == 3
    })
  })
}

test "an answer is counted once, even if the server crashes or its disk fails" {
  play(() => {
    (club, asked) = (new_club(), plan_with(["Hurt?"]))
    (ann, id) = (club.add_athlete("ann"), club.add_open_survey(asked))
    same_call = ann.with_header("idempotency-key", "k1")
    _ = simulate(() => same_call.post_call(answer(id, asked, [true])))
    same_call.send(answer(id, asked, [true]))
    expect club.survey(id).answer_count == 1
  })
}

test "only an athlete answers, only an open survey, and only every question" {
  play(() => {
    (club, asked) = (new_club(), plan_with(["Hurt?", "Tired?"]))
    (ann, id) = (club.add_athlete("ann"), club.add_open_survey(asked))
    both = answer(id, asked, [true, false])
    expect club.coach.send(both) fails e
      and e.message == "Coaches don't answer their team's surveys."
    expect club.add_newcomer("wes").send(both) fails e and e.kind is :not_found
    expect joined("mal").send(both) fails e and e.kind is :not_found
    expect anonymous().send(both) fails e and e.kind is :signed_out
    expect ann.send(answer(club.add_draft(asked), asked, [true, false])) fails e
      and e.kind is :not_found

    for size in [0, 1, 3] {
      expect ann.send(answer(id, asked, List.filled(size, true))) fails e
        and e.message == "Give one answer to each question."
    }

    expect club.survey(id).answer_count == 0
  })
}

test "an answer that's neither a yes nor a no is refused" {
  play(() => {
    (club, asked) = (new_club(), plan_with(["Hurt?"]))
    (ann, id) = (club.add_athlete("ann"), club.add_open_survey(asked))
    yes = answer(id, asked, [true])
    expect ann.post(yes.path, yes.body.replace("[1]", each("[2]", "[-1]"))).status() == 400
    expect club.survey(id).answer_count == 0
  })
}

test "the odds can change until the first answer, and an answer under the old ones is refused" {
  play(() => {
    (club, first, second) = (new_club(), plan_with(["Hurt?"]), plan_with(["Hurt?"], die: safer_die))
    (ann, id) = (club.add_athlete("ann"), club.add_open_survey(first))
    _ = club.coach.send(Server.surveys.update(id, Edit.of(first, second)))
    expect ann.send(answer(id, first, [true])) fails e and e.code == "changed_elsewhere"
    ann.send(answer(id, second, [true]))

    expect club.coach.send(Server.surveys.update(id, Edit.of(second, first))) fails e
      and e.message == "Someone has answered, so the questions and the odds are locked."
    expect club.coach.send(Server.surveys.delete(id, Seen.of(second))) fails e
      and e.message == "A survey that has answers can't be deleted."
  })
}

test "of a first answer and a change of odds that race, exactly one is saved" {
  play(() => {
    simulate(only: [], () => {
      (club, first) = (new_club(), plan_with(["Hurt?"]))
      (ann, id) = (club.add_athlete("ann"), club.add_open_survey(first))
      changing = Server.surveys.update(id, Edit.of(first, plan_with(["Hurt?"], die: safer_die)))
      replies = tasks.map_index(2, i => {
        if i == 0 {
          ann.post_call(answer(id, first, [true]))
        } else {
          club.coach.post_call(changing)
        }
      })

      expect replies.count(reply => reply.status() == 200) == 1
      expect (club.survey(id).answer_count == 1) == (club.survey(id).plan == first)
    })
  })
}
