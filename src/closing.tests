import calls { Edit, Seen }
import tasks
import server/scenarios { kill, start }
import ../share/die { Die }
import ../share/estimate { Estimate }
import ./club { answer, answer_together, new_club, plan_with }
import ./main { play }
import ./roster
import ./surveys

with scenarios

test "each question gets the estimate for its own yeses, under the survey's own die" {
  play(() => {
    die = Die { faces: [:yes, :truth, :yes, :truth, :no, :truth] }
    (club, asked) = (new_club(), plan_with(["Hurt?", "Tired?"], die: die))
    (athletes, id) = (club.add_athletes(25), club.add_open_survey(asked))
    answer_together(athletes[..24], id, asked, [12, 14])
    for leaver in athletes[..2] { leaver.send(Server.roster.leave(club.id)) }
    kill()
    start([])
    club.coach.send(Server.closing.close(id))

    // Of 24 answers, 8 should be forced yeses and 12 truthful.
    shown = athletes[24].send(Server.surveys.one(id))
    expect shown.answer_count == 24 and shown.asked_count == 25
    expect shown.stage is :closed(outcome)
      and outcome.estimates
        == [Estimate { low: 0, rate: 33, high: 67 }, Estimate { low: 8, rate: 50, high: 84 }]
  })
}

test "closing keeps the numbers of yeses that give nobody away, and none for too small a group" {
  play(() => {
    (club, asked) = (new_club(), plan_with("A B C D E F G H".words().list()))
    athletes = club.add_athletes(13)
    kept = [12, 11].map(size => {
      id = club.add_open_survey(asked)
      answer_together(athletes[..size], id, asked, [0, 1, 2, 3, 9, 10, 11, 12])
      club.coach.send(Server.closing.close(id))
      :closed(outcome) = club.survey(id).stage else never
      copy outcome.said_yes
    })

    expect kept[0] == [none, none, none, 3, 9, none, none, none] and kept[1].is_empty()
  })
}

test "eleven answers get no estimate, and twelve do" {
  play(() => {
    (club, asked) = (new_club(), plan_with(["Hurt?"]))
    athletes = club.add_athletes(12)
    for (size, estimate_count) in [(0, 0), (11, 0), (12, 1)] {
      id = club.add_open_survey(asked)
      answer_together(athletes[..size], id, asked, [5])
      club.coach.send(Server.closing.close(id))
      expect club.survey(id).stage is :closed(outcome) and outcome.estimates.size == estimate_count
    }
  })
}

test "only a coach closes a survey, and it then takes no answers or edits, and never reopens" {
  play(() => {
    (club, asked) = (new_club(), plan_with(["Hurt?"]))
    (ann, id) = (club.add_athlete("ann"), club.add_open_survey(asked))
    expect ann.send(Server.closing.close(id)) fails e and e.kind is :forbidden
    expect club.coach.send(Server.closing.close(club.add_draft(asked))) fails e
      and e.kind is :invalid
    club.coach.send(Server.closing.close(id))
    closed = club.survey(id)

    club.coach.send(Server.closing.close(id))
    expect ann.send(answer(id, asked, [true])) fails e
      and e.message == "This survey has closed, so your answers weren't counted."
    expect club.open(id) fails e and e.kind is :invalid
    expect club.coach.send(Server.surveys.update(id, Edit.of(asked, plan_with(["Ill?"])))) fails e
      and e.message == "This survey has closed, so it can't be changed."
    expect club.survey(id) == closed
  })
}

test "a twelfth answer that races the close is either refused, or is in the estimate" {
  play(() => {
    (club, asked) = (new_club(), plan_with(["Hurt?"]))
    (athletes, id) = (club.add_athletes(12), club.add_open_survey(asked))
    answer_together(athletes[..11], id, asked, [5])
    simulate(only: [], () => {
      replies = tasks.map_index(2, i => {
        if i == 0 { return athletes[11].post_call(answer(id, asked, [true])) }
        club.coach.post_call(Server.closing.close(id))
      })

      rates: List<Int> = if replies[0].status() == 200 { [50] } else { [] }
      expect club.survey(id).stage is :closed(outcome)
        and outcome.estimates.map(it => Int(it.rate)) == rates
    })
  })
}
