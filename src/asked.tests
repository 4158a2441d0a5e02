// Who a survey asks: the team's athletes at the moment that it opens, and nobody else.
import server/scenarios { TestClient }
import ./club { answer, new_club, plan_with }
import ./main { play }
import ./closing
import ./roster

with scenarios

const too_late = "This survey opened before you joined, so you can't answer it."

test "accounts that are let in later can't make up the numbers around one athlete's answers" {
  play(() => {
    (club, asked) = (new_club(), plan_with(["Hurt?", "Tired?", "Ill?"]))
    (ann, id) = (club.add_athlete("ann"), club.add_open_survey(asked))
    ann.send(answer(id, asked, [true, false, true]))
    for puppet in club.add_athletes(11) {
      expect puppet.send(answer(id, asked, [true, true, true])) fails e and e.message == too_late
    }

    club.coach.send(Server.closing.close(id))
    expect club.survey(id).answer_count == 1
    expect club.survey(id).stage is :closed(outcome) and outcome.estimates.is_empty()
  })
}

test "a second address doesn't get a second answer, and someone who comes back keeps their one" {
  play(() => {
    (club, asked) = (new_club(), plan_with(["Hurt?"]))
    (ann, bea, id) = (club.add_athlete("ann"), club.add_athlete("bea"), club.add_open_survey(asked))
    yes = answer(id, asked, [true])
    ann.send(yes)
    ann.send(Server.roster.leave(club.id))
    expect club.add_athlete("ann2").send(yes) fails e and e.message == too_late

    bea.send(Server.roster.leave(club.id))
    expect bea.send(yes) fails e and e.kind is :not_found
    bea.send(Server.roster.ask_to_join(club.code()))
    expect bea.send(yes) fails e and e.kind is :not_found
    club.coach.send(Server.roster.let_in(club.id, [club.id_of("bea")]))
    bea.send(yes)
    expect bea.send(yes) fails e and e.message == "You've already answered this survey."
    expect club.survey(id).answer_count == 2
  })
}
