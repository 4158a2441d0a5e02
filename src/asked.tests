// Who a survey asks: the team's athletes at the moment that it opens, and nobody else.
import calls { Edit, Seen }
import test_tabs { css }
import server/scenarios { anonymous, checkpoint, kill, start }
import ./account { joined, mailed_code, signed_in }
import ./club { answer, answer_together, new_club, plan_with }
import ./main { play }
import ./closing
import ./people
import ./reset
import ./roster
import ./state { Standing }
import ./surveys

with scenarios, test_tabs

const too_late = "This survey opened before you joined, so you can't answer it."

test "accounts that are let in later can't make up the numbers around one athlete's answers" {
  play(() => {
    (club, asked) = (new_club(), plan_with(["Hurt?", "Tired?", "Ill?"]))
    (ann, id) = (club.add_athlete("ann"), club.add_open_survey(asked))
    ann.send(answer(id, asked, [true, false, true]))
    for puppet in club.add_athletes(11) {
      expect puppet.send(answer(id, asked, [true, true, true])) fails e and e.message == too_late
    }

    tab = club.coach.open_tab("/surveys/{id}")
    expect tab.is_visible("Answered by 1 of the 1 who was asked")
    expect tab.is_visible("There can be no estimate, since that takes 12 answers.")
    club.coach.send(Server.closing.close(id))
    expect club.survey(id).answer_count == 1
    expect club.survey(id).stage is :closed(outcome) and outcome.estimates.is_empty()
  })
}

test "a second address doesn't get a second answer, and someone who comes back keeps their one" {
  play(() => {
    (club, asked) = (new_club(), plan_with(["Hurt?"]))
    (ann, bea, id) = (club.add_athlete("ann"), club.add_athlete("bea"), club.add_open_survey(asked))
    yes = answer(id, asked, [true])
    ann.send(yes)
    ann.send(Server.roster.leave(club.id))
    expect club.add_athlete("ann2").send(yes) fails e and e.message == too_late

    bea.send(Server.roster.leave(club.id))
    expect bea.send(yes) fails e and e.kind is :not_found
    bea.send(Server.roster.ask_to_join(club.code()))
    expect bea.send(yes) fails e and e.kind is :not_found
    club.coach.send(Server.roster.let_in(club.id, [club.id_of("bea")]))
    bea.send(yes)
    expect bea.send(yes) fails e and e.message == "You've already answered this survey."
    expect club.survey(id).answer_count == 2
  })
}

test "someone who was waiting when a survey opened sees it, and isn't prompted to answer" {
  play(() => {
    (club, asked) = (new_club(), plan_with(["Hurt?"]))
    (_, wes, id) = (club.add_athletes(14), club.add_newcomer("wes"), club.add_open_survey(asked))
    club.coach.send(Server.roster.let_in(club.id, [club.id_of("wes")]))

    tab = wes.open_tab("/")
    expect tab.texts(css(".survey-row .badge")) == ["Opened before you joined"]
    tab.click("Otters")
    expect tab.texts(css(".survey-row .badge")) == ["Opened before you joined"]
    tab.click("Check-in")
    expect tab.is_visible("This survey opened before you joined")
    expect tab.count(css("main button")) == 0 and not tab.is_visible("Needs your answer")
    expect wes.send(answer(id, asked, [true])) fails e and e.message == too_late
    expect club.coach.open_tab("/surveys/{id}").is_visible("Answered by 0 of the 14 who were asked")
  })
}

test "rewording an open survey keeps its list" {
  play(() => {
    (club, first, second) = (new_club(), plan_with(["Hurt?"]), plan_with(["Injured?"]))
    (ann, _, id) = (club.add_athlete("ann"), club.add_athlete("bea"), club.add_open_survey(first))
    cy = club.add_athlete("cy")
    _ = club.coach.send(Server.surveys.update(id, Edit.of(first, second)))
    expect club.listed(id) == ["ann", "bea"]
    expect cy.send(answer(id, second, [true])) fails e and e.message == too_late
    ann.send(answer(id, second, [true]))
    expect club.coach.open_tab("/surveys/{id}").is_visible("Answered by 1 of the 2 who were asked")
  })
}

test "an athlete whose account is disabled is still asked" {
  play(() => {
    club = new_club()
    _ = (club.add_athlete("ann"), club.add_athletes(11))
    signed_in("admin").send(Server.people.set_disabled(club.id_of("ann"), true))
    tab = club.coach.open_tab("/surveys/{club.add_draft(plan_with(["Hurt?"]))}")
    expect tab.is_visible("12 athletes will be asked. Nobody can be added later.")
    tab.click("Open to athletes")
    expect tab.texts(css(".names li")).has("ann")
    expect tab.is_visible("12 more are needed for an estimate.")
  })
}

test "before her first question, an athlete sees the whole list, whoever has answered or left" {
  play(() => {
    (club, asked) = (new_club(), plan_with(["Hurt?"]))
    others =
      "Zoe bea Cy dee Lou Flo gus Hal Ida jo Eve".words().list().map(it => club.add_athlete(it))
    (ann, _, id) = (club.add_athlete("Ann"), club.add_newcomer("wes"), club.add_open_survey(asked))
    tab = ann.open_tab("/surveys/{id}")
    (at_first, first_reply) = (tab.screen(), ann.send(Server.surveys.asked_names(id)))

    answer_together(others, id, asked, [5])
    for leaver in others { leaver.send(Server.roster.leave(club.id)) }
    _ = club.add_athlete("Abe")
    tab.reload()
    expect tab.texts(css(".names li")).join(" ") == "Ann bea Cy dee Eve Flo gus Hal Ida jo Lou Zoe"
    expect tab.texts(css(".who-is-asked .alert")) == [
      "Someone who knew all the other answers could work out yours. "
        + "So answer only if these are really your teammates.",
    ]
    expect tab.screen() == at_first and ann.send(Server.surveys.asked_names(id)) == first_reply
    expect not tab.is_visible("Hurt?") and not tab.received_text().contains("@example.com")
  })
}

test "names are in alphabetical order, accents and all, and two that are the same both show" {
  play(() => {
    (club, admin) = (new_club(), signed_in("admin"))
    for number, name in ["Zoe", "Émile", "Eve", "dee", "Zoe"] {
      since = checkpoint()
      admin.send(Server.people.invite(name, "a{number}@example.com", :member))
      anonymous().send(Server.reset.set_password(mailed_code("a{number}", since), "a-password"))
      signed_in("a{number}").send(Server.roster.ask_to_join(club.code()))
    }

    everyone = club.coach.send(Server.roster.list(club.id))
    club.coach.send(Server.roster.let_in(club.id, everyone.map(person => person.id)))
    tab = club.coach.open_tab("/surveys/{club.add_open_survey(plan_with(["Hurt?"]))}")
    expect tab.texts(css(".names li")) == ["dee", "Émile", "Eve", "Zoe", "Zoe"]
  })
}

test "the whole team sees the list while a survey is open, and nobody else ever does" {
  play(() => {
    (club, asked) = (new_club(), plan_with(["Hurt?"]))
    (bea, ann, id) = (club.add_athlete("bea"), club.add_athlete("ann"), club.add_open_survey(asked))
    ann.send(answer(id, asked, [true]))
    bea.send(Server.roster.leave(club.id))
    naming = Server.surveys.asked_names(id)
    for outsider in [bea, club.add_newcomer("wes"), joined("mal"), signed_in("admin")] {
      expect outsider.send(naming) fails e and e.kind is :not_found
    }

    team = [copy club.coach, ann, club.add_athlete("cy")]
    for reader in team {
      tab = reader.open_tab("/surveys/{id}")
      expect tab.texts(css(".names li")) == ["ann", "bea"]
      expect tab.has_text(css(".who-is-asked .alert"), "all the other answers could work out")
    }

    club.coach.send(Server.closing.close(id))
    for reader in team {
      expect reader.send(naming).is_empty()
      expect reader.open_tab("/surveys/{id}").count(css(".who-is-asked")) == 0
    }
  })
}

type Person = ann | bea | cy
type Step = admit(Person) | ask_to_join(Person) | leave(Person) | promote(Person) | open | restart
type Steps = List<(Step, Person?)> where it.size <= 16

data ModelSurvey { id: Text, listed: List<Person>, answered: List<Person> = [] }

// After each step, someone may try to answer every survey, and at the end they all do.
test "whoever comes and goes, a survey takes one answer from each of its first athletes" (
  steps: Steps,
) {
  set_time_limit(2m)
  play(() => {
    (club, asked) = (new_club(), plan_with(["Hurt?"]))
    clients = [club.add_athlete("ann"), club.add_newcomer("bea"), joined("cy")]
    var standings: List<Standing?> = [:athlete, :waiting, none]
    var opened = List<ModelSurvey>()
    opened.push(ModelSurvey { id: club.add_open_survey(asked), listed: [:ann] })
    for (step, answerer) in steps + Person.all.map(person => (Step.admit(person), some(person))) {
      match step {
        :admit(person) | :ask_to_join(person) | :promote(person) => {
          clients[Int(person)].send(Server.roster.ask_to_join(club.code()))
          edit standing = standings[Int(person)]
          if standing is none { standing = :waiting }
          if step is :admit(_) {
            club.coach.send(Server.roster.let_in(club.id, [club.id_of(person.name)]))
            if standing == :waiting { standing = :athlete }
          } else if step is :promote(_) {
            club.coach.send(Server.roster.make_coach(club.id, club.id_of(person.name)))
            standing = :coach
          }
        }
        :leave(person) => {
          clients[Int(person)].send(Server.roster.leave(club.id))
          standings[Int(person)] = none
        }
        :open => {
          listed = Person.all.filter(person => standings[Int(person)] == :athlete)
          opened.push(ModelSurvey { id: club.add_open_survey(asked), listed })
        }
        :restart => {
          kill()
          start([])
        }
      }

      for edit survey in opened {
        if answerer is some(person) {
          may_answer = survey.listed.has(person)
            and standings[Int(person)] == :athlete
            and not survey.answered.has(person)
          reply = clients[Int(person)].post_call(answer(survey.id, asked, [true]))
          expect (reply.status() == 200) == may_answer
          if may_answer { survey.answered.push(person) }
        }

        shown = club.survey(survey.id)
        expect shown.answer_count == survey.answered.size
        expect shown.asked_count == survey.listed.size
        expect club.listed(survey.id) == survey.listed.map(person => Text(person.name))
      }
    }
  })
}
