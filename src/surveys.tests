import server/scenarios
import ./account { joined, signed_in }
import ./club { Club, new_club, plan_with }
import ./main { play }
import ./roster
import ./state { Standing }
import ./teams

with scenarios

test "athletes see a survey once it's opened, and strangers never do" {
  play(() => {
    club = new_club()
    (ann, wes) = (club.add_athlete("ann"), club.add_newcomer("wes"))
    id = club.add_draft(plan_with(["Hurt?"]))
    expect ann.send(Server.surveys.list(club.id)).is_empty()
    expect ann.send(Server.surveys.one(id)) fails e and e.kind is :not_found

    club.open(id)
    expect ann.send(Server.surveys.list(club.id)).map(it => it.id) == [id]
    for outsider in [wes, joined("mal"), signed_in("admin")] {
      expect outsider.send(Server.surveys.one(id)) fails e and e.kind is :not_found
      expect outsider.send(Server.surveys.list(club.id)) fails _
    }
  })
}

test "an athlete can't write, open or delete a survey" {
  play(() => {
    (club, first) = (new_club(), plan_with(["Hurt?"]))
    (ann, id) = (club.add_athlete("ann"), club.add_open_survey(first))
    expect ann.send(Server.surveys.create(club.id, first)) fails e and e.kind is :forbidden
    expect ann.send(Server.surveys.update(id, Edit.of(first, plan_with(["Tired?"])))) fails e
      and e.kind is :forbidden
    expect ann.send(Server.surveys.opening(id)) fails e and e.kind is :forbidden
    expect ann.send(Server.surveys.open(id, club.opening(id))) fails e and e.kind is :forbidden
    expect ann.send(Server.surveys.delete(id, Seen.of(first))) fails e and e.kind is :forbidden
  })
}

test "an athlete or a coach who has been removed can't open a draft" {
  play(() => {
    club = new_club()
    standing = each(Standing.athlete, :coach)
    former = if standing is :coach { club.add_coach("lee") } else { club.add_athlete("lee") }
    id = club.add_draft(plan_with(["Hurt?"]))
    club.coach.send(Server.roster.remove(club.id, club.id_of("lee"), Seen.of(standing)))
    expect former.send(Server.surveys.open(id, club.opening(id))) fails e and e.kind is :not_found
  })
}

test "a coach can't open, delete or overwrite a draft that another has just rewritten" {
  play(() => {
    (club, first, second) = (new_club(), plan_with(["Hurt?"]), plan_with(["Tired?"]))
    id = club.add_draft(first)
    told = club.opening(id)
    _ = club.add_coach("lee").send(Server.surveys.update(id, Edit.of(first, second)))
    for call in [Server.surveys.open(id, told), Server.surveys.delete(id, Seen.of(first))] {
      expect club.coach.send(call) fails e and e.code == "changed_elsewhere"
    }

    expect club.coach.send(Server.surveys.update(id, Edit.of(first, plan_with(["Ill?"])))) fails _
    expect club.coach.send(Server.surveys.one(id)).plan == second
  })
}

test "a team that has a survey isn't deleted" {
  play(() => {
    club = new_club()
    id = club.add_draft(plan_with(["Hurt?"]))
    expect club.coach.send(Server.teams.delete(club.id)) fails e and e.kind is :invalid
    club.coach.send(Server.surveys.delete(id, Seen.of(plan_with(["Hurt?"]))))
    club.coach.send(Server.teams.delete(club.id))
  })
}

test "the server refuses a die that gives no cover or no truth, or that hasn't six faces" {
  play(() => {
    club = new_club()
    expect status_for_die(club, `"yes","no","truth","truth","truth","truth"`) == 200
    for faces in [
      `"no","no","truth","truth","truth","truth"`,
      `"yes","yes","truth","truth","truth","truth"`,
      `"yes","yes","yes","no","no","no"`,
      `"yes","no","truth","truth","truth"`,
      `"yes","no","truth","truth","truth","truth","truth"`,
    ] {
      expect status_for_die(club, faces) == 400
    }
  })
}

// The page's types can't hold such a die, so this writes the request by hand.
fn status_for_die(club: Club, faces: Str) -> Int {
  die: Text = `{"faces":[` + faces + `]}`
  sent: Text = `{"title":"T","note":"","questions":[{"id":1,"text":"Q"}],"die":` + die + `}`
  body: Text = `{"team_id":"` + club.id + `","plan":` + sent + `}`
  club.coach.post("/_calls/surveys/create", body).status()
}
