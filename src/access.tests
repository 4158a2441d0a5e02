import calls { Edit, Seen }
import time
import server/access_test { Customer }
import server/request_search
import server/scenarios { anonymous }
import server/two_worlds
import ../share/die { Die, Face }
import ./account { joined, signed_in }
import ./club { answer, new_club, plan_with }
import ./closing
import ./invitations
import ./main { play }
import ./outsider { try_writes }
import ./people
import ./people { invited }
import ./state { Standing }
import ./roster
import ./surveys

// This fails if a user can see or change what's another's, or use what's only for staff.
// It finds each export by itself. What the app is meant to share is listed here.
test "each route keeps users apart" with scenarios {
  set_time_limit(5m)
  access_test.run(play, set_up_users, [
    :shared("/_calls/account/join"),
    :shared("/_calls/reset/*"),

    // A team's code is an invitation. Whoever uses it learns the team's name, and its coaches
    // theirs.
    :shared_input("/_calls/roster/invitation", "code"),
    :shared_input("/_calls/roster/ask_to_join", "code"),
    :grants_access("/_calls/roster/ask_to_join"),

    // It also lets a coach invite that team to a draft, which its coaches are then shown.
    :shared_input("/_calls/invitations/send", "code"),
    :grants_access("/_calls/invitations/send"),
  ])
}

// The test above lets a `:shared` route send anything. This one plays a scene twice, changing only
// a secret, and fails if any route then sends an outsider something different. secrecy.tests does
// the same for answers, drafts and who is on a team.
test "only staff can tell what a member's email address is" with scenarios {
  set_time_limit(5m)
  two_worlds.run(play, worlds => {
    (admin, (bo, _), club) = (signed_in("admin"), invited("bo"), new_club())
    asked = plan_with(["Hurt?"])
    id = club.add_open_survey(asked)
    _ = worlds.secretly_either(
      owner: admin,
      outsiders: [bo, anonymous()],
      () => admin.post_call(Server.people.invite("Ann", "ann@example.com", :member)),
      () => admin.post_call(Server.people.invite("Ann", "amy@example.com", :member)),
    )

    for outsider in [bo, anonymous()] { try_writes(outsider, club, id, asked) }
  })
}

// This sends thousands of made-up requests, moves the clock and restarts the server.
test "no request breaks a rule or causes a panic" (seed: request_search.Seed) with scenarios {
  set_time_limit(5m)
  request_search.run(play, seed, set_up_users)
}

// What staff may use comes after `except`, so a route that's added later has to refuse them too.
const only_for_admins = """
  /_calls/people/* except /_calls/people/list /_calls/people/invite /_calls/people/withdraw
  /_calls/people/set_disabled
  """

// This is called for each of two users, on one server. If the test can't make an export work, it
// prints a line to add here, and a release waits for that.
fn set_up_users(name: Str) -> Customer {
  (club, admin) = (new_club(name, name), signed_in("admin"))
  (athlete, dropped) = (club.add_athlete("ann-{name}"), club.add_athlete("dropped-{name}"))
  dropping = Server.roster.remove(club.id, club.id_of("dropped-{name}"), Seen.of(Standing.athlete))
  sacked = club.add_coach("sacked-{name}")
  sacking = Server.roster.remove(club.id, club.id_of("sacked-{name}"), Seen.of(Standing.coach))
  signed_out = joined("old-{name}")
  expect signed_out.post("/_calls/sign_out", "").status() == 204
  ((clerk, _), (leaver, leaver_id)) =
    (invited("clerk-{name}", :staff), invited("left-{name}", :staff))

  // The leaver has all that an account can lose: they're on the staff, and coach the team.
  leaver.send(Server.roster.ask_to_join(club.code()))
  club.coach.send(Server.roster.make_coach(club.id, leaver_id))

  // The tests send these again with other values, so they're about someone whom nothing else needs.
  admin.send(Server.people.invite(name, "invited-{name}@example.com", :member))
  admin.send(Server.people.set_role(people.id_of(admin, "invited-{name}"), :staff))

  // The test wants to see each kind of face first on some die.
  for first in Face.all {
    die = Die { faces: [first, :yes, :no, :truth, :truth, :truth] }
    _ = club.add_draft(plan_with(["Is {name} tired?"], die: die, title: "A draft for {name}"))
  }

  // These only work once, so they come after everyone who should be refused them.
  _ = club.add_newcomer("wes-{name}")
  club.coach.send(
    Server.roster.remove(club.id, club.id_of("wes-{name}"), Seen.of(Standing.waiting))
  )
  asked = plan_with(["Is {name} hurt?", "Is {name} ill?"], title: "A survey for {name}")
  _ = club.add_open_survey(asked)
  (scrapped, reworded) = (club.add_draft(asked), plan_with(["Is {name} cold?"]))
  _ = club.coach.send(Server.surveys.update(scrapped, Edit.of(asked, reworded)))
  club.coach.send(Server.surveys.delete(scrapped, Seen.of(reworded)))
  timed = club.add_draft(asked)
  club.open(timed, deadline: time.parse("2028-03-01T09:00:00Z"))
  athlete.send(answer(timed, asked, [false, true]))

  // Opening is refused once a team's numbers have changed, so the search needs a team of its own.
  pair = club.start_another("Pair of {name}")
  _ = pair.add_open_survey(asked)
  athlete.send(Server.roster.ask_to_join(pair.code()))
  athlete_id = pair.id_of("ann-{name}")
  club.coach.send(Server.roster.remove(pair.id, athlete_id, Seen.of(Standing.waiting)))
  athlete.send(Server.roster.ask_to_join(pair.code()))
  club.coach.send(Server.roster.let_in(pair.id, [athlete_id]))
  athlete.send(answer(pair.add_open_survey(asked), asked, [true, false]))

  // The athlete is on both teams of a joint survey, which can't open unless each has one of its
  // own. Asking it again leaves an invitation waiting.
  _ = pair.add_athlete("bo-{name}")
  joint = pair.add_open_survey(asked, partners: [copy club])
  athlete.send(answer(joint, asked, [true, true]))
  club.coach.send(Server.closing.close(joint))
  again = club.coach.send(Server.surveys.ask_again(joint))
  club.decline(again)
  club.coach.send(Server.invitations.drop(again, club.id))
  pair.invite(again, club)
  running = pair.add_open_survey(asked, partners: [copy club])
  _ = pair.listed(running)
  _ = club.coach.send(
    Server.closing.set_deadline(running, Edit.of(none, time.parse("2028-03-01T09:00:00Z")))
  )
  Customer {
    people: [copy club.coach, athlete],
    staff: [copy admin, copy clerk],
    staff_only: ["/_calls/people/*"],
    refused: [(signed_out, "/_calls/account/my_name"), (clerk, only_for_admins)],
    leavers: [
      (leaver, admin.new_call(Server.people.set_disabled(leaver_id, true))),
      (dropped, club.coach.new_call(dropping)),
      (sacked, club.coach.new_call(sacking)),
    ],
  }
}
