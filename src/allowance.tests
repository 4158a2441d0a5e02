// Anyone can create an account, so one account mustn't be able to fill the server.
import calls { Edit, Seen }
import server/scenarios { kill, start, wait }
import ./club { new_club, plan_with }
import ./main { play }
import ./closing
import ./surveys
import ./teams

with scenarios

test "a coach's 101st new team or survey in a day waits until the next, and nobody else's does" {
  play(() => {
    (club, asked) = (new_club(), plan_with(["Hurt?"]))
    for _ in 0..99 { _ = club.add_draft(asked) }
    expect club.add_draft(asked) fails e
      and e.message == "You can start 100 teams and surveys a day. Please try again tomorrow."

    _ = club.add_coach("lee").send(Server.surveys.create(club.id, asked))
    wait(24h)
    _ = club.add_draft(asked)
  })
}

type Way = start_team | write_draft | ask_again | write_and_delete | write_after_restart

test "whatever an account makes, it makes just 100 in a day" (first: Way, later: List<Way>) {
  set_time_limit(2m)
  play(() => {
    (club, asked) = (new_club(), plan_with(["Hurt?"]))
    closed = club.add_open_survey(asked)
    club.coach.send(Server.closing.close(closed))
    var made = 2
    for number in 0..110 {
      way = later.get(number / 10) else first
      if way is :write_after_restart and number % 10 == 0 {
        kill()
        start([])
      }

      reply = if way is :start_team {
        club.coach.post_call(Server.teams.start("Seals"))
      } else if way is :ask_again {
        club.coach.post_call(Server.surveys.ask_again(closed))
      } else {
        club.coach.post_call(Server.surveys.create(club.id, asked))
      }

      if reply.status() != 200 { continue }
      made += 1
      if way is :write_and_delete {
        newest = club.coach.send(Server.surveys.list(club.id))[0]
        club.coach.send(Server.surveys.delete(newest.id, Seen.of(asked)))
      }
    }

    expect made == 100
  })
}

// The server keeps each reply for a day, in case its request is repeated.
test "an account can make 2,000 changes in a day" {
  set_time_limit(2m)
  play(() => {
    club = new_club()
    renaming = Server.teams.rename(club.id, Edit.of("Otters", "Otters"))
    statuses = List.filled_by(2_001, number => {
      club.coach.with_header("idempotency-key", "k{number}").post_call(renaming).status()
    })

    expect statuses[..1_999].all(status => status == 200) and statuses[2_000] == 429
  })
}
