// What an answer leaves behind on its way, and on the server, where whoever runs it could look.
import sim
import server/scenarios { count_files_containing, kill, server_log, start, stored_rows, wait }
import ./club { answer, answer_together, new_club, plan_with }
import ./main { play }
import ./closing

with scenarios

// Encryption doesn't hide a request's size, and proxies often log it.
test "a yes and a no make requests of the same size" {
  asked = plan_with(["Hurt?"])
  expect answer("id", asked, [true]).body.size == answer("id", asked, [false]).body.size
}

test "a request's size only depends on the survey" (pairs: List<(Bool, Bool)>) {
  asked = plan_with(["Hurt?"])
  (first, second) = (pairs.map(pair => pair.0), pairs.map(pair => pair.1))
  expect answer("id", asked, first).body.size == answer("id", asked, second).body.size
}

// Plays a scene on a new server, and returns all that it logged and all the rows that it saved.
// Each such run has the same clock and random numbers, so two differ only as their answers do.
fn traces_of(anns: [Bool], bos: [Bool]) -> List<Text> {
  traces = sim.in_own_run(() => {
    var lines = List<Text>()
    play(() => {
      (club, asked) = (new_club(), plan_with(["Hurt?", "Tired?"]))
      (ann, bo, id) = (club.add_athlete("ann"), club.add_athlete("bo"), club.add_open_survey(asked))
      ann.send(answer(id, asked, anns))
      bo.send(answer(id, asked, bos))

      // A refused answer mustn't leave a trace either.
      expect ann.send(answer(id, asked, anns)) fails e and e.kind is :invalid
      expect club.coach.send(answer(id, asked, bos)) fails e and e.kind is :forbidden
      wait(1m)
      lines = server_log() + stored_rows().map(row => "{row.table}: {row.key} = {row.value}")
    })

    lines.join("\n").into_bytes()
  })

  traces.utf8_lossy().lines().map(line => Text(line))
}

test "nothing that's logged or saved depends on the answers, apart from their totals" {
  original = traces_of([true, false], [false, true])
  swapped = traces_of([false, true], [true, false])
  unanimous = traces_of([true, true], [true, true])
  expect original.any(line => line.contains("POST /_calls/answers/send"))
  expect swapped == original

  differences = unanimous.filter(line => not original.has(line))
  expect unanimous.size == original.size
  expect differences is [totals] and totals.starts_with("tallies: ") and totals.contains("[2,2]")
}

// The store writes a small count as one byte. No other row has these twelve in a row.
const first_totals = "\u{1}\u{1}\u{0}\u{1}\u{0}\u{0}\u{1}\u{1}\u{1}\u{0}\u{1}\u{0}"
const second_totals = "\u{2}\u{2}\u{1}\u{2}\u{1}\u{1}\u{2}\u{2}\u{2}\u{1}\u{2}\u{1}"

// The difference between two versions of the totals is one athlete's answers.
test "earlier totals leave the files within 15 minutes, and so do the last once it has closed" {
  (idle, is_restarted) = (each(0m, 7m, 50m), each(false, true))
  play(() => {
    (club, asked) = (new_club(), plan_with("A B C D E F G H I J K L".words().list()))
    (ann, bo, id) = (club.add_athlete("ann"), club.add_athlete("bo"), club.add_open_survey(asked))
    wait(idle)
    ann.send(answer(id, asked, first_totals.bytes.map(count => count == 1)))
    bo.send(answer(id, asked, List.filled(12, true)))
    expect count_files_containing(first_totals) > 0

    wait_15_minutes(is_restarted)
    expect count_files_containing(first_totals) == 0 and count_files_containing(second_totals) > 0

    club.coach.send(Server.closing.close(id))
    wait_15_minutes(is_restarted)
    expect count_files_containing(second_totals) == 0
  })
}

// A server that keeps crashing mustn't keep putting off the erasing.
fn wait_15_minutes(is_restarted: Bool) {
  for _ in 0..5 {
    if is_restarted {
      kill()
      start([])
    }

    wait(3m)
  }
}

// Returns all the rows that are saved once twelve have answered, and the survey has closed.
fn rows_after_closing(yes_count: Int) -> Text {
  saved = sim.in_own_run(() => {
    var rows = List<Text>()
    play(() => {
      (club, asked) = (new_club(), plan_with(["Hurt?"]))
      (athletes, id) = (club.add_athletes(12), club.add_open_survey(asked))
      answer_together(athletes, id, asked, [yes_count])
      club.coach.send(Server.closing.close(id))
      rows = stored_rows().map(row => "{row.table}: {row.key} = {row.value}")
    })

    rows.join("\n").into_bytes()
  })

  saved.utf8_lossy()
}

test "a number of yeses that isn't published isn't saved either" {
  (unanimous, next) = each((0, [1, 2]), (12, [11, 10]))
  saved = rows_after_closing(unanimous)
  expect saved.contains("said_yes")
  for yes_count in next { expect rows_after_closing(yes_count) == saved }
}
