// The people who have asked to join a team. A newcomer is one who has asked since the coach opened
// the page, so she may not have seen their row.
import avatar { Avatar }
import calls
import widgets/dialog
import ../../src/access { Teammate }
import ../../src/roster

// Draw this even while nobody is waiting, so that it knows who was there when the page opened.
pub view WaitingList(team_id: Text, people: List<Teammate>) {
  live waiting = people.sorted_by(person => person.request_id else "")
  var at_opening = copy people

  // The rows as they'd be if only this coach took any away.
  var places = List<Teammate>()

  var to_confirm: List<Teammate>? = none

  task keep_places {
    restart on @waiting

    @places += without(@waiting, @places)
  }

  fn forget(decided: List<Teammate>) { @places = without(@places, decided) }

  fn let_in(chosen: List<Teammate>) {
    // Someone who has withdrawn and asked again since she pressed has another request.
    still_waiting = Set.of(people)
    ids = chosen.filter(person => still_waiting.has(person)).map(person => person.id)
    await Server.roster.let_in(team_id, ids)
    forget(chosen)
  }

  fn let_in_if_seen(chosen: List<Teammate>) {
    if without(chosen, @at_opening).is_empty() {
      await let_in(chosen)
    } else {
      @to_confirm = chosen
    }
  }

  // A row that has moved up may have come under a pointer that was on someone else's.
  fn let_one_in(person: Teammate) {
    has_moved = @places.find(person) != @waiting.find(person)
    if has_moved { await let_in_if_seen([person]) } else { await let_in([person]) }
  }

  if not @waiting.is_empty() {
    <div class="card stack waiting">
      <div class="row">
        <div>
          <h2>"Waiting to join"</h2>
          <p class="muted">"Let in one account for each athlete, since each account can answer."</p>
        </div>
        if @waiting.size > 1 {
          <button class="primary end" on.click={await let_in_if_seen(@waiting)}>
            "Let all {@waiting.size} in"
          </button>
        }
      </div>
      <ul class="list" tabindex="-1">
        for person in @waiting {
          <WaitingRow
            team_id={team_id}
            person={person}
            on.let_in={await let_one_in(person)}
            on.turned_down={forget([person])}
          />
        }
      </ul>
    </div>
  }
  if @to_confirm is some(chosen) {
    <NewcomersDialog
      newcomers={without(chosen, @at_opening)}
      total={chosen.size}
      on.confirm={
        await let_in(chosen)
        if @to_confirm == chosen { @to_confirm = none }
      }
      on.close={@to_confirm = none}
    />
  }
}

fn without(people: [Teammate], others: [Teammate]) -> List<Teammate> {
  left_out = Set.of(others)
  people.filter(person => not left_out.has(person))
}

view WaitingRow(team_id: Text, person: Teammate, on.let_in, on.turned_down) {
  live decision = calls.deciding_on(person.standing)

  fn turn_down() {
    await Server.roster.remove(team_id, person.id, @decision.seen)
    await on.turned_down()
  }

  <li>
    <Applicant person={person}/>
    <span class="row end">
      <button class="ghost" aria-label="Turn down {person.name}" on.click={await turn_down()}>
        "Turn down"
      </button>
      <button aria-label="Let {person.name} in" on.click={await on.let_in()}>"Let in"</button>
    </span>
  </li>
}

// The address has a line of its own, so that nothing in a name can hide it or pass for it.
view Applicant(person: Teammate) {
  <Avatar name={person.name}/>
  <div>{person.name}<small>{person.email else ""}</small></div>
}

view NewcomersDialog(newcomers: List<Teammate>, total: Int, on.confirm, on.close) {
  live title = if total == 1 { "Let this person in?" } else { "Let all {total} in?" }

  <dialog.AlertDialog aria-label={@title} on.close={on.close()}>
    <form on.submit={await on.confirm()}>
      // With the focus on a button, a long list would open at its end.
      <h2 tabindex="-1" autofocus>{@title}</h2>
      <p>
        "{newcomers.size.with_noun("person has", "people have")} asked to join since you opened this page:"
      </p>
      <ul class="list">
        for person in newcomers { <li><Applicant person={person}/></li> }
      </ul>
      <footer>
        <button type="button" on.click={on.close()}>"Cancel"</button>
        <button class="primary">"Let them in"</button>
      </footer>
    </form>
  </dialog.AlertDialog>
}
