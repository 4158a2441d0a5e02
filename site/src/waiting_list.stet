// The people who have asked to join a team, whom its coach lets in or turns down.
import avatar { Avatar }
import calls
import widgets/dialog
import ../../src/roster
import ./requests { Request, RequestsSeen }

// Draw this even while nobody is waiting, so that it knows who was there when the page opened.
pub view WaitingList(team_id: Text, people: List<Request>) {
  live waiting = people.sorted_by(person => person.request_id else "")
  var seen = RequestsSeen(people)
  var to_confirm: List<Request>? = none

  task follow_rows {
    restart on @waiting

    @seen.add_new_rows(@waiting)
  }

  fn let_in(chosen: List<Request>) {
    // Someone who has withdrawn and asked again since she pressed has another request.
    still_waiting = Set.of(people)
    ids = chosen.filter(person => still_waiting.has(person)).map(person => person.id)
    await Server.roster.let_in(team_id, ids)
    @seen.remove_rows(chosen)
  }

  fn let_in_or_name_newcomers(chosen: List<Request>) {
    if @seen.newcomers(chosen).is_empty() { await let_in(chosen) } else { @to_confirm = chosen }
  }

  // She chose this row, unless it has moved up under a pointer that was on someone else's.
  fn let_one_in(person: Request) {
    if @seen.has_moved(person, @waiting) {
      await let_in_or_name_newcomers([person])
    } else {
      await let_in([person])
    }
  }

  if not @waiting.is_empty() {
    <div class="card stack waiting">
      <div class="row">
        <div>
          <h2>"Waiting to join"</h2>
          <p class="muted">"Let in one account for each athlete, since each account can answer."</p>
        </div>
        if @waiting.size > 1 {
          <button class="primary end" on.click={await let_in_or_name_newcomers(@waiting)}>
            "Let all {@waiting.size} in"
          </button>
        }
      </div>
      <ul class="list" tabindex="-1">
        for person in @waiting {
          <WaitingRow
            team_id={team_id}
            person={person}
            on.let_in={await let_one_in(person)}
            on.turned_down={@seen.remove_rows([person])}
          />
        }
      </ul>
    </div>
  }
  if @to_confirm is some(chosen) {
    <NewcomersDialog
      newcomers={@seen.newcomers(chosen)}
      total={chosen.size}
      on.confirm={
        await let_in(chosen)
        if @to_confirm == chosen { @to_confirm = none }
      }
      on.close={@to_confirm = none}
    />
  }
}

view WaitingRow(team_id: Text, person: Request, on.let_in, on.turned_down) {
  live decision = calls.deciding_on(person.standing)

  fn turn_down() {
    await Server.roster.remove(team_id, person.id, @decision.seen)
    await on.turned_down()
  }

  <li>
    <Applicant person={person}/>
    <span class="row end">
      <button class="ghost" aria-label="Turn down {person.name}" on.click={await turn_down()}>
        "Turn down"
      </button>
      <button aria-label="Let {person.name} in" on.click={await on.let_in()}>"Let in"</button>
    </span>
  </li>
}

// The address has a line of its own, so that nothing in a name can hide it or pass for it.
view Applicant(person: Request) {
  <Avatar name={person.name}/>
  <div>{person.name}<small>{person.email else ""}</small></div>
}

view NewcomersDialog(newcomers: List<Request>, total: Int, on.confirm, on.close) {
  live title = if total == 1 { "Let this person in?" } else { "Let all {total} in?" }

  <dialog.AlertDialog aria-label={@title} on.close={on.close()}>
    <form on.submit={await on.confirm()}>
      // With the focus on a button, a long list would open at its end.
      <h2 tabindex="-1" autofocus>{@title}</h2>
      <p>
        "{newcomers.size.with_noun("person has", "people have")} asked to join since you opened this page:"
      </p>
      <ul class="list">
        for person in newcomers { <li><Applicant person={person}/></li> }
      </ul>
      <footer>
        <button type="button" on.click={on.close()}>"Cancel"</button>
        <button class="primary">"Let them in"</button>
      </footer>
    </form>
  </dialog.AlertDialog>
}
