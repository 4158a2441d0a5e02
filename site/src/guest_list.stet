// Where a draft's coaches invite other teams, and see what each has said.
import ../../share/joint { max_guests }
import ../../src/access { Guest }
import ../../src/invitations
import ../../src/state { Response }
import ./layout { Field }

pub view GuestList(id: Text, guests: List<Guest>) {
  fn invite(code: Text) { await Server.invitations.send(id, code) }

  <div class="card stack guests">
    <hgroup>
      <h2>"Ask with other teams"</h2>
      <p>
        "More answers give a narrower range. Invite up to {max_guests} other teams, each by the code "
        "that its coach gives you. There will be one result, for everyone together."
      </p>
    </hgroup>
    if not guests.is_empty() {
      <ul class="list" tabindex="-1">
        for guest in guests key guest.team.id { <GuestRow id={id} guest={guest}/> }
      </ul>
    }
    <form
      on.submit={
        await invite(form)
        form.reset()
      }
    >
      <Field label="Team code" name="code" placeholder="K7MQ-2XRD" required autocomplete="off"/>
      <button>"Invite team"</button>
    </form>
  </div>
}

view GuestRow(id: Text, guest: Guest) {
  <li>
    <div class="name">{guest.team.name}</div>
    <span class="row end">
      <ResponseBadge response={guest.response}/>
      <button
        class="ghost"
        aria-label="Drop {guest.team.name}"
        on.click={await Server.invitations.drop(id, guest.team.id)}
      >
        "Drop"
      </button>
    </span>
  </li>
}

view ResponseBadge(response: Response) {
  match response {
    :invited => <span class="badge warning">"Invited"</span>
    :accepted => <span class="badge success">"Accepted"</span>
    :declined => <span class="badge">"Declined"</span>
  }
}
