// Where a draft's coaches invite other teams, and see what each has said.
import locale
import widgets/dialog
import ../../share/joint { max_guests }
import ../../src/access { Guest }
import ../../src/invitations
import ../../src/state { Response }
import ./layout { Field }

pub view GuestList(id: Text, guests: List<Guest>) {
  fn invite(code: Text) -> Bool {
    if not await may_take_back(guests, "Invite another team?", accept: "Invite anyway") {
      return false
    }

    await Server.invitations.send(id, code)
    true
  }

  <div class="card stack guests">
    <hgroup>
      <h2>"Ask with other teams"</h2>
      <p>
        "More answers give a narrower range. Invite up to {max_guests} other teams, each by the code "
        "that its coach gives you. There will be one result, for everyone together."
      </p>
    </hgroup>
    if not guests.is_empty() {
      <ul class="list" tabindex="-1">
        for guest in guests key guest.team.id { <GuestRow id={id} guest={guest}/> }
      </ul>
    }
    <TakeBackWarning guests={guests} change="Inviting another team"/>
    <form on.submit={if await invite(form) { form.reset() }}>
      <Field label="Team code" name="code" placeholder="K7MQ-2XRD" required autocomplete="off"/>
      <button>"Invite team"</button>
    </form>
  </div>
}

// This shows before anyone has accepted too, since an acceptance may be on its way.
pub view TakeBackWarning(guests: List<Guest>, change: Str) {
  if guests.any(guest => guest.response is not :declined) {
    <p class="alert take-back">
      "{change} takes back every acceptance, so each team has to accept again."
    </p>
  }
}

// Asks the coach to confirm, if any team has accepted.
pub fn may_take_back(guests: List<Guest>, question: Str, accept: Str) -> Bool {
  names = names_of(guests, :accepted)
  if names.is_empty() { return true }
  await dialog.confirm(
    question,
    detail: "{locale.list(names)} will have to accept again.",
    accept: accept,
  )
}

pub fn names_of(guests: [Guest], response: Response) -> List<Text> {
  guests.filter(guest => guest.response == response).map(guest => copy guest.team.name)
}

view GuestRow(id: Text, guest: Guest) {
  <li>
    <div class="name">{guest.team.name}</div>
    <span class="row end">
      <ResponseBadge response={guest.response}/>
      <button
        class="ghost"
        aria-label="Drop {guest.team.name}"
        on.click={await Server.invitations.drop(id, guest.team.id)}
      >
        "Drop"
      </button>
    </span>
  </li>
}

view ResponseBadge(response: Response) {
  match response {
    :invited => <span class="badge warning">"Invited"</span>
    :accepted => <span class="badge success">"Accepted"</span>
    :declined => <span class="badge">"Declined"</span>
  }
}
