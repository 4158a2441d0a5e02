// Where a coach sets, moves or removes an open survey's closing time.
import editing { Draft }
import icons { Icon }
import widgets/dialog
import ../../src/closing
import ./layout { Field }

pub view DeadlineButton(id: Text, deadline: Moment?) {
  var is_editing = false

  <button class="ghost" on.click={@is_editing = true}>
    <Icon name={icons.clock}/>
    if deadline is none { "Set a closing time" } else { "Change closing time" }
  </button>
  if @is_editing {
    <DeadlineDialog id={id} deadline={deadline} on.close={@is_editing = false}/>
  }
}

view DeadlineDialog(id: Text, deadline: Moment?, on.close) {
  var draft = Draft.of(deadline)

  <dialog.Dialog aria-label="When to close" on.close={on.close()}>
    <form
      edits={edit @draft}
      key={id}
      on.submit={
        await Server.closing.set_deadline(id, form)
        await on.close()
      }
    >
      <h2>"When should it close?"</h2>
      <p class="muted">
        "It will close then even if too few have answered. Leave this blank to close it yourself."
      </p>
      <Field label="Closing time (optional)" type="datetime-local" value={edit @draft} autofocus/>
      <footer>
        <button type="button" on.click={on.close()}>"Cancel"</button>
        <button class="primary">"Save"</button>
      </footer>
    </form>
  </dialog.Dialog>
}
