// The dialog that changes a person's name.
import browser
import widgets/dialog
import widgets/toasts
import ./other_tabs
import ./rules/lineup { longest_name }
import ./rules/shot { Side }
import ./session

// Whose name is being edited.
pub var roof: Side? = none

pub fn start(side: Side) {
  if session.can_rename(side) { @roof = side }
}

pub fn stop() { @roof = none }

pub view Renaming(side: Side) {
  var name = session.lineup.on(side).name

  fn save() {
    // It's too late if this tab has missed the end of a turn in another.
    other_tabs.catch_up(other_tabs.find_gap())
    if session.can_rename(side) {
      session.rename(side, @name)
    } else {
      toasts.show("The game has moved on in another tab. Change your name when you have the ball.")
    }

    stop()
  }

  <dialog.Dialog class="renaming" aria-label="Change name" on.close={stop()}>
    <form on.submit={save()}>
      <h2>"Change name"</h2>
      <label>
        "Name"
        <input autofocus maxlength={longest_name} value={edit @name} on.mount={element.select()}/>
      </label>
      <footer>
        <button type="button" on.click={stop()}>"Cancel"</button>
        <button class="primary">"Save"</button>
      </footer>
    </form>
  </dialog.Dialog>
}
