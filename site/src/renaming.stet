// The dialog that changes a person's name.
import browser
import widgets/dialog
import widgets/toasts
import ./rules/lineup { longest_name }
import ./rules/shot { Side }
import ./session

pub view Renaming(side: Side) {
  var name = session.lineup.on(side).name

  fn save() {
    if not session.rename(side, @name) {
      toasts.show("The game has moved on in another tab. Change your name when you have the ball.")
    }

    session.stop_renaming()
  }

  <dialog.Dialog class="renaming" aria-label="Change name" on.close={session.stop_renaming()}>
    <form on.submit={save()}>
      <h2>"Change name"</h2>
      <label>
        "Name"
        <input autofocus maxlength={longest_name} value={edit @name} on.mount={element.select()}/>
      </label>
      <footer>
        <button type="button" on.click={session.stop_renaming()}>"Cancel"</button>
        <button class="primary">"Save"</button>
      </footer>
    </form>
  </dialog.Dialog>
}
