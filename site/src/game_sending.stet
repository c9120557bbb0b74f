// The button that copies a link to the game, once a turn by link is over.
import browser
import icons { Icon }
import widgets/toasts
import ./session
import ./shot_sharing

// The clipboard is behind a port so that a test can have it refuse.
pub port Copier {
  write(text: Str) within forever -> copied | refused
}

pub data ClipboardCopier {}

pub ClipboardCopier is Copier {
  fn write(self, text: Str) -> Copier.write {
    if await Clipboard.write(text) { :copied } else { :refused }
  }
}

pub view CopyLink(code: Str, friend: Str) {
  var uncopied: Text? = none

  action copy_address() {
    queue if running

    // If the clipboard refuses the link, it's shown, so the player has it either way.
    session.note_link()
    address = shot_sharing.address_with("game", code)
    @uncopied = none
    if await Copier.write(address) == :copied {
      toasts.show("Link copied. Send it to {friend}.", kind: :success)
    } else {
      @uncopied = address
    }
  }

  <button class="primary" on.click={copy_address()}><Icon name={icons.link}/>"Copy link"</button>
  if @uncopied is some(address) {
    <label>
      "This browser wouldn’t copy it, so copy it from here."
      <input
        readonly
        value={address}
        on.mount={
          element.focus()
          element.select()
        }
      />
    </label>
  }
}
