// Sending a link to a whole game, once a turn by link is over.
import browser
import icons { Icon }
import widgets/toasts
import ./address
import ./copier { Copier }
import ./memory
import ./recapping
import ./rules/game_link { GameLink }
import ./session

// The link to send, once the turn that was played here is over. The last one goes to the winner.
pub live code_to_send = if not recapping.is_playing
    and session.journal.seat is some(seat)
    and seat.roof != session.game.who_is_up() {
  GameLink.of(session.journal)?.code()
} else {
  none
}

pub view CopyLink(code: Str, friend: Str) {
  var uncopied: Text? = none

  action copy_link() {
    queue if running

    // If the clipboard refuses the link, it's shown, so the player has it either way.
    if session.journal.game_id() is some(game_id) { memory.note_link(game_id) }
    link = address.for_link(:game, code)
    @uncopied = none
    if await Copier.write(link) == :copied {
      toasts.show("Link copied. Send it to {friend}.", kind: :success)
    } else {
      @uncopied = link
    }
  }

  <button class="primary" on.click={copy_link()}><Icon name={icons.link}/>"Copy link"</button>
  if @uncopied is some(link) {
    <label>
      "This browser wouldn’t copy it, so copy it from here."
      <input
        readonly
        value={link}
        on.mount={
          element.focus()
          element.select()
        }
      />
    </label>
  }
}
