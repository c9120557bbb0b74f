import icons { Icon }
import site
import widgets/dialog
import widgets/toasts
import widgets/tooltips
import ./address
import ./computer_turn
import ./controls { Controls }
import ./copier { ClipboardCopier, Copier }
import ./game_receiving { Opening }
import ./help { Help }
import ./keys
import ./memory
import ./renaming { Renaming }
import ./scorecard { Scorecard }
import ./session
import ./setup { Setup }
import ./shot_sharing
import ./sound { SoundSwitch }
import ./stage { Stage }
import ./ticker { Ticker }
import ./turn { Turn }

// The site works in any folder.
const config = site.Config { base: "./" }

with Copier = ClipboardCopier {}

// Nothing replaces a game that the browser remembers until the player has been warned, and agreed.
claim before memory.overwrite(_) { game_receiving.prefers_link returned true }

type Dialog = setup | help

var open_dialog: Dialog? = none

live has_dialog = @open_dialog is not none or renaming.roof is not none
live is_opening_link = shot_sharing.open_link.running or game_receiving.open_link.running

// If the address has both kinds of link, it's the game that's opened.
task greet {
  if address.code_of(:game) is some(code) {
    game_receiving.open_link(code)
  } else if address.code_of(:shot) is some(code) {
    shot_sharing.open_link(code)
  }
}

// The computer waits while a dialog hides the picture.
task play_computer {
  run while session.holder == :computer and not @has_dialog and not @is_opening_link
  restart on session.journal

  await computer_turn.take_turn()
}

view Page() {
  side = session.game.who_is_up()

  <main
    class="side-{side.name}"
    on.keydown={keys.press(event)}
    on.mousedown={keys.drop_focus(event)}
  >
    <Stage/>
    <Ticker/>
    <div class="panel">
      <Masthead/>
      <Turn/>
      <Scorecard/>
      if session.game.phase != :over and not session.is_shooter_away { <Controls/> }
    </div>
    if @open_dialog == :setup { <Setup on.close={@open_dialog = none}/> }
    if @open_dialog == :help { <Help on.close={@open_dialog = none}/> }
    if renaming.roof is some(roof) { <Renaming side={roof}/> }
    <Opening/>
    <dialog.ConfirmDialog/>
    <tooltips.Tooltips/>
    <toasts.ToastList/>
  </main>
}

view Masthead() {
  <header class="masthead">
    <h1>"Match My " <em>"Rooftop Shot"</em></h1>
    <SoundSwitch/>
    <button
      class="icon ghost"
      aria-label="How to play"
      data-tip="How to play"
      on.click={@open_dialog = :help}
    >
      <Icon name={icons.circle_help}/>
    </button>
    <button on.click={@open_dialog = :setup}>"New game"</button>
  </header>
}
