import site
import widgets/toasts
import widgets/tooltips
import ./controls { Controls }
import ./keys
import ./rival
import ./scorecard { Scorecard }
import ./session
import ./setup { Setup }
import ./sharing
import ./sound { SoundSwitch }
import ./stage { Stage }
import ./ticker { Ticker }
import ./turn { Turn }

// The site works in any folder.
const config = site.Config { base: "./" }

var is_setting_up = false

task greet { sharing.open_link() }

// The computer waits while a dialog hides the picture.
task play_computer {
  run while session.holder == :computer and not @is_setting_up

  await rival.take_turn()
}

view Page() {
  side = session.game.winner() else session.game.shooter

  <main
    class="side-{side.name}"
    on.keydown={keys.press(event)}
    on.mousedown={keys.keep_focus(event)}
  >
    <Stage/>
    <Ticker/>
    <div class="panel">
      <header class="masthead">
        <h1>"Match My " <em>"Rooftop Shot"</em></h1>
        <SoundSwitch/>
        <button on.click={@is_setting_up = true}>"New game"</button>
      </header>
      <Turn/>
      <Scorecard/>
      if session.game.phase != :over { <Controls/> }
    </div>
    if @is_setting_up { <Setup on.close={@is_setting_up = false}/> }
    <tooltips.Tooltips/>
    <toasts.ToastList/>
  </main>
}
