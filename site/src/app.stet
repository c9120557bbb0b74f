import ./controls { Controls }
import ./keys
import ./session
import ./setup { Setup }
import ./stage { Stage }
import ./ticker { Ticker }
import ./turn { Turn }

view Page() {
  var is_setting_up = false
  side = session.game.winner() else session.game.shooter

  <main
    class="side-{side.name}"
    on.keydown={keys.press(event)}
    on.mousedown={keys.keep_focus(event)}
  >
    <Stage/>
    <Ticker/>
    <div class="panel">
      <header class="masthead">
        <h1>"Match My " <em>"Rooftop Shot"</em></h1>
        <button on.click={@is_setting_up = true}>"New game"</button>
      </header>
      <Turn/>
      if session.game.phase != :over { <Controls/> }
    </div>
    if @is_setting_up { <Setup on.close={@is_setting_up = false}/> }
  </main>
}
