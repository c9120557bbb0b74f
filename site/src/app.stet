import ./controls { Controls }
import ./keys
import ./session
import ./stage { Stage }
import ./ticker { Ticker }
import ./turn { Turn }

view Page() {
  side = session.game.winner() else session.game.shooter

  <main
    class="dark side-{side.name}"
    on.keydown={keys.press(event)}
    on.mousedown={keys.keep_focus(event)}
  >
    <Stage/>
    <Ticker/>
    <div class="panel">
      <header class="masthead">
        <h1>"Match My " <em>"Rooftop Shot"</em></h1>
      </header>
      <Turn/>
      if session.game.phase != :over { <Controls/> }
    </div>
  </main>
}
