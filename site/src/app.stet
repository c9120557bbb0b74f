import ./controls { Controls }
import ./keys
import ./stage { Stage }

view Page() {
  <main class="dark" on.keydown={keys.press(event)} on.mousedown={keys.keep_focus(event)}>
    <header>
      <h1>"Match My " <em>"Rooftop Shot"</em></h1>
    </header>
    <Stage/>
    <div class="panel">
      <Controls/>
    </div>
  </main>
}
