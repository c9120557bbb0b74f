import ./controls { Controls }
import ./stage { Stage }

view Page() {
  <main class="dark">
    <header>
      <h1>"Match My " <em>"Rooftop Shot"</em></h1>
    </header>
    <Stage/>
    <div class="panel">
      <Controls/>
    </div>
  </main>
}
