// The dialog with the rules and the keys.
import widgets/dialog
import widgets/shortcuts
import ./keys
import ./rules/flight { longest_route }
import ./rules/game { tries_a_turn, word }

pub view Help(on.close) {
  <dialog.Dialog class="help" aria-label="How to play" on.close={on.close()}>
    <h2 tabindex="-1" autofocus>"How to play"</h2>
    <div class="columns">
      <ul class="wide">
        <li>
          <b>"Set a shot."</b>
          " You get {tries_a_turn} tries to sink it, by a route that hasn’t been set yet in this game."
          " It can have up to {longest_route} bounces, and about ten seconds to drop in."
        </li>
        <li>
          <b>"Use the spin."</b>
          " This ball grips. On a roof, topspin kicks it onward and backspin kicks it back."
          " The dots show two bounces, but never the finish."
        </li>
        <li>
          <b>"It has to be fair."</b>
          " A basket is a challenge only once the page has found a way to match it from the other roof."
        </li>
        <li>
          <b>"Match it."</b>
          " Your rival gets {tries_a_turn} tries to sink it off the same surfaces in the same order,"
          " with a hint after each miss. The rim doesn’t count. Then it’s their turn to set."
        </li>
        <li><b>"Don’t spell {word}."</b> " Each failed challenge earns one letter."</li>
        <li>
          <b>"Change your name."</b>
          " Press your scoreboard when you have the ball."
        </li>
        <li>
          <b>"Play by link."</b>
          " In New game, choose “A friend, by link”. When your turn ends, copy the link and send it"
          " to them, and then open the one that they send back."
        </li>
      </ul>
      <shortcuts.Sheet commands={keys.commands}/>
    </div>
    <footer><button class="primary" on.click={on.close()}>"Got it"</button></footer>
  </dialog.Dialog>
}
