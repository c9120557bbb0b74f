// The dialog that starts a new game.
import widgets/dialog
import ./postcard { Postcard }
import ./rules/lineup { Lineup, Player }
import ./rules/places { Place }
import ./session

// These outlast the dialog, so nobody has to type their name twice.
var first_name = ""
var second_name = ""

fn chosen_lineup() -> Lineup {
  Lineup { left: Player.named(@first_name, "Sunny"), right: Player.named(@second_name, "Sky") }
}

pub view Setup(on.close) {
  var place = session.game.place

  fn start() {
    session.start(@place, chosen_lineup())
    on.close()
  }

  <dialog.Dialog class="setup" aria-label="New game" on.close={on.close()}>
    <form on.submit={start()}>
      <h2>"New game"</h2>
      <fieldset class="choices places">
        <legend>"Skyline"</legend>
        for choice in Place.all {
          <label>
            <input
              type="radio"
              name="place"
              checked={@place == choice}
              on.change={@place = choice}
            />
            <Postcard place={choice} pixel_width={400}/>
            <strong>{choice.title}</strong>
          </label>
        }
      </fieldset>
      <div class="names">
        <label>
          "Left roof" <input maxlength="12" placeholder="Sunny" value={edit @first_name}/>
        </label>
        <label>
          "Right roof" <input maxlength="12" placeholder="Sky" value={edit @second_name}/>
        </label>
      </div>
      <footer>
        if session.is_under_way { <small>"This ends the game that you’re playing."</small> }
        <button type="button" on.click={on.close()}>"Cancel"</button>
        <button class="primary">"Start"</button>
      </footer>
    </form>
  </dialog.Dialog>
}
