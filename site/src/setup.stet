// The dialog that starts a new game.
import widgets/dialog
import ./postcard { Postcard }
import ./rules/computer { Skill }
import ./rules/journal { Journal }
import ./rules/lineup { Lineup, Player }
import ./rules/places { Place }
import ./session

// These outlast the dialog, so nobody has to type their name twice.
var rival: Skill? = :rookie
var first_name = ""
var second_name = ""

fn chosen_lineup() -> Lineup {
  if @rival is some(skill) { return Lineup.against(skill) }
  Lineup { left: Player.named(@first_name, "Sunny"), right: Player.named(@second_name, "Sky") }
}

pub view Setup(on.close) {
  var place = session.game.place

  fn start() {
    session.start(Journal { place: @place, lineup: chosen_lineup() })
    on.close()
  }

  <dialog.Dialog class="setup" aria-label="New game" on.close={on.close()}>
    <form on.submit={start()}>
      <h2>"New game"</h2>
      <fieldset class="choices places">
        <legend>"Skyline"</legend>
        for choice in Place.all {
          <label>
            <input
              type="radio"
              name="place"
              checked={@place == choice}
              on.change={@place = choice}
            />
            <Postcard place={choice} pixel_width={400}/>
            <strong>{choice.title}</strong>
          </label>
        }
      </fieldset>
      <Rivals/>
      if @rival is none { <Names/> }
      <footer>
        if session.is_under_way { <small>"This ends the game that you’re playing."</small> }
        <button type="button" on.click={on.close()}>"Cancel"</button>
        <button class="primary">"Start"</button>
      </footer>
    </form>
  </dialog.Dialog>
}

view Rivals() {
  <fieldset class="choices rivals">
    <legend>"Rival"</legend>
    <Rival skill={none} name="A friend" note="Take turns on this screen"/>
    for skill in Skill.all {
      <Rival skill={skill} name={skill.player_name} note={reputation(skill)}/>
    }
  </fieldset>
}

table reputation(skill: Skill) -> Str {
  :rookie  => "Computer, easy"
  :regular => "Computer, tricky"
  :legend  => "Computer, ruthless"
}

view Rival(skill: Skill?, name: Str, note: Str) {
  <label>
    <input
      type="radio"
      name="rival"
      aria-label={name}
      checked={@rival == skill}
      on.change={@rival = skill}
    />
    <strong>{name}</strong>
    <small>{note}</small>
  </label>
}

view Names() {
  <div class="names">
    <label>"Left roof" <input maxlength="12" placeholder="Sunny" value={edit @first_name}/></label>
    <label>"Right roof" <input maxlength="12" placeholder="Sky" value={edit @second_name}/></label>
  </div>
}
