// The dialog that starts a new game.
import widgets/dialog
import ./leaving
import ./postcard { Postcard }
import ./rules/computer { Skill }
import ./rules/journal { Journal }
import ./rules/lineup { Lineup, Player, longest_name }
import ./rules/places { Place }
import ./session

type Opponent = friend_here | friend_by_link | computer(Skill)

// These outlast the dialog, so nobody has to type their name twice.
var opponent = Opponent.computer(:rookie)
var first_name = ""
var second_name = ""

fn chosen_lineup() -> Lineup {
  if @opponent is :computer(skill) { return Lineup.against(skill) }
  Lineup { left: Player.named(@first_name, "Sunny"), right: Player.named(@second_name, "Sky") }
}

pub view Setup(on.close) {
  var place = session.game.place

  fn start() {
    if @opponent == :friend_by_link {
      session.start_by_link(@place, chosen_lineup(), :left)
    } else {
      session.start(Journal { place: @place, lineup: chosen_lineup() })
    }

    on.close()
  }

  <dialog.Dialog class="setup" aria-label="New game" on.close={on.close()}>
    <form on.submit={start()}>
      <h2>"New game"</h2>
      <fieldset class="choices places">
        <legend>"Skyline"</legend>
        for choice in Place.all {
          <label>
            <input
              type="radio"
              name="place"
              checked={@place == choice}
              on.change={@place = choice}
            />
            <Postcard place={choice} pixel_width={400}/>
            <strong>{choice.title}</strong>
          </label>
        }
      </fieldset>
      <Opponents/>
      if @opponent == :friend_here { <Names first="Left roof" second="Right roof"/> }
      if @opponent == :friend_by_link { <Names first="Your name" second="Your friend’s name"/> }
      <footer>
        if leaving.new_game_note is some(note) { <small>{note}</small> }
        <button type="button" on.click={on.close()}>"Cancel"</button>
        <button class="primary">"Start"</button>
      </footer>
    </form>
  </dialog.Dialog>
}

view Opponents() {
  <fieldset class="choices opponents">
    <legend>"Rival"</legend>
    <OpponentCard choice={:friend_here} name="A friend" note="Take turns on this screen"/>
    <OpponentCard
      choice={:friend_by_link}
      name="A friend, by link"
      note="Send each turn in a chat"
    />
    for skill in Skill.all {
      <OpponentCard choice={:computer(skill)} name={skill.player_name} note={reputation(skill)}/>
    }
  </fieldset>
}

table reputation(skill: Skill) -> Str {
  :rookie  => "Computer, easy"
  :regular => "Computer, tricky"
  :legend  => "Computer, ruthless"
}

view OpponentCard(choice: Opponent, name: Str, note: Str) {
  <label class.friend={choice is not :computer(_)}>
    <input
      type="radio"
      name="opponent"
      aria-label={name}
      checked={@opponent == choice}
      on.change={@opponent = choice}
    />
    <strong>{name}</strong>
    <small>{note}</small>
  </label>
}

view Names(first: Str, second: Str) {
  <div class="names">
    <label>
      {first}
      <input maxlength={longest_name} placeholder="Sunny" value={edit @first_name}/>
    </label>
    <label>
      {second}
      <input maxlength={longest_name} placeholder="Sky" value={edit @second_name}/>
    </label>
  </div>
}
