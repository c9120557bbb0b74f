// The challenges so far, with the latest first.
import icons { Icon }
import ./clips
import ./rules/clip { Clip }
import ./rules/game { Round }
import ./rules/words
import ./session
import ./shot_sharing

pub view Scorecard() {
  rounds = session.game.rounds

  <section class="scorecard" aria-label="Scorecard" tabindex="-1">
    if rounds.is_empty() {
      <ol class="primer">
        <li><b>"Set"</b> "Bounce it off anything, and into the hoop."</li>
        <li><b>"Match"</b> "Your rival needs the same surfaces, in the same order."</li>
        <li><b>"Spell"</b> "Each failure earns a letter, and R-O-O-F loses."</li>
        <li class="wide-only"><b>"Keys"</b> "The arrows aim, A and D spin, and Space shoots."</li>
      </ol>
    } else {
      <ol class="rounds" reversed>
        for i, round in reverse rounds key i { <Row number={i + 1} round={round}/> }
      </ol>
    }
  </section>
}

view Row(number: Int, round: Round) {
  basket = round.challenge.basket
  rival = session.lineup.on(basket.setter.other())

  <li class="side-{basket.setter.name}">
    <div>
      <b>{words.route(session.game.place.skyline(), basket.route)}</b>
      <small class.failed={not round.was_copied}>
        if round.was_copied { "{rival.name} matched it" } else { "{rival.name} took a letter" }
      </small>
    </div>
    <button
      class="icon ghost"
      aria-label="Replay challenge {number}"
      data-tip="Replay it, and see how it can be matched"
      aria-disabled={not clips.can_play}
      on.click={clips.play([Clip.of_basket(basket), Clip.of_solution(round.challenge)])}
    >
      <Icon name={icons.play}/>
    </button>
    <button
      class="icon ghost"
      aria-label="Copy a link to challenge {number}"
      data-tip="Copy a link that dares a friend to match it"
      on.click={shot_sharing.copy_link(basket)}
    >
      <Icon name={icons.link}/>
    </button>
  </li>
}
