// The card that says whose turn it is, and what they have to do.
import icons { Icon }
import ./checking
import ./clips
import ./game_sending { CopyLink }
import ./playback
import ./rules/clip { Clip }
import ./rules/game { Challenge, tries_a_turn, word }
import ./rules/route { matching_steps }
import ./rules/words
import ./session
import ./shooting

pub view Turn() {
  game = session.game
  player = session.shooter

  <section class="turn" aria-label="This turn">
    match game.phase {
      :setting | :copying(_) if game_sending.code_to_send is some(code) => {
        <h2 aria-live="polite">"Waiting for {player.name}"</h2>
        if session.challenge is some(challenge) { <Target challenge={challenge}/> }
        <CopyLink key={code} code={code} friend={player.name}/>
      }
      :setting => {
        <Heading title="{player.possessive()} shot to set"/>
        if player.skill is none and not session.is_shooter_away {
          <p>"Sink it by a route that hasn’t been set yet."</p>
        } else {
          <p>"Watch where it bounces. You’ll have to do the same."</p>
        }
      }
      :checking(_) => {
        <h2>"Can it be matched?"</h2>
        <p>"Trying every angle, strength and spin from the other roof."</p>
        <progress aria-label="Shots tried" max="1" value={checking.progress}></progress>
      }
      :copying(challenge) => {
        <Heading title="{player.possessive()} turn to match"/>
        <div class="brief">
          <Target challenge={challenge}/>
          <button
            class="icon ghost"
            aria-label="Watch it again"
            data-tip="Watch it again"
            aria-disabled={not clips.can_play}
            on.click={clips.play([Clip.of_basket(challenge.basket)])}
          >
            <Icon name={icons.play}/>
          </button>
        </div>
        if player.skill is none and words.hint(challenge, game.misses) is some(hint) {
          <p class="hint">{hint}</p>
        }
      }
      :over => {
        winner = session.lineup.on(game.shooter.other())
        <h2>"{winner.does("win")}!"</h2>
        <p>"{player.does("spell")} {word} after {game.rounds.size} challenges."</p>
        if game_sending.code_to_send is some(code) {
          <p>"Waiting for {winner.name} to see how it ended."</p>
          <CopyLink key={code} code={code} friend={winner.name}/>
        }
        <button class.primary={game_sending.code_to_send is none} on.click={session.rematch()}>
          "Swap roofs and play again"
        </button>
      }
    }
  </section>
}

view Heading(title: Str) {
  <header aria-live="polite">
    <h2>{title}</h2>
    <span class="tries">"Try {session.game.misses + 1} of {tries_a_turn}"</span>
  </header>
}

// The surfaces are ticked off as the ball hits them.
view Target(challenge: Challenge) {
  route = challenge.basket.route
  done = matching_steps(playback.route_so_far, shooting.wanted else [])

  if route.is_empty() {
    <p>"Straight in, touching nothing but the rim."</p>
  } else {
    <ol class="target">
      for i, name in session.game.place.skyline().names(route) key i {
        <li class.done={i < done}>{name}</li>
      }
    </ol>
  }
}
