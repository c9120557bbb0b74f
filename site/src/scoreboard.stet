// Each player's name and letters, above their own roof.
import icons { Icon }
import ./renaming
import ./rules/game { word }
import ./rules/shot { Side }
import ./session

// A person's own is a button. It's never really disabled, so that it keeps the focus during a shot.
pub view Scoreboard(side: Side) {
  name = session.lineup.on(side).name
  is_up = side == session.game.who_is_up()
  can_rename = session.can_rename(side)

  if session.is_played_here(side) {
    <button
      class="score side-{side.name} plain"
      class.up={is_up}
      aria-label="{name}, {tally(side)}. Change name"
      aria-disabled={not can_rename}
      data-tip={if can_rename { "Change name" } else { "Change your name when you have the ball" }}
      on.click={renaming.start(side)}
    >
      <span class="title"><span class="name">{name}</span><Icon name={icons.pencil}/></span>
      <Letters side={side}/>
    </button>
  } else {
    <div class="score side-{side.name}" class.up={is_up}>
      <span class="name">{name}</span>
      <Letters side={side}/>
    </div>
  }
}

fn tally(side: Side) -> Text {
  "{session.game.letters(side).with_noun("letter", "letters")} of {word}"
}

view Letters(side: Side) {
  earned = session.game.letters(side)

  <span class="letters" role="img" aria-label={tally(side)}>
    for i in 0..word.size {
      <span class.earned={i < earned}>{word[i..i + 1]}</span>
    }
  </span>
}
