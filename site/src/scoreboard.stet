// Each player's name and letters, above their own roof.
import ./rules/game { word }
import ./rules/shot { Side }
import ./session

pub view Scoreboard(side: Side) {
  name = session.lineup.on(side).name
  earned = session.game.letters(side)
  is_up = side == (session.game.winner() else session.game.shooter)

  <div class="score side-{side.name}" class.up={is_up}>
    <span class="name">{name}</span>
    <span class="letters" role="img" aria-label="{earned.with_noun("letter", "letters")} of {word}">
      for i in 0..word.size {
        <span class.earned={i < earned}>{word[i..i + 1]}</span>
      }
    </span>
  </div>
}
