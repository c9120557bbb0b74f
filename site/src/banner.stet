// Big words across the sky. The ticker says the same in full, so a screen reader skips these.
import ./clips
import ./latest
import ./rules/words
import ./session

pub view Banner() {
  if session.game.winner() is some(side) {
    // It stays until the next game, so it has to make way for a replay.
    if not clips.is_playing {
      <p class="banner" aria-hidden="true">"{session.lineup.on(side).does("win")}!"</p>
    }
  } else if latest.report is some(report)
      and words.headline(report, session.game) is some(headline) {
    <p class="banner fleeting" aria-hidden="true">{headline}</p>
  }
}
