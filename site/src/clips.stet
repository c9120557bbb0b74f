// Replays that a player asks for: a challenge again, or the shot that was found to match it.
import ./playback
import ./recapping
import ./rules/clip { Clip }
import ./rules/recording { Recording }
import ./rules/words
import ./session

var showing: Clip? = none

pub live is_playing = @showing is not none
pub live caption = @showing.map(clip => words.caption(clip, session.lineup))
pub live can_play = not session.is_in_air and not recapping.is_playing

pub fn play(clips: List<Clip>) {
  if @can_play { show(clips) }
}

action show(clips: List<Clip>) {
  restart if running

  for clip in clips {
    @showing = clip
    await playback.show(Recording(session.game.place, clip.side, clip.shot))
  }

  @showing = none
}

pub fn stop() {
  if not @is_playing { return }
  show.stop()
  playback.stop()
  @showing = none
}
