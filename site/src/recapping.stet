// The replay of the sender's latest turn, with which a link to a game opens.
import ./latest
import ./playback
import ./rules/game { Game }
import ./rules/recap { Scene }
import ./rules/recording { Recording }
import ./rules/report { Report }

const time_to_read_ruling = 2500ms

// `game` is as far as the replay has got, and `last_report` is what's shown if it's skipped.
data Recap { game: Game, last_report: Report }

var recap: Recap? = none

pub live is_playing = @recap is not none
pub live game_so_far = @recap?.game

pub action play(scenes: List<Scene>) {
  restart if running

  last_report = scenes.last()?.report else return
  for i, scene in scenes {
    if i > 0 { await sleep(time_to_read_ruling) }
    @recap = Recap { game: scene.before, last_report }
    latest.reset()
    await playback.show(Recording(scene.before.place, scene.before.shooter, scene.shot))
    @recap = Recap { game: scene.after, last_report }
    latest.announce(scene.report)
  }

  @recap = none
}

pub fn stop() {
  latest.show(@recap?.last_report else return)
  play.stop()
  playback.stop()
  @recap = none
}
