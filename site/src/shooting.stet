// Taking a shot, from the press to the referee's verdict.
import ./clips
import ./dials
import ./latest
import ./other_tabs
import ./playback
import ./rules/recording { Recording }
import ./rules/report { Report }
import ./rules/shot { Shot }
import ./session { Hand }

// The shooter's latest miss in this turn, which stays on the picture for them to correct.
pub var last_miss: Recording? = none

// The route that a shot is judged against, which a replay isn't.
pub live wanted = if clips.is_playing { none } else { session.challenge?.basket.route }

pub fn shoot(by: Hand = :person) {
  if session.holder != by { return }
  gap = other_tabs.find_gap()
  other_tabs.catch_up(gap)

  // A tab that has missed another's shot mustn't take that try again.
  if gap is not :missed_shots(_) { take_shot(dials.aim) }
}

action take_shot(shot: Shot) {
  skip if running

  before = session.game
  recording = Recording(before.place, before.shooter, shot)
  latest.reset()
  session.launch(shot)
  await playback.show(recording)
  verdict = session.land()
  latest.announce(Report(before, recording.route(), recording.ending, :verdict(verdict)))
  @last_miss = if verdict is :missed | :not_a_copy { recording } else { none }
}

pub fn reset() {
  take_shot.stop()
  playback.stop()
  @last_miss = none
}
