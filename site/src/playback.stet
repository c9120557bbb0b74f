// The shot that's being shown, and how far it has got.
import ./rules/ball { ticks_a_second }
import ./rules/recording { Recording }
import ./rules/tune { notes_between }
import ./sound

// Shots are shown a little slower than life, so that the eye can follow each kick.
const ticks_a_millisecond = 0.85 * F64(ticks_a_second) / 1000.0

// After a shot ends, there's a moment for the ball to drop through the net or fade away.
const lingering_ticks = ticks_a_second * 3 / 4

pub var flight: Recording? = none
pub var tick = 0

pub live route_so_far = @flight?.route_by(@tick) else []

pub live ending = if @flight is some(flight) and @tick >= flight.last_tick() {
  flight.ending
} else {
  none
}

pub fn show(recording: Recording) {
  last_tick = recording.last_tick() + lingering_ticks
  @flight = recording
  @tick = 0
  sound.wake()
  var played = 0.0, last_frame = await Window.next_frame()
  while @tick < last_tick {
    now = await Window.next_frame()

    // A hidden tab gets no frames, so a long gap counts as a short one.
    played += min(now - last_frame, 250.0) * ticks_a_millisecond
    last_frame = now
    next_tick = played.to_int_clamped(0, last_tick)
    sound.play(notes_between(recording, @tick, next_tick))
    @tick = next_tick
  }

  stop()
}

pub fn stop() { @flight = none }
