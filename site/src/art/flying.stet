// A shot in the air. All that's drawn follows from the recording and the tick, which may be past
// the recording's end.
import ../rules/ball { gravity, radius, tick_seconds }
import ../rules/prop { street_level }
import ../rules/recording { Recording }
import ../rules/skyline { Skyline }
import ../rules/vector { Vector, at }
import ./figures { draw_ball, jersey }
import ./pen { Pen, chalk }

const trail_ticks = 70

fn seconds_since(then: Int, now: Int) -> F64 { F64(now - then) * tick_seconds }

pub fn draw_flight(pen: Pen, skyline: Skyline, recording: Recording, tick: Int) {
  shown = min(tick, recording.last_tick())
  color = jersey(recording.side)
  pen.faded(0.45, () => pen.line(recording.path[..shown + 1], color, 1.5))
  for from in max(tick - trail_ticks, 0)..shown by 7 {
    width = 18.0 - 15.0 * F64(tick - from) / F64(trail_ticks)
    pen.faded(0.1, () => pen.line(recording.path[from..shown + 1], color, width))
  }

  after = seconds_since(shown, tick)
  (position, turn) = (recording.path[shown], recording.turns[shown])
  if recording.ending == :basket and after > 0.0 {
    pen.faded(4.0 - after * 5.0, () => draw_ball(pen, through_net(skyline, position, after), turn))
  } else {
    pen.faded(1.0 - after * 4.0, () => draw_ball(pen, position, turn))
  }

  if position.y < -radius and after == 0.0 {
    pen.shape([at(position.x, 5.0), at(position.x - 8.0, 18.0), at(position.x + 8.0, 18.0)], chalk)
  }
}

// The flight ends at the rim, so the net's catch and the drop to the street are only for show.
fn through_net(skyline: Skyline, entry: Vector, seconds: F64) -> Vector {
  middle = skyline.hoop.center.x
  at(
    middle + (entry.x - middle) * (-seconds * 14.0).exp(),
    min(entry.y + 130.0 * seconds + 0.2 * gravity * seconds * seconds, street_level - radius),
  )
}

pub fn net_stretch(recording: Recording, tick: Int) -> F64 {
  seconds = seconds_since(recording.last_tick(), tick)
  if recording.ending != :basket or seconds <= 0.0 { return 0.0 }
  (seconds * 8.0).sin() * (-seconds * 2.5).exp() * 1.5
}
