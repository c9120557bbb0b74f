// What a player sees while lining up a shot.
import ../rules/ball { radius }
import ../rules/recording { Recording }
import ../rules/shot { Shot, Side }
import ../rules/skyline { Skyline }
import ../rules/vector { Vector, at }
import ./figures { draw_ball, jersey }
import ./pen { Pen, chalk, ink }

const ticks_between_dots = 8
const fading_ticks = 40.0

// The dots are evenly spaced in time, so they bunch up where the ball is slow.
pub fn draw_guide(pen: Pen, skyline: Skyline, guide: Recording) {
  ticks = guide.guide_ticks(skyline.hoop.center)
  for tick in ticks_between_dots..=ticks by ticks_between_dots {
    pen.faded(0.25 + F64(ticks - tick) / fading_ticks, () => {
      pen.disc(guide.path[tick], 3.8, "{ink}99")
      pen.disc(guide.path[tick], 2.6, chalk)
    })
  }
}

// The ball spins in the player's hands, and an arrow shows the angle and the strength.
pub fn draw_held_ball(pen: Pen, skyline: Skyline, side: Side, aim: Shot, seconds: F64) {
  hands = skyline.hands(side)
  direction = aim.direction(side)
  tip = hands + direction * (30.0 + F64(aim.strength) * 0.8)
  for (color, width) in [(ink, 7.0), (jersey(side), 4.0)] {
    pen.line([hands + direction * 17.0, tip], color, width)
    pen.line(arrowhead(tip, direction, 10.0), color, width)
  }

  draw_ball(pen, hands, seconds * aim.launch(side, hands).spin / radius * 0.6)
  draw_spin(pen, hands, F64(aim.spin) * side.facing)
}

// An arrow curls round the ball, further for more spin.
fn draw_spin(pen: Pen, center: Vector, clockwise: F64) {
  if clockwise == 0.0 { return }
  sweep = clockwise.sign() * 0.6 + clockwise * 0.22
  curl = List.filled_by(13, i => center + at(0.0, -18.0).turned(sweep * (F64(i) / 12.0 - 0.5)))
  pen.line(curl, chalk, 2.0)
  heading = at(clockwise.sign(), 0.0).turned(sweep / 2.0)
  pen.line(arrowhead(curl[12], heading, 5.0), chalk, 2.0)
}

fn arrowhead(tip: Vector, direction: Vector, size: F64) -> [Vector; 3] {
  [tip - direction.turned(0.6) * size, tip, tip - direction.turned(-0.6) * size]
}
