// The players, the ball and the hoop.
import math { pi }
import ../rules/ball { radius }
import ../rules/shot { Side }
import ../rules/skyline { Hoop, Skyline, hoop_radius }
import ../rules/vector { Vector, at }
import ./pen { Pen, chalk, ink }

// These match the colors of .side-left and .side-right in the style sheet.
pub table jersey(side: Side) -> Str {
  :left  => "#ffd23f"
  :right => "#4fd8ff"
}

table skin(side: Side) -> Str {
  :left  => "#b5703f"
  :right => "#e9b48a"
}

pub type Stance = waiting | holding | following_through | cheering

// A figure is drawn facing right from between its feet, and mirrored for the right ledge.
pub fn draw_player(pen: Pen, skyline: Skyline, side: Side, stance: Stance, seconds: F64) {
  hop = if stance == :cheering { (seconds * 7.0).sin().abs() * 9.0 } else { 0.0 }
  feet = skyline.ledge(side) - at(0.0, hop + 2.0)
  head = at(1.0, -48.0 + (seconds * 2.2 + side.facing).sin() * 0.7)
  (back_arm, front_arm) = arms(stance)

  pen.mirrored(feet, side.facing, () => {
    pen.line([at(0.0, -36.0)] + back_arm, skin(side), 4.0)
    for stride in [-6.0, 5.0] {
      pen.line([at(0.0, -20.0), at(stride + 1.0, -11.0), at(stride, -2.0)], skin(side), 4.5)
      pen.line([at(0.0, -21.0), at(stride * 0.7, -14.0)], ink, 8.0)
      pen.line([at(stride - 1.0, 0.0), at(stride + 4.0, 0.0)], chalk, 4.5)
    }

    pen.box(at(-7.0, -41.0), 14.0, 21.0, jersey(side), rounding: 4.0)
    pen.disc(head + at(-1.5, -2.0), 8.0, ink)
    pen.disc(head + at(0.5, 0.5), 6.5, skin(side))
    pen.line([head + at(-7.5, -2.0), head + at(6.0, -3.5)], jersey(side), 2.5)
    pen.disc(head + at(3.8, 0.8), 1.0, ink)
    pen.line([at(1.0, -36.0)] + front_arm, skin(side), 4.0)
  })
}

// The elbow and the hand of each arm, with the further one first.
fn arms(stance: Stance) -> (List<Vector>, List<Vector>) {
  match stance {
    :waiting => ([at(-10.0, -30.0), at(-6.0, -23.0)], [at(10.0, -30.0), at(6.0, -23.0)])
    :holding => ([at(9.0, -42.0), at(9.0, -54.0)], [at(14.0, -37.0), at(19.0, -49.0)])
    :following_through => ([at(8.0, -45.0), at(13.0, -55.0)], [at(13.0, -44.0), at(24.0, -52.0)])
    :cheering => ([at(-11.0, -45.0), at(-14.0, -59.0)], [at(13.0, -45.0), at(16.0, -59.0)])
  }
}

// A real spin would strobe at a screen's frame rate, so it's shown at this share of its speed.
const shown_spin = 0.3

pub fn draw_ball(pen: Pen, center: Vector, turn: F64) {
  pen.disc(center, radius, "#ff7a2f")
  pen.placed(center, turn * shown_spin, () => {
    pen.line([at(-radius, 0.0), at(radius, 0.0)], ink, 1.2)
    pen.line([at(0.0, -radius), at(0.0, radius)], ink, 1.2)
    pen.arc(at(-radius * 1.3, 0.0), radius * 0.9, -0.87, 0.87, ink, 1.2)
    pen.arc(at(radius * 1.3, 0.0), radius * 0.9, pi - 0.87, pi + 0.87, ink, 1.2)
  })

  pen.disc(center + at(-3.5, -4.0), 3.5, "#ffffff44")
  pen.ring(center, radius - 0.5, ink, 1.5)
}

// `stretch` is 0 for a net at rest, and 1 while a ball is pulling it down.
pub fn draw_hoop(pen: Pen, hoop: Hoop, stretch: F64) {
  for row in 0..4 {
    for knot in 0..=6 {
      here = knot_at(hoop, row, knot, stretch)
      for below in [knot - 1, knot + 1] {
        if (row + knot) % 2 == 1 or below is not 0..=6 { continue }
        pen.line([here, knot_at(hoop, row + 1, below, stretch)], "{chalk}dd", 1.4)
      }
    }
  }

  pen.line(hoop.rim_ends(), ink, 7.0)
  pen.line(hoop.rim_ends(), "#ff5a2c", 4.5)
}

fn knot_at(hoop: Hoop, row: Int, knot: Int, stretch: F64) -> Vector {
  depth = F64(row) / 4.0
  half_width = hoop_radius * (1.0 - depth.sqrt() * (0.42 + 0.15 * stretch))
  hoop.center + at((F64(knot) / 3.0 - 1.0) * half_width, depth * (46.0 + 18.0 * stretch))
}
