// Draws each kind of prop, within the outline that the ball bounces off.
import random { Rng }
import ../rules/prop { Awning, Building, Chimney, Prop, Sign, Tank, street_level }
import ../rules/vector { Vector, at }
import ./pen { Pen, chalk, ink }

const shade = "#1d153038"
const lamplight = "#ffd98a"

// Legs, posts and cables are thin and faint, since the ball passes in front of them.
pub fn draw_support(pen: Pen, prop: Prop, color: Str) {
  match prop {
    :tank(tank) => draw_trestle(pen, tank.base, tank.width * 0.8, tank.stands_on, color)
    :sign(sign) => match sign.mount {
      :posts(down_to) => draw_trestle(pen, sign.center, sign.width * 0.6, down_to, color)
      :bracket(wall) => {
        for drop in [-0.3, 0.3] {
          y = sign.center.y + sign.height * drop
          pen.line([at(wall, y), at(sign.center.x, y)], color, 3.0)
        }
      }
      :crane(mast) => draw_crane(pen, sign, mast, color)
    }
    else => return
  }
}

fn draw_trestle(pen: Pen, top: Vector, across: F64, down_to: F64, color: Str) {
  (left, right) = (top.x - across / 2.0, top.x + across / 2.0)
  for x in [left, right] { pen.line([at(x, top.y), at(x, down_to)], color, 2.5) }

  var zigzag = List<Vector>(), y = top.y
  while y < down_to + across / 2.0 {
    zigzag.push(at(if zigzag.size % 2 == 0 { left } else { right }, min(y, down_to)))
    y += min(across, 30.0)
  }

  pen.line(zigzag, color, 1.2)
}

fn draw_crane(pen: Pen, sign: Sign, mast: F64, color: Str) {
  hook = at(sign.center.x, sign.center.y - sign.height / 2.0 - 46.0)
  jib = hook.y - 70.0
  outward = (hook.x - mast).sign()
  (tip, tail) = (at(hook.x + outward * 50.0, jib), at(mast - outward * 70.0, jib))
  pen.faded(0.6, () => {
    draw_trestle(pen, at(mast, jib), 16.0, street_level, color)
    pen.line([tip, tail], color, 5.0)
    pen.line([tip, at(mast, jib - 34.0), tail], color, 1.2)
    pen.line([at(mast, jib), at(mast, jib - 34.0)], color, 3.0)
    pen.box(tail + at(-12.0, 2.0), 24.0, 16.0, color)
  })

  corners = sign.outline()
  pen.line([at(hook.x, jib), hook], color, 1.5)
  pen.line([corners[0], hook, corners[1]], color, 1.5)
}

pub fn draw_prop(pen: Pen, prop: Prop, edit rng: Rng) {
  match prop {
    :building(building) => draw_building(pen, building, edit rng)
    :tank(tank) => draw_tank(pen, tank)
    :sign(sign) => draw_sign(pen, sign)
    :awning(awning) => draw_awning(pen, awning)
    :chimney(chimney) => draw_chimney(pen, chimney)
  }
}

fn draw_building(pen: Pen, building: Building, edit rng: Rng) {
  outline = building.outline()
  (left, right) = (building.left(), building.right())
  eaves = building.roofline.map(point => point.y).max() else street_level
  pen.shape(outline, building.color)
  pen.inside(outline, () => {
    pen.wash(eaves - 60.0, street_level, ["#1d153000", "#1d153088"])
    pen.box(at(right - 10.0, 0.0), 10.0, street_level, shade)
    pen.line(building.roofline, shade, 26.0)
    pen.line(building.roofline, ink, 16.0)
    pen.line(building.roofline, "#ffe2c0", 5.0)
  })

  middle = (left + right) / 2.0
  pen.write(building.name.upper_ascii(), at(middle, eaves + 32.0), 19.0, "{chalk}dd")
  draw_windows(pen, middle, right - left, eaves + 54.0, edit rng)
  draw_shopfront(pen, middle, right - left)
}

fn draw_windows(pen: Pen, middle: F64, across: F64, top: F64, edit rng: Rng) {
  columns = ((across - 24.0) / 38.0).to_int_clamped(1, 12)
  var y = top
  while y < street_level - 82.0 {
    for column in 0..columns {
      corner = at(middle + (F64(column) - F64(columns) / 2.0) * 38.0 + 9.0, y)
      pen.box(
        corner,
        20.0,
        27.0,
        if rng.chance(0.4) { lamplight } else { "#1d153099" },
        rounding: 2.0,
      )
      pen.box(corner, 20.0, 4.0 + F64(rng.below(3)) * 4.0, shade)
      pen.box(corner + at(9.0, 0.0), 2.0, 27.0, shade)
      pen.box(corner + at(-2.0, 27.0), 24.0, 3.0, "#ffffff30")
    }

    y += 46.0
  }
}

fn draw_shopfront(pen: Pen, middle: F64, across: F64) {
  left = middle - across * 0.36
  pen.box(at(left, street_level - 38.0), 22.0, 38.0, "{ink}cc", rounding: 2.0)
  pen.box(
    at(left + 30.0, street_level - 38.0),
    across * 0.72 - 30.0,
    26.0,
    "{lamplight}99",
    rounding: 2.0,
  )
  pen.box(at(left - 4.0, street_level - 45.0), across * 0.72 + 8.0, 5.0, "{ink}aa")
}

fn draw_tank(pen: Pen, tank: Tank) {
  outline = tank.outline()
  (left, top) = (tank.base.x - tank.width / 2.0, tank.base.y - tank.height)
  pen.shape(outline, "#b9774a")
  for stave in 1..8 {
    pen.box(at(left + tank.width * F64(stave) / 8.0, top), 1.0, tank.height, shade)
  }

  pen.box(at(left + tank.width * 0.7, top), tank.width * 0.3, tank.height, shade)
  for band in [0.25, 0.6, 0.85] {
    pen.box(at(left, top + tank.height * band), tank.width, 2.5, "#4a2b35")
  }

  pen.shape(outline[1..4], "#4a2b35")
  pen.line(outline + [outline[0]], ink, 2.0)
  pen.line(outline[1..4], "#ffe2c0", 2.0)
}

fn draw_sign(pen: Pen, sign: Sign) {
  pen.halo(sign.center, max(sign.width, sign.height) * 0.8, sign.color)
  outline = sign.outline()
  pen.shape(outline, ink)
  pen.glowing(sign.color, () => {
    pen.line(outline + [outline[0]], sign.color, 2.0)
    pen.placed(sign.center, sign.tilt.to_radians(), () => draw_lettering(pen, sign))
  })
}

// The letters run along the sign's longer side.
fn draw_lettering(pen: Pen, sign: Sign) {
  along = if sign.width > sign.height { at(1.0, 0.0) } else { at(0.0, 1.0) }
  count = F64(sign.words.size)
  pitch = (max(sign.width, sign.height) - 16.0) / count
  size = min(min(sign.width, sign.height) * 0.72, pitch * 1.1)
  for i in 0..sign.words.size {
    pen.write(
      sign.words[i..i + 1],
      along * ((F64(i) - (count - 1.0) / 2.0) * pitch),
      size,
      sign.color,
    )
  }
}

fn draw_awning(pen: Pen, awning: Awning) {
  outline = awning.outline()
  pen.shape(outline, awning.color)
  hem = outline[2] - awning.lip
  for stripe in [0.15, 0.45, 0.75] {
    pen.shape([awning.top, awning.lip + hem * stripe, awning.lip + hem * (stripe + 0.15)], chalk)
  }

  pen.line(outline + [outline[0]], ink, 1.5)
}

fn draw_chimney(pen: Pen, chimney: Chimney) {
  corner = chimney.top - at(chimney.width / 2.0, 0.0)
  tall = chimney.stands_on - corner.y
  pen.box(corner, chimney.width, tall, "#96403f")
  for course in 1..(tall / 8.0).to_int_clamped(1, 60) {
    pen.box(corner + at(0.0, F64(course) * 8.0), chimney.width, 1.0, shade)
  }

  pen.box(corner + at(chimney.width * 0.7, 0.0), chimney.width * 0.3, tall, shade)
  pen.box(corner, chimney.width, 8.0, ink)
  pen.box(corner, chimney.width, 2.5, "#ffe2c0")
}
