// Everything that stays still, which is drawn once for each place.
import random
import ../rules/places { Place }
import ../rules/prop { street_level }
import ../rules/skyline { Hoop, height, width }
import ../rules/vector { at }
import ./backdrop { draw_backdrop, sky_over }
import ./pen { Pen, chalk, ink }
import ./props { draw_prop, draw_support }

pub fn draw_scenery(pen: Pen, place: Place) {
  (skyline, sky) = (place.skyline(), sky_over(place))

  // The seed is fixed, so a place looks the same on every visit.
  var rng = random.new(Int(place) + 7)
  draw_backdrop(pen, sky, edit rng)
  pen.halo(skyline.hoop.center, 170.0, "#ffd98a")
  for prop in skyline.props { draw_support(pen, prop, sky.girder_color) }

  // Buildings come last, to hide the feet of what stands on them.
  for prop in skyline.props.sorted_by(each => each is :building(_)) {
    draw_prop(pen, prop, edit rng)
  }

  draw_street(pen)
  draw_backboard(pen, skyline.hoop)
}

fn draw_street(pen: Pen) {
  pen.box(at(0.0, street_level), width, height - street_level, ink)
  pen.box(at(0.0, street_level), width, 3.0, "#8f7fae")
  for dash in 0..17 {
    pen.box(at(F64(dash) * 60.0 + 6.0, 706.0), 28.0, 2.5, "#ffd98a44")
  }
}

fn draw_backboard(pen: Pen, hoop: Hoop) {
  board = hoop.backboard()
  pen.shape(board, chalk)
  pen.inside(board, () => pen.box(at(0.0, hoop.center.y - 38.0), width, 38.0, "#f2552c"))
  pen.line(board + [board[0]], ink, 1.5)
}
