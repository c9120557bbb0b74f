// Notes on the picture: which surfaces were hit or have to be, and where earlier shots went.
import ../rules/ball { radius }
import ../rules/flight { Bounce }
import ../rules/recording { Recording }
import ../rules/route { matching_steps, route_of }
import ../rules/skyline { Skyline, Touch }
import ./figures { jersey }
import ./pen { Pen, chalk, ink }

const right_color = "#7df0a5"
const wrong_color = "#ff8f8f"

pub fn light_up(pen: Pen, town: Skyline, touch: Touch, color: Str) {
  :surface(id) = touch else return
  for edge in town.surfaces[id].edges {
    pen.faded(0.25, () => pen.line([edge.from, edge.to], color, 12.0))
    pen.line([edge.from, edge.to], color, 4.0)
  }
}

pub fn draw_ghost(pen: Pen, recording: Recording) {
  pen.faded(0.5, () => pen.dashed(() => pen.line(recording.path, jersey(recording.side), 2.0)))
}

// The shot to copy, with its surfaces lit, and its bounces numbered.
pub fn draw_challenge(pen: Pen, town: Skyline, set_shot: Recording) {
  color = jersey(set_shot.side)
  steps = set_shot.steps_by(set_shot.last_tick())
  draw_ghost(pen, set_shot)
  for step in steps { light_up(pen, town, step.touch, color) }
  for i, step in steps {
    center = set_shot.path[step.tick]
    pen.disc(center, 13.0, ink)
    pen.disc(center, 11.0, color)
    pen.write("{i + 1}", center, 15.0, ink)
  }
}

// In a copy, bounces are green for as long as they follow the `wanted` route, and red after that.
fn colors_of(steps: [Bounce], wanted: List<Int>?) -> List<Str> {
  route = route_of(steps.map(step => step.touch))
  target = wanted else return List.filled(route.size, chalk)
  right_steps = matching_steps(route, target)
  List.filled_by(route.size, i => if i < right_steps { right_color } else { wrong_color })
}

// Numbers the bounces that the guide shows. Names would hide its dots, so the panel has those.
pub fn draw_numbers(pen: Pen, steps: [Bounce], wanted: List<Int>?) {
  for i, color in colors_of(steps, wanted) {
    center = steps[i].point + steps[i].normal * radius
    pen.disc(center, radius + 2.0, ink)
    pen.ring(center, radius, color, 2.0)
    pen.write("{i + 1}", center, 14.0, color)
  }
}

// Names each bounce of a flight, between the ball's way in and its way out.
pub fn draw_names(pen: Pen, town: Skyline, steps: [Bounce], wanted: List<Int>?) {
  colors = colors_of(steps, wanted)
  for i, name in town.names(route_of(steps.map(step => step.touch))) {
    normal = steps[i].normal
    pen.tag("{i + 1}  {name}", steps[i].point + normal * 20.0, normal, colors[i])
  }
}
