// Notes on the picture: which surfaces were hit or have to be, and where earlier shots went.
import ../rules/flight { Bounce }
import ../rules/recording { Recording }
import ../rules/route { matching_steps, route_of }
import ../rules/skyline { Skyline, Touch }
import ./figures { jersey }
import ./pen { Pen, chalk, ink }

const right_color = "#7df0a5"
const wrong_color = "#ff8f8f"

pub fn light_up(pen: Pen, town: Skyline, touch: Touch, color: Str) {
  :surface(id) = touch else return
  for edge in town.surfaces[id].edges {
    pen.faded(0.25, () => pen.line([edge.from, edge.to], color, 12.0))
    pen.line([edge.from, edge.to], color, 4.0)
  }
}

pub fn draw_ghost(pen: Pen, recording: Recording) {
  pen.faded(0.5, () => pen.dashed(() => pen.line(recording.path, jersey(recording.side), 2.0)))
}

// The shot to copy, with its surfaces lit, and its bounces numbered.
pub fn draw_challenge(pen: Pen, town: Skyline, set_shot: Recording) {
  color = jersey(set_shot.side)
  steps = set_shot.steps_by(set_shot.last_tick())
  draw_ghost(pen, set_shot)
  for step in steps { light_up(pen, town, step.touch, color) }
  for i, step in steps {
    center = set_shot.path[step.tick]
    pen.disc(center, 13.0, ink)
    pen.disc(center, 11.0, color)
    pen.write("{i + 1}", center, 15.0, ink)
  }
}

// Names each bounce. In a copy, the names are green for as long as they follow the `wanted` route.
pub fn draw_names(pen: Pen, town: Skyline, steps: [Bounce], wanted: List<Int>?) {
  route = route_of(steps.map(step => step.touch))
  right_steps = matching_steps(route, wanted else route)
  for i, name in town.names(route) {
    color = if wanted is none { chalk } else if i < right_steps { right_color } else { wrong_color }

    // The tag goes between the ball's way in and its way out, where it hides least.
    normal = steps[i].normal
    pen.tag("{i + 1}  {name}", steps[i].point + normal * 28.0, normal, color)
  }
}
