// Notes on the picture: which surfaces were hit or have to be, and where earlier shots went.
import ../rules/ball { radius }
import ../rules/recording { Recording }
import ../rules/skyline { Skyline, Touch }
import ../rules/vector { at }
import ./figures { jersey }
import ./pen { Pen, chalk, ink }
import ./tags { Look, Tag, Tags, disc_radius, text_size }

pub fn light_up(pen: Pen, skyline: Skyline, touch: Touch, color: Str) {
  :surface(id) = touch else return
  for edge in skyline.surfaces[id].edges {
    pen.faded(0.25, () => pen.line([edge.from, edge.to], color, 12.0))
    pen.line([edge.from, edge.to], color, 4.0)
  }
}

pub fn draw_ghost(pen: Pen, recording: Recording) {
  pen.faded(0.5, () => pen.dashed(() => pen.line(recording.path, jersey(recording.side), 2.0)))
}

// The shot to copy, with its surfaces lit.
pub fn draw_challenge(pen: Pen, skyline: Skyline, set_shot: Recording) {
  draw_ghost(pen, set_shot)
  for step in set_shot.steps_by(set_shot.last_tick()) {
    light_up(pen, skyline, step.touch, jersey(set_shot.side))
  }
}

// The lines come first, so that none crosses a number.
pub fn draw_tags(pen: Pen, tags: Tags) {
  for tag in tags.all {
    if not tag.area.has(tag.bounce) { draw_line_to_bounce(pen, tag, tags.zoom) }
  }

  for tag in tags.all {
    pen.zoomed(tag.area.center, tags.zoom, () => draw_tag(pen, tag, tags.zoom))
  }
}

fn draw_line_to_bounce(pen: Pen, tag: Tag, zoom: F64) {
  for (color, width) in [(ink, 3.5 * zoom), (color_of(tag.look), 1.5 * zoom)] {
    pen.line([tag.area.center, tag.bounce], color, width)
    pen.disc(tag.bounce, width / 2.0 + 1.5 * zoom, color)
  }
}

fn draw_tag(pen: Pen, tag: Tag, zoom: F64) {
  (center, color) = (at(0.0, 0.0), color_of(tag.look))
  if tag.name is some(name) {
    pen.pill("{tag.number}  {name}", center, tag.area.half / zoom, text_size, color)
    return
  }

  pen.disc(center, disc_radius, ink)
  if tag.look is :challenge(_) {
    pen.disc(center, radius, color)
    pen.write("{tag.number}", center, text_size + 1.0, ink)
  } else {
    pen.ring(center, radius, color, 2.0)
    pen.write("{tag.number}", center, text_size, color)
  }
}

fn color_of(look: Look) -> Str {
  match look {
    :challenge(setter) => jersey(setter)
    :plain => chalk
    :right => "#7df0a5"
    :wrong => "#ff8f8f"
  }
}
