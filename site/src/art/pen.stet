// A few shapes for a canvas, measured in the skyline's units.
import browser
import math { tau }
import ../rules/skyline
import ../rules/vector { Vector, at }

pub const ink = "#1d1530"
pub const chalk = "#fff4e0"

const typeface = `"Avenir Next", "Trebuchet MS", "Liberation Sans", sans-serif`

// `scale` is how many of the canvas's pixels there are to a unit.
pub type Pen { context: CanvasRenderingContext2D, scale: F64 }

// A canvas forgets these settings if the browser resets its graphics, so take a new pen for each
// picture.
pub fn Pen.on(canvas: HTMLCanvasElement) -> Pen? {
  context = try canvas.get_context("2d")
  scale = F64(canvas.width) / skyline.width
  context.set_transform(scale, 0, 0, scale, 0, 0)
  context.line_cap = :round
  context.line_join = :round
  context.text_align = :center
  context.text_baseline = :middle
  Pen { context, scale }
}

pub fn Pen.clear(self) { @context.clear_rect(0, 0, skyline.width, skyline.height) }

fn Pen.trace(self, points: [Vector]) {
  @context.begin_path()
  for point in points { @context.line_to(point.x, point.y) }
}

pub fn Pen.shape(self, corners: [Vector], color: Str) {
  @trace(corners)
  @context.fill_style = color
  @context.fill()
}

pub fn Pen.line(self, points: [Vector], color: Str, width: F64) {
  @trace(points)
  @stroke(color, width)
}

fn Pen.stroke(self, color: Str, width: F64) {
  @context.stroke_style = color
  @context.line_width = width
  @context.stroke()
}

pub fn Pen.box(self, corner: Vector, width: F64, height: F64, color: Str, rounding: F64 = 0.0) {
  @context.begin_path()
  @context.round_rect(corner.x, corner.y, width, height, rounding)
  @context.fill_style = color
  @context.fill()
}

pub fn Pen.disc(self, center: Vector, radius: F64, color: Str) {
  @context.begin_path()
  @context.arc(center.x, center.y, radius, 0, tau)
  @context.fill_style = color
  @context.fill()
}

pub fn Pen.ring(self, center: Vector, radius: F64, color: Str, width: F64) {
  @arc(center, radius, 0.0, tau, color, width)
}

pub fn Pen.arc(self, center: Vector, radius: F64, from: F64, to: F64, color: Str, width: F64) {
  @context.begin_path()
  @context.arc(center.x, center.y, radius, from, to)
  @stroke(color, width)
}

// A patch of light that fades to nothing at `radius`. The color has to be in six hex digits.
pub fn Pen.halo(self, center: Vector, radius: F64, color: Str) {
  light = @context.create_radial_gradient(center.x, center.y, 0, center.x, center.y, radius)
  light.add_color_stop(0, "{color}88")
  light.add_color_stop(0.4, "{color}33")
  light.add_color_stop(1, "{color}00")
  @context.fill_style = light
  @context.fill_rect(center.x - radius, center.y - radius, radius * 2.0, radius * 2.0)
}

// Fills the whole width between two heights, with colors that blend from top to bottom.
pub fn Pen.wash(self, top: F64, bottom: F64, colors: [Str]) {
  blend = @context.create_linear_gradient(0, top, 0, bottom)
  for i, color in colors { blend.add_color_stop(F64(i) / F64(colors.size - 1), color) }
  @context.fill_style = blend
  @context.fill_rect(0, top, skyline.width, bottom - top)
}

pub fn Pen.write(
  self,
  words: Str,
  center: Vector,
  size: F64,
  color: Str,
  widest: F64 = skyline.width,
) {
  @context.font = "800 {size}px {typeface}"
  @context.fill_style = color
  @context.fill_text(words, center.x, center.y + size * 0.05, widest)
}

// A few words on a pill. `half` reaches from its center to a corner.
pub fn Pen.pill(self, words: Str, center: Vector, half: Vector, size: F64, color: Str) {
  @box(center - half, half.x * 2.0, half.y * 2.0, ink, rounding: half.y)
  @stroke(color, 1.0)
  @write(words, center, size, color, widest: half.x * 2.0 - size)
}

// Each of these changes the pen only while `draw` runs.

pub fn Pen.faded(self, opacity: F64, draw: fn()) {
  @context.save()
  @context.global_alpha = @context.global_alpha * opacity.clamp(0.0, 1.0)
  draw()
  @context.restore()
}

pub fn Pen.glowing(self, color: Str, draw: fn()) {
  @context.save()
  @context.shadow_color = color
  @context.shadow_blur = 12.0 * @scale
  draw()
  @context.restore()
}

pub fn Pen.dashed(self, draw: fn()) {
  @context.save()
  @context.set_line_dash([7.0, 8.0])
  draw()
  @context.restore()
}

pub fn Pen.inside(self, corners: [Vector], draw: fn()) {
  @context.save()
  @trace(corners)
  @context.clip()
  draw()
  @context.restore()
}

pub fn Pen.placed(self, origin: Vector, radians: F64, draw: fn()) {
  @context.save()
  @context.translate(origin.x, origin.y)
  @context.rotate(radians)
  draw()
  @context.restore()
}

pub fn Pen.zoomed(self, origin: Vector, zoom: F64, draw: fn()) {
  @placed(origin, 0.0, () => {
    @context.scale(zoom, zoom)
    draw()
  })
}

// Flips what's drawn about `origin` if `facing` is -1.
pub fn Pen.mirrored(self, origin: Vector, facing: F64, draw: fn()) {
  @placed(origin, 0.0, () => {
    @context.scale(facing, 1)
    draw()
  })
}
