// Where the numbers of the bounces go on the picture, so that each can be read. marks.stet draws
// them.
import math { tau }
import ../rules/ball { radius }
import ../rules/flight { Bounce }
import ../rules/places { Place }
import ../rules/recording { Recording }
import ../rules/route { matching_steps, route_of }
import ../rules/shot { Side }
import ../rules/skyline { height, hoop_radius, width }
import ../rules/vector { Vector, at }
import ./area { Area }

// These are a tag's sizes before it's zoomed.
pub const text_size = 14.0
pub const disc_radius = 13.0

// Tags are zoomed to keep their text this many of the screen's pixels high. On the very smallest
// picture it has to be less, since fifteen of them wouldn't fit.
const least_text_pixels = 11.0
const most_zoom = 3.25

// How far down the style sheets bring the scoreboards, on a small picture, and the banner.
const scoreboard_pixels = 55.0
const banner_bottom = 150.0

// A crowded tag tries rings round its bounce, which are its own radius apart. It will go
// `detour_radii` further to keep one line from passing under one tag.
const farthest_radii = 24
const detour_radii = 3

// In a copy, bounces are right for as long as they follow the challenge, and wrong after that.
pub type Look = challenge(setter: Side) | plain | right | wrong

// One with a name is a pill, and one without is a disc.
pub data Tag { number: Int, name: Text?, look: Look, bounce: Vector, area: Area }

// All of the tags in one frame. Each makes way for those before it, so none moves as more appear.
pub type Tags {
  place: Place,
  pub readonly zoom: F64,
  pub readonly room: Area,
  kept_clear: List<Area>,
  bounces: List<Vector> = [],
  pub readonly all: List<Tag> = [],
}

// `picture_pixels` is how wide the picture is on the screen.
pub fn Tags.new(place: Place, picture_pixels: F64) -> Tags {
  skyline = place.skyline()
  units_a_pixel = width / picture_pixels
  top = max(scoreboard_pixels * units_a_pixel, banner_bottom)
  hoop = Area { center: skyline.hoop.center + at(0.0, 20.0), half: at(hoop_radius, 25.0) }
  hands = Side.all.map(side => Area { center: skyline.hands(side), half: at(20.0, 20.0) })
  Tags {
    place,
    zoom: (least_text_pixels * units_a_pixel / text_size).clamp(1.0, most_zoom),
    room: Area { center: at(width, height + top) / 2.0, half: at(width, height - top) / 2.0 },
    kept_clear: hands + [hoop],
  }
}

pub fn Tags.add_challenge(edit self, set_shot: Recording) {
  steps = @note(set_shot.steps_by(set_shot.last_tick()))
  for i, step in steps { @add_disc(i + 1, :challenge(set_shot.side), step) }
}

// Names would hide the guide's dots, so the panel has those.
pub fn Tags.add_guide(edit self, guide: Recording, wanted: List<Int>?) {
  steps = @note(guide.steps_by(guide.guide_ticks(@place.skyline().hoop.center)))
  for i, look in looks_of(steps, wanted) { @add_disc(i + 1, look, steps[i]) }
}

// A bounce keeps its name if there's room for that beside it.
pub fn Tags.add_flight(edit self, flight: Recording, tick: Int, wanted: List<Int>?) {
  steps = @note(flight.steps_by(flight.last_tick()))
  names = @place.skyline().names(flight.route())
  for i, look in looks_of(flight.steps_by(tick), wanted) {
    (name, bounce, area) = (names[i], steps[i].point, @pill_for(names[i], steps[i]))
    if @is_free(area, bounce) and @crossings(area, bounce) == 0 {
      @all.push(Tag { number: i + 1, name, look, bounce, area })
    } else {
      @add_disc(i + 1, look, steps[i])
    }
  }
}

// No tag may hide another's bounce, even one that's still to come.
fn Tags.note(edit self, take steps: List<Bounce>) -> List<Bounce> {
  for step in steps { @bounces.push(step.point) }
  steps
}

fn looks_of(steps: [Bounce], wanted: List<Int>?) -> List<Look> {
  target = wanted else return List.filled(steps.size, Look.plain)
  right_steps = matching_steps(route_of(steps.map(step => step.touch)), target)
  List.filled_by(steps.size, i => if i < right_steps { Look.right } else { Look.wrong })
}

// A pill goes between the ball's way in and its way out. Its width is a guess, which its words are
// squeezed into if need be.
fn Tags.pill_for(self, name: Str, step: Bounce) -> Area {
  half = at(F64(name.size + 3) * 0.26 + 0.65, 0.8) * text_size * @zoom
  center = step.point + at(step.normal.x * (20.0 + half.x), step.normal.y * (20.0 + half.y))
  Area { center: at(center.x.clamp(half.x + 1.0, width - half.x - 1.0), center.y), half }
}

fn Tags.add_disc(edit self, number: Int, look: Look, step: Bounce) {
  @all.push(Tag { number, name: none, look, bounce: step.point, area: @disc_for(step) })
}

// A disc stands where the ball was, or else as near as it can.
fn Tags.disc_for(self, step: Bounce) -> Area {
  half = at(disc_radius, disc_radius) * @zoom
  var best = Area { center: step.point + step.normal * radius * @zoom, half }
  if @is_free(best, step.point) and @crossings(best, step.point) == 0 { return best }

  var least_cost = Int.max_value()
  for radii in 2..=farthest_radii {
    directions = 8 * radii
    for i in 0..directions {
      if radii >= least_cost { return best }

      // These fan out from the way that the surface faces, to one side and then the other.
      turn = F64(if i % 2 == 0 { -i / 2 } else { (i + 1) / 2 }) * tau / F64(directions)
      area = Area { center: step.point + step.normal.turned(turn) * F64(radii) * half.x, half }
      if not @is_free(area, step.point) { continue }
      cost = radii + detour_radii * @crossings(area, step.point)
      if cost < least_cost { (best, least_cost) = (area, cost) }
    }
  }

  best
}

fn Tags.is_free(self, area: Area, bounce: Vector) -> Bool {
  @room.encloses(area)
    and not @all.any(tag => tag.area.overlaps(area))
    and not @kept_clear.any(other => other.overlaps(area))
    and @bounces.count(point => area.has(point)) == (if area.has(bounce) { 1 } else { 0 })
}

// How many tags this one's line would pass under, and how many lines would pass under it.
fn Tags.crossings(self, area: Area, bounce: Vector) -> Int {
  @all.count(tag => not tag.area.has(bounce) and tag.area.is_crossed(bounce, area.center))
    + @all.count(tag => area.is_crossed(tag.bounce, tag.area.center))
}
