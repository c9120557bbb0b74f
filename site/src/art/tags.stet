// Where the numbers of the bounces go on the picture. marks.stet draws them.
import ../rules/ball { radius }
import ../rules/flight { Bounce }
import ../rules/places { Place }
import ../rules/recording { Recording }
import ../rules/route { matching_steps, route_of }
import ../rules/shot { Side }
import ../rules/skyline
import ../rules/vector { Vector, at }

pub const text_size = 14.0
pub const disc_radius = 13.0

// `half` reaches from the center to a corner.
pub data Area { center: Vector, half: Vector }

// In a copy, bounces are right for as long as they follow the challenge, and wrong after that.
pub type Look = challenge(setter: Side) | plain | right | wrong

// One with a name is a pill, and one without is a disc.
pub data Tag { number: Int, name: Text?, look: Look, bounce: Vector, area: Area }

// All of the tags in one frame.
pub type Tags { place: Place, pub readonly all: List<Tag> = [] }

pub fn Tags.new(place: Place) -> Tags { Tags { place } }

pub fn Tags.add_challenge(edit self, set_shot: Recording) {
  for i, step in set_shot.steps_by(set_shot.last_tick()) {
    @add(i + 1, none, :challenge(set_shot.side), step)
  }
}

// Names would hide the guide's dots, so the panel has those.
pub fn Tags.add_guide(edit self, guide: Recording, wanted: List<Int>?) {
  steps = guide.steps_by(guide.guide_ticks(@place.skyline().hoop.center))
  for i, look in looks_of(steps, wanted) { @add(i + 1, none, look, steps[i]) }
}

pub fn Tags.add_flight(edit self, flight: Recording, tick: Int, wanted: List<Int>?) {
  steps = flight.steps_by(tick)
  names = @place.skyline().names(flight.route_by(tick))
  for i, look in looks_of(steps, wanted) { @add(i + 1, names[i], look, steps[i]) }
}

fn looks_of(steps: [Bounce], wanted: List<Int>?) -> List<Look> {
  target = wanted else return List.filled(steps.size, Look.plain)
  right_steps = matching_steps(route_of(steps.map(step => step.touch)), target)
  List.filled_by(steps.size, i => if i < right_steps { Look.right } else { Look.wrong })
}

fn Tags.add(edit self, number: Int, name: Text?, look: Look, step: Bounce) {
  area = if name is some(words) { pill_for(words, step) } else { disc_for(step) }
  @all.push(Tag { number, name, look, bounce: step.point, area })
}

// A disc stands where the ball was.
fn disc_for(step: Bounce) -> Area {
  Area { center: step.point + step.normal * radius, half: at(disc_radius, disc_radius) }
}

// A pill goes between the ball's way in and its way out. Its width is a guess, which its words are
// squeezed into if need be.
fn pill_for(name: Str, step: Bounce) -> Area {
  half = at(F64(name.size + 3) * 0.26 + 0.65, 0.8) * text_size
  anchor = step.point + step.normal * 20.0
  center = at(
    (anchor.x + step.normal.x * half.x).clamp(half.x, skyline.width - half.x),
    (anchor.y + step.normal.y * half.y).clamp(half.y, skyline.height - half.y),
  )

  Area { center, half }
}
