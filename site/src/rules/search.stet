// Finds every shot that takes a given route from a given ledge. That's too much work for one frame,
// so it's done a slice at a time.
import ./flight { Flight }
import ./places { Place }
import ./route { Route }
import ./shot { Shot, Side, highest_angle, least_strength, lowest_angle, most_spin, most_strength }
import ./skyline { Skyline }

// An aim is an angle and a strength, with any spin.
const strengths = most_strength - least_strength + 1
const aims = (highest_angle - lowest_angle + 1) * strengths
pub const all_shots = aims * (2 * most_spin + 1)

pub type Search {
  place: Place,
  side: Side,
  route: Route,
  aims_tried: Int = 0,
  pub readonly matches: List<Shot> = [],
}

pub fn Search.new(place: Place, side: Side, take route: Route) -> Search {
  Search { place, side, route }
}

pub fn Search.is_done(self) -> Bool { @aims_tried == aims }
pub fn Search.share_done(self) -> F64 { F64(@aims_tried) / F64(aims) }

// The aim that it will try next.
fn Search.aim(self) -> Shot {
  Shot.nearest(lowest_angle + @aims_tried / strengths, least_strength + @aims_tried % strengths, 0)
}

// Goes on until it's done, or has flown about that many shots.
pub fn Search.work(edit self, flights: Int) {
  skyline = @place.skyline()
  var flown = 0
  while flown < flights and not @is_done() {
    aim = @aim()
    @aims_tried += 1
    flown += 1

    // Spin does nothing until the first bounce, so one flight can rule out every spin.
    if not can_start(skyline, @side, aim, @route) { continue }
    for spin in -most_spin..=most_spin {
      shot = Shot { ..aim, spin }
      if takes_route(skyline, @side, shot, @route) { @matches.push(shot) }
      flown += 1
    }
  }
}

fn can_start(skyline: Skyline, side: Side, aim: Shot, route: [Int]) -> Bool {
  var flight = Flight(skyline, side, aim)
  while flight.bounces.is_empty() and flight.ending is none { flight.advance(skyline) }
  match flight.bounces.first()?.touch {
    none => flight.ending == :basket and route.is_empty()
    some(:rim) => true
    some(:surface(id)) => route.first() == id
  }
}

// This gives up on a shot as soon as it strays.
fn takes_route(skyline: Skyline, side: Side, shot: Shot, route: [Int]) -> Bool {
  var flight = Flight(skyline, side, shot), seen = 0, steps = 0
  while flight.ending is none {
    flight.advance(skyline)
    if flight.bounces.size == seen { continue }
    if flight.bounces[seen].touch is :surface(id) {
      if route.get(steps) != id { return false }
      steps += 1
    }

    seen += 1
  }

  flight.ending == :basket and steps == route.size
}

// The match with the most matches round it, which leaves the most room for an unsteady hand.
pub fn Search.most_forgiving(self) -> Shot? {
  claim (result is none) == @matches.is_empty()

  found = Set.of(@matches.map(shot => (Int(shot.angle), Int(shot.strength), Int(shot.spin))))
  @matches.max_by(shot => matches_round(shot, found))
}

fn matches_round(shot: Shot, found: Set<(Int, Int, Int)>) -> Int {
  var count = 0
  for angle in shot.angle - 1..=shot.angle + 1 {
    for strength in shot.strength - 1..=shot.strength + 1 {
      for spin in shot.spin - 1..=shot.spin + 1 {
        if found.has((angle, strength, spin)) { count += 1 }
      }
    }
  }

  count
}
