// Finds every shot that takes a given route from a given ledge. That's too much work for one frame,
// so it's done a slice at a time.
import ./flight {
  Flight, bounces_stay, finished, is_flying, most_ticks, outcome_of, spin_waits_for_a_bounce,
  surfaces_of, touches_of, whole_flight,
}
import ./places { Place }
import ./route { Route, is_exact_copy }
import ./shot { Shot, Side, highest_angle, least_strength, lowest_angle, most_spin, most_strength }
import ./skyline { Skyline, Touch }

part proofs/search

// An aim is an angle and a strength, with any spin.
const strengths = most_strength - least_strength + 1
const aims = (highest_angle - lowest_angle + 1) * strengths
const spins = 2 * most_spin + 1
pub const all_shots = aims * spins

// What's wanted: a shot that the referee would call a copy.
spec fn is_match(place: Place, side: Side, route: [Int], shot: Shot) -> Bool {
  is_exact_copy(outcome_of(place, side, shot), route)
}

pub type Search {
  place: Place,
  side: Side,
  route: Route,
  aims_tried: Int = 0,
  pub readonly matches: List<Shot> = [],
}
  claim 0 <= @aims_tried <= aims
  claim has_matches_before(@matches, @aims_tried * spins, @place, @side, @route)
  // No match is counted twice.
  claim has_no_repeats(@matches)
  claim every method {
    @place == old @place and @side == old @side and @route == old @route
  }

pub fn Search.new(place: Place, side: Side, take route: Route) -> Search {
  claim result.place == place and result.side == side and result.route == route

  Search { place, side, route }
}

pub fn Search.is_done(self) -> Bool {
  claim result == (@aims_tried * spins == all_shots)

  // By then it has every shot that matches, and no others.
  claim if result {
    every shot: Shot { @matches.has(shot) == is_match(@place, @side, @route, shot) }
  }

  @aims_tried == aims
}

pub fn Search.share_done(self) -> F64 { F64(@aims_tried) / F64(aims) }

// The aim that it will try next.
fn Search.aim(self) -> Shot {
  Shot.nearest(lowest_angle + @aims_tried / strengths, least_strength + @aims_tried % strengths, 0)
}

// Goes on until it's done, or has flown about that many shots.
pub fn Search.work(edit self, flights: Int) {
  claim if flights > 0 { @is_done() or @aims_tried > old @aims_tried }

  skyline = @place.skyline()
  var flown = 0
  while flown < flights and not @is_done() {
    invariant 0 <= @aims_tried <= aims and has_no_repeats(@matches)
    invariant has_matches_before(@matches, @aims_tried * spins, @place, @side, @route)

    aim = @aim()
    prove aim_number(aim) == @aims_tried
    @aims_tried += 1
    flown += 1

    // Spin does nothing until the first bounce, so one flight can rule out every spin.
    if not can_start(skyline, @side, aim, @route) {
      proof no_spin_helps(@place, @side, @route, aim)
      continue
    }

    for spin in -most_spin..=most_spin {
      invariant has_no_repeats(@matches)
      invariant has_matches_before(@matches, shot_number(aim, spin), @place, @side, @route)

      shot = Shot { ..aim, spin }
      if takes_route(skyline, @side, shot, @route) { @matches.push(shot) }
      flown += 1
    }
  }
}

fn can_start(skyline: Skyline, side: Side, aim: Shot, route: [Int]) -> Bool {
  claim terminates
  claim never panics
  claim result == starts_right(whole_flight(skyline, side, aim), route)

  var flight = Flight(skyline, side, aim)
  while flight.bounces.is_empty() and flight.ending is none {
    invariant flight.ending is not none or is_flying(flight)
    invariant identical(finished(skyline, flight), whole_flight(skyline, side, aim))
    decreases most_ticks - flight.tick

    flight.advance(skyline)
  }

  proof bounces_stay(skyline, flight)
  match flight.bounces.first()?.touch {
    none => flight.ending == :basket and route.is_empty()
    some(:rim) => true
    some(:surface(id)) => route.first() == id
  }
}

// This gives up on a shot as soon as it strays.
fn takes_route(skyline: Skyline, side: Side, shot: Shot, route: [Int]) -> Bool {
  claim terminates
  claim never panics
  claim result == goes_by(whole_flight(skyline, side, shot), route)

  var flight = Flight(skyline, side, shot), seen = 0, steps = 0
  while flight.ending is none {
    invariant flight.ending is not none or is_flying(flight)
    invariant identical(finished(skyline, flight), whole_flight(skyline, side, shot))
    invariant seen == flight.bounces.size and 0 <= steps <= route.size
    invariant surfaces_of(flight) == as_touches(route[..steps])
    decreases most_ticks - flight.tick

    flight.advance(skyline)
    proof bounces_stay(skyline, flight)
    if flight.bounces.size == seen { continue }
    if flight.bounces[seen].touch is :surface(id) {
      if route.get(steps) != id { return false }
      steps += 1
    }

    seen += 1
  }

  flight.ending == :basket and steps == route.size
}

// The match with the most matches round it, which leaves the most room for an unsteady hand.
pub fn Search.most_forgiving(self) -> Shot? {
  claim (result is none) == @matches.is_empty()
  claim if result is some(shot) { is_match(@place, @side, @route, shot) }

  // A basket that could have been matched is never turned down.
  claim if @is_done() and result is none {
    every shot: Shot { not is_match(@place, @side, @route, shot) }
  }

  found = Set.of(@matches.map(shot => (Int(shot.angle), Int(shot.strength), Int(shot.spin))))
  @matches.max_by(shot => matches_round(shot, found))
}

fn matches_round(shot: Shot, found: Set<(Int, Int, Int)>) -> Int {
  var count = 0
  for angle in shot.angle - 1..=shot.angle + 1 {
    for strength in shot.strength - 1..=shot.strength + 1 {
      for spin in shot.spin - 1..=shot.spin + 1 {
        if found.has((angle, strength, spin)) { count += 1 }
      }
    }
  }

  count
}
