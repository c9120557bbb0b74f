// Why the search's shortcuts lose nothing.
part of search

// How many aims are tried before this shot's.
spec fn aim_number(shot: Shot) -> Int {
  (shot.angle - lowest_angle) * strengths + shot.strength - least_strength
}

// How many shots come before the one that has this aim and this spin.
spec fn shot_number(aim: Shot, spin: Int) -> Int { aim_number(aim) * spins + spin + most_spin }

spec fn has_matches_before(
  found: [Shot],
  end: Int,
  place: Place,
  side: Side,
  route: [Int],
) -> Bool {
  every shot: Shot {
    found.has(shot) == (shot_number(shot, shot.spin) < end and is_match(place, side, route, shot))
  }
}

spec fn has_no_repeats(shots: [Shot]) -> Bool {
  every later in 0..shots.size {
    every earlier in 0..later { shots[earlier] != shots[later] }
  }
}

spec fn as_touches(route: [Int]) -> [Touch] { route.map(id => Touch.surface(id)) }

spec fn goes_by(flight: Flight, route: [Int]) -> Bool {
  flight.ending == :basket and surfaces_of(flight) == as_touches(route)
}

spec fn starts_right(flight: Flight, route: [Int]) -> Bool {
  match touches_of(flight.bounces).first() {
    none => flight.ending == :basket and route.is_empty()
    some(:rim) => true
    some(:surface(id)) => route.first() == id
  }
}

proof fn no_spin_helps(place: Place, side: Side, route: [Int], aim: Shot) {
  require not starts_right(whole_flight(place.skyline(), side, aim), route)
  claim every shot: Shot {
    if aim_number(shot) == aim_number(aim) { not is_match(place, side, route, shot) }
  } by {
    skyline = place.skyline()
    if aim_number(shot) == aim_number(aim) {
      spin_waits_for_a_bounce(skyline, Flight(skyline, side, aim), Flight(skyline, side, shot))
    }
  }
}
