// What it takes to prove that the picture and the search fly a shot just as the referee does.
part of flight

pub spec fn touches_of(bounces: [Bounce]) -> [Touch] { bounces.map(bounce => bounce.touch) }

pub spec fn is_flying(flight: Flight) -> Bool { flight.ending is none and flight.tick < most_ticks }

// A claim can't make a call that edits, so it calls this.
pub fn advanced(skyline: Skyline, flight: Flight) -> Flight {
  proved require is_flying(flight)
  claim never panics

  var next = copy flight
  next.advance(skyline)
  next
}

// What a flight comes to, if it's flown on to its end.
pub spec fn finished(skyline: Skyline, flight: Flight) -> Flight {
  decreases most_ticks - flight.tick

  if is_flying(flight) { finished(skyline, advanced(skyline, flight)) } else { flight }
}

pub spec fn whole_flight(skyline: Skyline, side: Side, shot: Shot) -> Flight {
  finished(skyline, Flight(skyline, side, shot))
}

pub spec fn surfaces_of(flight: Flight) -> [Touch] {
  touches_of(flight.bounces).filter(touch => touch != :rim)
}

// A flight only ever adds to its touches, so a ball that has strayed can't come right.
pub proof fn bounces_stay(skyline: Skyline, flight: Flight) {
  claim touches_of(finished(skyline, flight).bounces).starts_with(touches_of(flight.bounces))
  claim surfaces_of(finished(skyline, flight)).starts_with(surfaces_of(flight))
}

pub spec fn differ_only_in_spin(a: Flight, b: Flight) -> Bool {
  identical(a.ball.position, b.ball.position)
    and identical(a.ball.velocity, b.ball.velocity)
    and a.tick == b.tick
    and a.ending == b.ending
}

pub proof fn spin_waits_for_a_bounce(skyline: Skyline, a: Flight, b: Flight) {
  require differ_only_in_spin(a, b) and a.bounces.is_empty() and b.bounces.is_empty()
  decreases most_ticks - a.tick

  spec (end_a, end_b) = (finished(skyline, a), finished(skyline, b))
  claim touches_of(end_a.bounces).first() == touches_of(end_b.bounces).first()
  claim if end_a.bounces.is_empty() { end_a.ending == end_b.ending }

  if not is_flying(a) { return }
  (next_a, next_b) = (advanced(skyline, a), advanced(skyline, b))
  prove touches_of(next_a.bounces) == touches_of(next_b.bounces)
  if next_a.bounces.is_empty() {
    spin_waits_for_a_bounce(skyline, next_a, next_b)
  } else {
    bounces_stay(skyline, next_a)
    bounces_stay(skyline, next_b)
  }
}
