// A flight that's been kept tick by tick, to be shown.
import ./ball { radius, tick_seconds, ticks_a_second }
import ./flight {
  Bounce, Flight, finished, is_flying, most_ticks, outcome_of, touches_of, whole_flight,
}
import ./places { Place }
import ./route { Ending, Route, route_of }
import ./shot { Shot, Side }
import ./vector { Vector }

// `turns` has how far the ball has turned at each tick, in radians.
pub data Recording {
  side: Side,
  path: List<Vector>,
  turns: List<F64>,
  bounces: List<Bounce>,
  ending: Ending,
}

pub fn Recording.new(place: Place, side: Side, shot: Shot) -> Recording {
  claim terminates
  claim never panics

  // What's shown is what the referee rules on.
  spec ruled = outcome_of(place, side, shot)
  claim result.ending == ruled.ending and touches_of(result.bounces) == ruled.touches
  claim result.route() == ruled.route()

  skyline = place.skyline()
  var flight = Flight(skyline, side, shot), turn = 0.0
  var path: List<Vector> = [flight.ball.position], turns: List<F64> = [turn]
  loop {
    invariant is_flying(flight)
    invariant identical(finished(skyline, flight), whole_flight(skyline, side, shot))
    decreases most_ticks - flight.tick

    flight.advance(skyline)
    turn += flight.ball.spin / radius * tick_seconds
    path.push(flight.ball.position)
    turns.push(turn)
    ending = flight.ending else continue
    return Recording { side, path, turns, bounces: flight.bounces, ending }
  }
}

pub fn Recording.last_tick(self) -> Int { @path.size - 1 }

// The bounces up to that tick, apart from those on the rim.
pub fn Recording.steps_by(self, tick: Int) -> List<Bounce> {
  @bounces.filter(bounce => bounce.tick <= tick and bounce.touch != :rim)
}

pub fn Recording.route_by(self, tick: Int) -> Route {
  route_of(@steps_by(tick).map(bounce => bounce.touch))
}

pub fn Recording.route(self) -> Route { route_of(@bounces.map(bounce => bounce.touch)) }

const guided_bounces = 2
const guided_kick = ticks_a_second * 3 / 10
const blind_radius = 120.0

// How many ticks of a shot a player sees while aiming. That's two bounces and the start of the kick
// from the second, but never the finish, which has to be judged by eye.
pub fn Recording.guide_ticks(self, hoop: Vector) -> Int {
  var ticks = @path.find_where(point => point.distance_to(hoop) < blind_radius) else @path.size
  if @bounces.get(guided_bounces - 1) is some(last) { ticks = min(ticks, last.tick + guided_kick) }
  if @bounces.get(guided_bounces) is some(next) { ticks = min(ticks, next.tick) }
  ticks - 1
}
