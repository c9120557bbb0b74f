// One shot, from the hands to its ending. The referee, the search and the picture all fly their
// shots here, so they can't disagree about what a shot does.
import ./ball { Ball, ticks_a_second }
import ./places { Place }
import ./route { Ending, Outcome }
import ./shot { Shot, Side }
import ./skyline { Skyline, Touch, hoop_radius }
import ./vector { Vector }

part proofs/flight

// A ball is dead once it has touched more surfaces than this.
pub const longest_route = 7

// It's also dead after this long. Being slow isn't enough, since it may yet roll off and drop in.
pub const most_ticks = 9 * ticks_a_second

// A ball that meets the same thing again this soon, with no other surface in between, is taken to
// be rolling on it, which is all one touch. That goes for a quick double bounce too.
const rolling_ticks = ticks_a_second / 10

// `kick` is the sideways speed that the grip added.
pub data Bounce { touch: Touch, tick: Int, point: Vector, normal: Vector, impact: F64, kick: F64 }

pub type Flight {
  pub readonly ball: Ball,
  pub readonly tick: Int = 0,
  pub readonly bounces: List<Bounce> = [],
  pub readonly ending: Ending? = none,
  surfaces_touched: Int = 0,
  last_surface: Touch? = none,
  last_surface_tick: Int = 0,
  last_rim_tick: Int = 0,
}
  claim @surfaces_touched == @bounces.count(bounce => bounce.touch != :rim)
  claim @bounces.size <= @tick
  claim 0 <= @last_surface_tick <= @tick and 0 <= @last_rim_tick <= @tick
  claim every bounce in @bounces { bounce.touch == :rim or bounce.tick <= @last_surface_tick }
  claim @last_surface == @bounces.filter(bounce => bounce.touch != :rim).last()?.touch
  // One touch is never listed as two, whatever the ball does on the rim in the middle of it.
  claim has_no_split_touch(@bounces.filter(bounce => bounce.touch != :rim))

spec fn has_no_split_touch(steps: [Bounce]) -> Bool {
  every i in 1..steps.size {
    steps[i].touch != steps[i - 1].touch or steps[i].tick - steps[i - 1].tick > rolling_ticks
  }
}

pub fn Flight.new(skyline: Skyline, side: Side, shot: Shot) -> Flight {
  Flight { ball: shot.launch(side, skyline.hands(side)) }
}

pub fn Flight.advance(edit self, skyline: Skyline) {
  height_before = @ball.position.y
  @tick += 1
  @ball.fall()
  @collide(skyline)
  @ending = @find_ending(skyline.hoop.center, height_before)
}

fn Flight.collide(edit self, skyline: Skyline) {
  proved require @bounces.size < @tick

  contact = skyline.contact_at(@ball.position) else return
  (touch, normal) = (contact.touch, contact.normal)
  @ball.position += normal * contact.depth
  before = @ball.velocity
  impact = @ball.bounce(normal, contact.springiness)

  is_rolling = @is_rolling_on(touch)
  if touch == :rim { @last_rim_tick = @tick } else { @last_surface_tick = @tick }
  if is_rolling { return }

  point = @ball.position - normal * ball.radius
  kick = (@ball.velocity - before).dot(normal.quarter_turn())
  @bounces.push(Bounce { touch, tick: @tick, point, normal, impact, kick })
  if touch != :rim {
    @surfaces_touched += 1
    @last_surface = touch
  }
}

fn Flight.is_rolling_on(self, touch: Touch) -> Bool {
  (latest, tick) = if touch == :rim {
    (@bounces.last()?.touch, @last_rim_tick)
  } else {
    (@last_surface, @last_surface_tick)
  }

  latest == touch and @tick - tick <= rolling_ticks
}

fn Flight.find_ending(self, hoop: Vector, height_before: F64) -> Ending? {
  (x, y) = (@ball.position.x, @ball.position.y)
  if @surfaces_touched > longest_route { return :dead_ball }
  if (x - hoop.x).abs() < hoop_radius {
    if height_before < hoop.y <= y { return :basket }
    if y < hoop.y <= height_before { return :up_through_hoop }
  }

  if x < -ball.radius or x > skyline.width + ball.radius { return :out_of_bounds }
  if @tick >= most_ticks { return :dead_ball }
  none
}

pub fn outcome_of(place: Place, side: Side, shot: Shot) -> Outcome {
  claim terminates
  claim never panics
  spec whole = whole_flight(place.skyline(), side, shot)
  claim result.ending == whole.ending and result.touches == touches_of(whole.bounces)
  claim if result.ending != :dead_ball { result.route().size <= longest_route }

  // However slow it is, a ball isn't given up while it has bounces and time left.
  claim if result.ending == :dead_ball {
    result.route().size > longest_route or whole.tick == most_ticks
  }

  skyline = place.skyline()
  var flight = Flight(skyline, side, shot)
  loop {
    invariant is_flying(flight) and identical(finished(skyline, flight), whole)
    decreases most_ticks - flight.tick

    flight.advance(skyline)
    ending = flight.ending else continue
    return Outcome { touches: flight.bounces.map(bounce => bounce.touch), ending }
  }
}
