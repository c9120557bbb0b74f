// A route is the list of surfaces that a ball touched, in order.
import ./skyline { Touch }

pub type Route = List<Int>

// How a shot ended. One that comes up through the hoop is over at once, and isn't a basket.
pub type Ending = basket | out_of_bounds | dead_ball | up_through_hoop

pub data Outcome { touches: List<Touch>, ending: Ending }

fn surface_of(touch: Touch) -> Int? {
  match touch {
    :rim => none
    :surface(id) => id
  }
}

pub fn route_of(touches: [Touch]) -> Route {
  claim result.size == touches.count(touch => touch != :rim)

  touches.filter_map(surface_of)
}

pub fn Outcome.route(self) -> Route { route_of(@touches) }

// The brief's rule, written apart from the code that applies it.
pub spec fn is_exact_copy(outcome: Outcome, route: [Int]) -> Bool {
  outcome.ending == :basket
    and outcome.touches.filter(touch => touch != :rim) == route.map(id => Touch.surface(id))
}

pub fn Outcome.follows(self, route: [Int]) -> Bool {
  claim result == is_exact_copy(self, route)

  @ending == :basket and @route() == route
}

// How many surfaces at the start of `taken` are the ones that were wanted.
pub fn matching_steps(taken: [Int], wanted: [Int]) -> Int {
  claim 0 <= result <= min(taken.size, wanted.size)
  claim every i in 0..result { taken[i] == wanted[i] }
  claim result == min(taken.size, wanted.size) or taken[result] != wanted[result]

  var steps = 0
  while steps < min(taken.size, wanted.size) and taken[steps] == wanted[steps] { steps += 1 }
  steps
}
