fn basket(touches: [Touch]) -> Outcome { Outcome { touches, ending: :basket } }

test "the rim is left out of a route, wherever it comes" {
  outcome = basket([:rim, :surface(4), :rim, :rim, :surface(1), :rim])
  expect outcome.route() == [4, 1]
  expect outcome.follows([4, 1])
  expect basket([:rim]).follows([])
}

test "a copy can't add, drop, repeat or reorder a surface" {
  outcome = basket([:surface(4), :surface(1)])
  expect not outcome.follows([4]) and not outcome.follows([1]) and not outcome.follows([])
  expect not outcome.follows([1, 4])
  expect not outcome.follows([4, 1, 1]) and not outcome.follows([4, 4, 1])
}

test "the right surfaces don't count unless the ball drops in" (ending: Ending) {
  expect Outcome { touches: [:surface(4)], ending }.follows([4]) == (ending == :basket)
}

expect matching_steps([3, 5, 7], [3, 6, 7]) == 1
expect matching_steps([3, 6, 7], [3, 6]) == 2
