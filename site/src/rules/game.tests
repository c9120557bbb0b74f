import ./samples

fn new_game() -> Game { Game(:bakery_row, :left) }

fn Game.set(edit self, shot: Shot, solution: Shot) {
  expect @shoot(shot) == :made
  expect @settle(solution)
}

fn Game.miss_every_try(edit self) -> List<Verdict?> {
  var verdicts = List<Verdict?>()
  for _ in 0..3 { verdicts.push(@shoot(samples.wild)) }
  verdicts
}

test "three misses while setting pass the turn, and earn nothing" {
  var game = new_game()
  expect game.miss_every_try() == [:missed, :missed, :turn_lost]
  expect game.shooter == :right and game.misses == 0
  expect game.letters(:left) == 0 and game.letters(:right) == 0
}

test "a copy counts though only one of the two shots touched the rim" {
  expect outcome_of(:bakery_row, :left, samples.left_bank).touches == [:surface(1)]
  expect outcome_of(:bakery_row, :right, samples.right_bank).touches.has(:rim)

  var game = new_game()
  game.set(samples.left_bank, samples.right_bank)
  expect game.shoot(samples.right_bank) == :copied
  expect game.shooter == :right and game.phase == :setting and game.letters(:right) == 0
}

test "a basket by another route isn't a copy, and three failed tries earn one letter" {
  var game = new_game()
  game.set(samples.left_bank, samples.right_bank)
  expect game.shoot(samples.right_swish) == :not_a_copy
  expect game.shoot(samples.right_soda_tank) == :not_a_copy
  expect game.letters(:right) == 0
  expect game.shoot(samples.wild) == :earned_letter
  expect game.letters(:right) == 1 and game.letters(:left) == 0 and game.shooter == :right
}

test "a basket isn't a challenge without a shot that really repeats it" {
  for found in [none, some(samples.right_swish), some(samples.left_bank)] {
    var game = new_game()
    expect game.shoot(samples.wild) == :missed
    expect game.shoot(samples.left_bank) == :made
    expect game.shoot(samples.right_bank) is none
    expect not game.settle(found)
    expect game.phase == :setting and game.shooter == :left and game.misses == 1
  }
}

test "a route can be set only once in a game, by either player" {
  var game = new_game()
  game.set(samples.left_bank, samples.right_bank)
  expect game.shoot(samples.right_bank) == :copied
  expect game.shoot(samples.right_bank) == :already_set
  expect game.phase == :setting and game.misses == 0
}

test "the fourth letter ends the game" {
  var game = new_game()
  pairs = [
    (samples.left_bank, samples.right_bank),
    (samples.left_swish, samples.right_swish),
    (samples.left_pie, samples.right_pie),
    (samples.left_street, samples.right_street),
  ]
  for earned, (shot, solution) in pairs {
    expect game.winner() is none and game.letters(:right) == earned
    game.set(shot, solution)
    _ = game.miss_every_try()
    _ = game.miss_every_try()
  }

  expect game.winner() == :left and game.letters(:right) == 4
  expect game.shoot(samples.right_swish) is none
}

test "a flick of the rim doesn't turn one touch of the backboard into two" {
  // This meets the backboard, the rim and the backboard, all within a tenth of a second.
  rattle = Shot { angle: 3, strength: 37, spin: -4 }
  bank = samples.tricks_on(:neon_heights)[2]
  var game = Game(:neon_heights, :right)
  game.set(bank.right, bank.left)
  expect game.shoot(rattle) == :copied
}
