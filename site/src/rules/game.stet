// The referee. It's given only the shots that are taken, and flies each one for itself.
import ./flight { outcome_of }
import ./places { Place }
import ./route { Outcome, Route, is_exact_copy }
import ./shot { Shot, Side }

// Whoever spells this loses.
pub const word = "ROOF"
pub const tries_a_turn = 3

// A shot that went in, and the route that it took.
pub data Basket { setter: Side, shot: Shot, route: Route }

// `solution` is a shot that the page found, which repeats the route from the other ledge.
pub data Challenge { basket: Basket, solution: Shot }

pub data Round { challenge: Challenge, was_copied: Bool }

pub type Phase = setting | checking(Basket) | copying(Challenge) | over

pub type Verdict =
  // These come of trying to set a shot.
  | missed
  | turn_lost
  | already_set
  | made
  // These come of trying to copy one.
  | not_a_copy
  | earned_letter
  | copied

spec fn was_made(place: Place, basket: Basket) -> Bool {
  is_exact_copy(outcome_of(place, basket.setter, basket.shot), basket.route)
}

spec fn is_solution(place: Place, basket: Basket, shot: Shot) -> Bool {
  is_exact_copy(outcome_of(place, basket.setter.other(), shot), basket.route)
}

spec fn is_fair(place: Place, challenge: Challenge) -> Bool {
  was_made(place, challenge.basket) and is_solution(place, challenge.basket, challenge.solution)
}

spec fn is_new(rounds: [Round], basket: Basket) -> Bool {
  every round in rounds { round.challenge.basket.route != basket.route }
}

// Letters aren't stored. A player has one for each challenge that they failed.
fn letters_in(rounds: [Round], side: Side) -> Int {
  rounds.count(round => not round.was_copied and round.challenge.basket.setter != side)
}

pub type Game {
  pub readonly place: Place,
  pub readonly shooter: Side,
  pub readonly phase: Phase = :setting,
  pub readonly misses: Int = 0,
  pub readonly rounds: List<Round> = [],
}
  // Every challenge, past or present, was really made, and can be repeated from the other ledge.
  claim if @phase is :checking(basket) { basket.setter == @shooter and was_made(@place, basket) }
  claim if @phase is :copying(challenge) {
    challenge.basket.setter != @shooter and is_fair(@place, challenge)
  }
  claim every round in @rounds { is_fair(@place, round.challenge) }
  // The game is over just when someone has spelled the word, and that's whoever shot last.
  claim letters_in(@rounds, @shooter) <= word.size
  claim letters_in(@rounds, @shooter.other()) < word.size
  claim (@phase == :over) == (letters_in(@rounds, @shooter) == word.size)
  claim 0 <= @misses < tries_a_turn
  // No route is set twice.
  claim every later in 0..@rounds.size { is_new(@rounds[..later], @rounds[later].challenge.basket) }
  claim if @phase is :checking(basket) { is_new(@rounds, basket) }
  claim if @phase is :copying(challenge) { is_new(@rounds, challenge.basket) }
  // A game stays on its skyline, and its scorecard is only ever added to.
  claim every method { @place == old @place and @rounds.starts_with(old @rounds) }

pub fn Game.new(place: Place, first: Side) -> Game {
  claim result.phase == :setting and result.rounds.is_empty() and result.misses == 0
  claim result.place == place and result.shooter == first

  Game { place, shooter: first }
}

pub fn Game.letters(self, side: Side) -> Int {
  claim result == @rounds.count(
    round => round.challenge.basket.setter == side.other() and not round.was_copied
  )
  claim 0 <= result <= word.size

  letters_in(@rounds, side)
}

pub fn Game.winner(self) -> Side? {
  claim (result is none) == (@letters(:left) < word.size and @letters(:right) < word.size)
  claim if result is some(side) { @letters(side) < word.size }

  if @phase == :over { @shooter.other() } else { none }
}

// The player who's in the spotlight: the shooter, or once the game is over, the winner.
pub fn Game.who_is_up(self) -> Side { @winner() else @shooter }

pub fn Game.has_set(self, route: [Int]) -> Bool {
  @rounds.any(round => round.challenge.basket.route == route)
}

// Returns none, and does nothing, if it isn't time for a shot.
pub fn Game.shoot(edit self, shot: Shot) -> Verdict? {
  spec side = old @shooter
  spec is_copy =
    old @phase is :copying(challenge) and is_solution(old @place, challenge.basket, shot)
  spec is_failure = old @phase is :copying(_) and not is_copy and old @misses == tries_a_turn - 1

  // A copy counts just when it drops in by exactly the same surfaces.
  claim (result == :copied) == is_copy

  // A failed challenge adds exactly one letter, and no other shot adds or removes any.
  claim (result == :earned_letter) == is_failure
  claim @letters(side) == old @letters(side) + (if is_failure { 1 } else { 0 })
  claim @letters(side.other()) == old @letters(side.other())

  // Any basket by a new route goes on to be checked. No basket costs the setter a try.
  spec flown = outcome_of(old @place, side, shot)
  spec is_basket = old @phase == :setting and flown.ending == :basket
  spec is_repeat = any round in old @rounds { is_exact_copy(flown, round.challenge.basket.route) }
  claim (result == :made) == (is_basket and not is_repeat)
  claim (result == :already_set) == (is_basket and is_repeat)
  claim if result == :made { @phase is :checking(basket) and basket.shot == shot }
  claim if result == :already_set { @phase == :setting }
  claim if is_basket { @misses == old @misses }

  // The setter's last miss passes the turn, and no other shot does. So whoever was copying sets
  // next.
  spec is_miss = old @phase == :setting and flown.ending != :basket
  spec is_turn_lost = is_miss and old @misses == tries_a_turn - 1
  claim (result == :missed) == (is_miss and not is_turn_lost)
  claim (result == :turn_lost) == is_turn_lost
  claim if is_miss {
    @phase == :setting and @misses == (if is_turn_lost { 0 } else { old @misses + 1 })
  }

  claim @shooter == (if is_turn_lost { side.other() } else { side })

  // The scorecard gains a line just when a challenge ends, and says truly how it went.
  claim if old @phase is :copying(challenge) and (is_copy or is_failure) {
    @rounds == old @rounds + [Round { challenge, was_copied: is_copy }]
  } else {
    @rounds == old @rounds
  }

  // A challenge stands until it's copied or its tries are used up, and no shot starts one.
  claim if old @phase is :copying(_) and not is_copy and not is_failure {
    @phase == old @phase and @misses == old @misses + 1
  }

  claim if is_copy or is_failure { @phase is :setting | :over and @misses == 0 }
  claim if @phase is :copying(_) { @phase == old @phase }
  claim (result is none) == (old @phase is :checking(_) | :over)
  claim if result is none { identical(self, old self) }

  outcome = outcome_of(@place, @shooter, shot)
  match @phase {
    :setting => @try_to_set(shot, outcome)
    :copying(challenge) => @try_to_copy(challenge, outcome)
    :checking(_) | :over => none
  }
}

fn Game.try_to_set(edit self, shot: Shot, outcome: Outcome) -> Verdict {
  proved require @phase == :setting and outcome == outcome_of(@place, @shooter, shot)

  if outcome.ending == :basket {
    route = outcome.route()
    if @has_set(route) { return :already_set }
    @phase = :checking(Basket { setter: @shooter, shot, route })
    return :made
  }

  @misses += 1
  if @misses < tries_a_turn { return :missed }
  @misses = 0
  @shooter = @shooter.other()
  :turn_lost
}

// Win or lose, whoever tried to copy a shot sets the next one.
fn Game.try_to_copy(edit self, challenge: Challenge, outcome: Outcome) -> Verdict {
  proved require @phase == :copying(challenge)

  was_copied = outcome.follows(challenge.basket.route)
  @misses += 1
  if not was_copied and @misses < tries_a_turn { return :not_a_copy }

  @misses = 0
  @rounds.push(Round { challenge, was_copied })
  @phase = if letters_in(@rounds, @shooter) == word.size { :over } else { :setting }
  if was_copied { :copied } else { :earned_letter }
}

// Ends the check of a basket, with what the search found. The search isn't taken on trust: the
// basket becomes a challenge only if that shot repeats it. Otherwise the setter shoots again, and
// hasn't used up a try.
pub fn Game.settle(edit self, found: Shot?) -> Bool {
  claim result
    == (old @phase is :checking(basket)
      and found is some(shot)
      and is_solution(@place, basket, shot))
  claim if result {
    old @phase is :checking(basket)
      and @phase is :copying(challenge)
      and challenge.basket == basket
      and challenge.solution == found
      and @misses == 0
  }

  claim if not result { @shooter == old @shooter and @misses == old @misses }
  claim if not result {
    @phase == (if old @phase is :checking(_) { :setting } else { old @phase })
  }

  claim @rounds == old @rounds

  :checking(basket) = @phase else return false
  rival = @shooter.other()
  if found is some(solution) and outcome_of(@place, rival, solution).follows(basket.route) {
    @phase = :copying(Challenge { basket, solution })
    @shooter = rival
    @misses = 0
    return true
  }

  @phase = :setting
  false
}
