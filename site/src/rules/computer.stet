// The computer player. It uses the same three dials as anyone else, and gets the same referee.
import json { Json }
import random { Rng }
import ./flight { outcome_of }
import ./game { Challenge, Game }
import ./route { Route }
import ./shot { Shot, Side, highest_angle, least_strength, lowest_angle, most_spin, most_strength }

// `longest` is the most bounces that it sets on purpose, `daydreams` is how many shots it imagines
// from each roof before it does, and `shakiness` is how many notches its hand is typically off by.
pub table Skill | player_name: Str | longest: Int | daydreams: Int | shakiness: F64 {
  rookie        | "Pigeon"         | 2            | 1500           | 6.5
  regular       | "Alley Cat"      | 3            | 3000           | 3.5
  legend        | "Gargoyle"       | 5            | 6000           | 1.7
}

pub Skill is Json

// The baskets that the computer has imagined while it thinks of a shot to set.
pub type Ideas {
  own: Map<Route, Shot> = Map(),
  rivals: Set<Route> = Set(),
  pub readonly count: Int = 0,
}

pub fn Ideas.new() -> Ideas { Ideas {} }

pub fn Ideas.daydream(edit self, game: Game, shots: Int, edit rng: Rng) {
  for _ in 0..shots {
    shot = any_shot(edit rng)
    if scoring_route(game, game.shooter, shot) is some(route) { @own[route] = shot }
    if scoring_route(game, game.shooter.other(), shot) is some(route) { @rivals.add(route) }
    @count += 1
  }
}

fn any_shot(edit rng: Rng) -> Shot {
  Shot.nearest(
    rng.between(lowest_angle, highest_angle),
    rng.between(least_strength, most_strength),
    rng.between(-most_spin, most_spin),
  )
}

fn scoring_route(game: Game, side: Side, shot: Shot) -> Route? {
  outcome = outcome_of(game.place, side, shot)
  if outcome.ending == :basket { outcome.route() } else { none }
}

// It prefers a route that it has imagined from both roofs. That one is sure to be accepted, and is
// likely to be one that a person can find.
pub fn Ideas.best(self, game: Game, skill: Skill, edit rng: Rng) -> Shot {
  length = rng.between(skill.longest / 2, skill.longest)
  var fresh = @own.map((route, shot) => (route, shot))
  fresh.retain(((route, _)) => not game.has_set(route))
  rng.shuffle(edit fresh)
  fresh.sort_by(((route, _)) => (not @rivals.has(route), (route.size - length).abs()))
  fresh.first()?.1 else any_shot(edit rng)
}

// Its own shots are ones that it knows well, so it only slips now and then.
pub fn setting_attempt(idea: Shot, skill: Skill, edit rng: Rng) -> Shot {
  if rng.chance(skill.shakiness / 16.0) { shaken(idea, skill.shakiness, edit rng) } else { idea }
}

// It aims for the shot that the page found, and its hand steadies with each miss. So it copies a
// route that leaves room for error far more often than one that has to be hit just so.
pub fn copying_attempt(challenge: Challenge, misses: Int, skill: Skill, edit rng: Rng) -> Shot {
  shaken(challenge.solution, skill.shakiness * (1.0 - 0.15 * F64(misses)), edit rng)
}

fn shaken(shot: Shot, notches: F64, edit rng: Rng) -> Shot {
  shot.nudged(
    angle: slip(notches, edit rng),
    strength: slip(notches, edit rng),
    spin: slip(notches / 2.0, edit rng),
  )
}

fn slip(notches: F64, edit rng: Rng) -> Int { (rng.normal() * notches).round().to_int_clamped() }
