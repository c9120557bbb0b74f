// What became of a shot.
import ./game { Game, Verdict }
import ./route { Ending, Route }
import ./shot { Side }

pub type Ruling = verdict(Verdict) | accepted(matches: Int) | refused

// The ruling on a basket, from the game after its check and the number of shots that match it.
pub fn Ruling.after_check(game: Game, matches: Int) -> Ruling {
  if game.phase is :copying(_) { :accepted(matches) } else { :refused }
}

// `wanted` is the route that the shot had to take, if it was a copy.
pub data Report { shooter: Side, route: Route, ending: Ending, wanted: Route?, ruling: Ruling }

// `before` is the game as it stood before the ruling.
pub fn Report.new(before: Game, take route: Route, ending: Ending, ruling: Ruling) -> Report {
  wanted = if before.phase is :copying(challenge) { some(challenge.basket.route) } else { none }
  Report { shooter: before.shooter, route, ending, wanted, ruling }
}
