// What the page says about a shot.
import ./clip { Clip }
import ./flight { longest_route, most_ticks, outcome_of, whole_flight }
import ./game { Challenge, Game, tries_a_turn, word }
import ./lineup { Lineup }
import ./places { Place }
import ./recording { Recording }
import ./report { Report }
import ./route { Ending, matching_steps }
import ./search { all_shots }
import ./shot { Shot, Side }
import ./skyline { Skyline }

pub fn spin(amount: Int) -> Text {
  if amount == 0 { "none" } else if amount > 0 { "topspin {amount}" } else { "backspin {-amount}" }
}

fn spin_of(shot: Shot) -> Text {
  if shot.spin == 0 { "no spin" } else { spin(shot.spin) }
}

pub fn ending(how: Ending, surfaces: [Int]) -> Str {
  match how {
    :basket => "In!"
    :out_of_bounds => "Out of bounds"
    :dead_ball => if surfaces.size > longest_route { "Too many bounces" } else { "Out of time" }
    :up_through_hoop => "Up through the hoop"
  }
}

// A dead ball's ending names a limit, and no shot's names one that it didn't reach.
pub proof fn says_why_dead(place: Place, side: Side, shot: Shot) {
  spec flown = outcome_of(place, side, shot)
  spec said = ending(flown.ending, flown.route())
  claim (flown.ending == :dead_ball) == (said == "Too many bounces" or said == "Out of time")
  claim (said == "Too many bounces") == (flown.route().size > longest_route)
  claim if said == "Out of time" { whole_flight(place.skyline(), side, shot).tick == most_ticks }
}

pub fn route(skyline: Skyline, surfaces: [Int]) -> Text {
  if surfaces.is_empty() { "Straight in" } else { skyline.names(surfaces).join(" → ") }
}

// What the aiming guide shows, in words.
pub fn forecast(skyline: Skyline, guide: Recording) -> Text {
  seen = guide.route_by(guide.guide_ticks(skyline.hoop.center))
  if seen.is_empty() { "No bounce in sight" } else { "{route(skyline, seen)} → …" }
}

// `game` is the game just after the shot.
pub fn sentence(report: Report, game: Game, lineup: Lineup) -> Text {
  (skyline, player) = (game.place.skyline(), lineup.on(report.shooter))
  shots = "the {all_shots.with_commas()} shots from the other roof"
  match report.ruling {
    :verdict(:missed) => "No basket."
    :verdict(:turn_lost) => "That’s {tries_a_turn} misses, so the turn passes."
    :verdict(:already_set) => "That route has been set already. It doesn’t cost a try."
    :verdict(:made) => "Looking for a way to do that from the other roof…"
    :verdict(:not_a_copy) => fault(report, skyline)
    :verdict(:earned_letter) => {
      "{fault(report, skyline)} {player.does("earn")} the letter {letter(report, game)}."
    }
    :verdict(:copied) => "A perfect copy, so no letter."
    :accepted(matches) => "Challenge on! {matches.with_commas()} of {shots} can match it."
    :refused => "None of {shots} can match it, so it’s no challenge. It doesn’t cost a try."
  }
}

// A word or two, for the rulings that are worth shouting.
pub fn headline(report: Report, game: Game) -> Text? {
  match report.ruling {
    :accepted(_) => "Match that!"
    :refused => "Too good!"
    :verdict(:already_set) => "Seen it!"
    :verdict(:copied) => "Matched!"
    :verdict(:earned_letter) => "Letter {letter(report, game)}!"
    :verdict(_) => none
  }
}

fn letter(report: Report, game: Game) -> Text {
  earned = game.letters(report.shooter)
  word[earned - 1..earned]
}

// The first way in which a shot wasn't a copy.
fn fault(report: Report, skyline: Skyline) -> Text {
  (taken, wanted) = (skyline.names(report.route), skyline.names(report.wanted else []))
  step = matching_steps(report.route, report.wanted else [])
  match (taken.get(step), wanted.get(step)) {
    (some(hit), some(needed)) => "Bounce {step + 1} was {hit}, not {needed}."
    (some(hit), none) => "Bounce {step + 1}, on {hit}, was one too many."
    (none, some(needed)) => "Bounce {step + 1}, on {needed}, never came."
    (none, none) => "The route was right, but the ball didn’t drop in."
  }
}

// Each miss gives away one more setting of the shot that the page found, but never its angle.
pub fn hint(challenge: Challenge, misses: Int) -> Text? {
  shot = challenge.solution
  match misses {
    0 => none
    1 => "It can be done with {spin_of(shot)}."
    else => "It can be done with {spin_of(shot)} and strength {shot.strength}."
  }
}

pub fn caption(clip: Clip, lineup: Lineup) -> Text {
  if not clip.is_solution { return "{lineup.on(clip.side).possessive()} shot again." }
  shot = clip.shot
  "One way to match it: {shot.angle}°, strength {shot.strength} and {spin_of(shot)}."
}
