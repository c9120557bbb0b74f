// How two versions of one game by link compare.
import ./journal { Journal }
import ./shot { Side }

// A version of a game, as it's taken up in a browser that has seen another. Nobody can tell who's
// there until they shoot, and from then on they keep their roof.
pub fn seated(version: Journal, seen: Journal?) -> Journal {
  claim Journal { ..result, seat: version.seat, is_onlooker: version.is_onlooker } == version
  claim if seen is none or seen?.is_onlooker == true { result == version }

  if seen is some(known) and not known.is_onlooker {
    Journal { ..version, seat: known.seat, is_onlooker: false }
  } else {
    version
  }
}

// What one version of a game has to say to someone who has seen another. One that's `renamed`
// has the same shots, and a later name for the player who is here.
pub type News = moves_on | renamed | nothing_new | differs

// This goes by shots and not by moves, since the rulings follow from the shots. A tab that's
// checking a basket has nothing to learn from another's ruling, and would lose its own by taking
// that up.
pub fn news_in(version: Journal, seen: Journal) -> News {
  spec offered = version.shots()
  spec kept = seen.shots()
  claim if result == :moves_on { offered.starts_with(kept) and offered.size > kept.size }
  claim if result == :nothing_new { kept.starts_with(offered) }
  claim if result == :renamed { offered == kept and version.renames > seen.renames }
  claim if Journal { ..version, moves: [], seed: 0, renames: 0, is_onlooker: false }
      == Journal { ..seen, moves: [], seed: 0, renames: 0, is_onlooker: false } {
    (result == :differs) == (not offered.starts_with(kept) and not kept.starts_with(offered))
  }

  // A link counts no renames. Unless there's a warning, it renames only a player who has shot
  // since.
  claim if result == :moves_on and version.renames == 0 {
    every side: Side {
      version.lineup.on(side) == seen.lineup.on(side) or version.shooters()[kept.size..].has(side)
    }
  }

  // A change of name in one tab never renames the friend in another.
  claim if result == :renamed and seen.seat is some(seat) {
    version.lineup.on(seat.roof.other()) == seen.lineup.on(seat.roof.other())
  }

  if has_all_of(version, seen) {
    if version.shots().size > seen.shots().size { return :moves_on }
    if version.renames > seen.renames { return :renamed }
  }

  if has_all_of(seen, version) { :nothing_new } else { :differs }
}

// Whether a version should be saved over one that's stored. Unlike `news_in`, this goes by moves,
// since a ruling is worth storing though it's no news: without it, the search has to be done again.
pub fn supersedes(version: Journal, stored: Journal) -> Bool {
  (version.moves.size, version.renames) > (stored.moves.size, stored.renames)
    and has_all_of(version, stored)
}

fn has_all_of(whole: Journal, part: Journal) -> Bool {
  has_seat_from(whole, part)
    and whole.place == part.place
    and whole.first == part.first
    and whole.shots().starts_with(part.shots())
    and has_name_from(whole, part, :left)
    and has_name_from(whole, part, :right)
}

// An onlooker's roof changes with the links that move the game on.
fn has_seat_from(whole: Journal, part: Journal) -> Bool {
  whole.seat == part.seat
    or part.is_onlooker
      and whole.game_id() == part.game_id()
      and whole.shots().size > part.shots().size
}

// A name changes only while its player has the ball. So if it isn't what it was, they've shot
// since, or else they changed it in this browser.
fn has_name_from(whole: Journal, part: Journal, side: Side) -> Bool {
  whole.lineup.on(side) == part.lineup.on(side)
    or whole.seat?.roof == side and whole.renames > 0
    or whole.shooters()[part.shots().size..].has(side)
}
