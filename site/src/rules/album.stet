// The games by link that a browser remembers, and how two versions of one compare.
import json { Json }
import ./journal { Journal }

pub const most_games = 20

// What one version of a game has to say to someone who has seen another.
pub type News = moves_on | nothing_new | differs

// Only the shots are compared, since the rulings follow from them.
pub fn news_in(version: Journal, seen: Journal) -> News {
  spec offered = version.shots()
  spec kept = seen.shots()
  claim if result == :moves_on { offered.starts_with(kept) and offered.size > kept.size }
  claim if result == :nothing_new { kept.starts_with(offered) }
  claim if Journal { ..version, moves: [], seed: 0 } == Journal { ..seen, moves: [], seed: 0 } {
    (result == :differs) == (not offered.starts_with(kept) and not kept.starts_with(offered))
  }

  if has_all_of(seen, version) { return :nothing_new }
  if has_all_of(version, seen) { :moves_on } else { :differs }
}

fn has_all_of(whole: Journal, part: Journal) -> Bool {
  whole.seat == part.seat
    and whole.place == part.place
    and whole.lineup == part.lineup
    and whole.first == part.first
    and whole.shots().starts_with(part.shots())
}

// The game that was played last comes first.
pub type Album { games: List<Journal> = [] }
  claim @games.size <= most_games

pub Album is Json

pub fn Album.new() -> Album { Album {} }

pub fn Album.find(self, game_id: Int) -> Journal? {
  @games.first_where(game => game.seat?.game_id == game_id)
}

// Remembers a game by link, unless that would add nothing, or take back or change a shot.
pub fn Album.record(edit self, journal: Journal) {
  // A game that's still remembered has every shot that it had, and is played from the same roof.
  claim every game_id: Int {
    if (old self).find(game_id) is some(was) and @find(game_id) is some(now) {
      now.shots().starts_with(was.shots()) and now.seat == was.seat
    }
  }

  // A game is forgotten only to make room for another, and only if it was played longest ago.
  claim every game_id: Int {
    if (old self).find(game_id) is some(was) and @find(game_id) is none {
      (old @games).size == most_games and (old @games).last() == was
    }
  }

  // A game that has a shot is remembered, and so is each move that's added to it.
  claim if journal.seat is some(seat) and not journal.moves.is_empty() {
    match (old self).find(seat.game_id) {
      none => @find(seat.game_id) == journal
      some(was) => if journal.moves.starts_with(was.moves)
          and journal.moves != was.moves
          and journal == Journal { ..was, moves: journal.moves } {
        @find(seat.game_id) == journal
      }
    }
  }

  seat = journal.seat else return
  is_further = if @find(seat.game_id) is some(known) {
    has_all_of(journal, known) and journal.moves.size > known.moves.size
  } else {
    not journal.moves.is_empty()
  }

  if is_further { @overwrite(journal) }
}

// Remembers this version of a game, whatever the old one had.
pub fn Album.overwrite(edit self, journal: Journal) {
  claim if journal.seat is some(seat) { @find(seat.game_id) == journal }

  // No other game is changed, whatever its names and shots.
  claim every game_id: Int {
    if journal.seat?.game_id != game_id and @find(game_id) is some(now) {
      (old self).find(game_id) == now
    }
  }

  @games.retain(game => game.seat?.game_id != journal.seat?.game_id)
  @games.insert(0, journal)
  @games.truncate(most_games)
}
