// The games by link that a browser remembers, and how two versions of one compare.
import json { Json }
import ./journal { Journal }
import ./shot { Side }

pub const most_games = 20

// A version of a game, as it's taken up in a browser that has seen another. Nobody can tell who's
// there until they shoot, and from then on they keep their roof.
pub fn seated(version: Journal, seen: Journal?) -> Journal {
  claim Journal { ..result, seat: version.seat, is_onlooker: version.is_onlooker } == version
  claim if seen is none or seen?.is_onlooker == true { result == version }

  if seen is some(known) and not known.is_onlooker {
    Journal { ..version, seat: known.seat, is_onlooker: false }
  } else {
    version
  }
}

// What one version of a game has to say to someone who has seen another. One that's `renamed`
// has the same shots, and a later name for the player who is here.
pub type News = moves_on | renamed | nothing_new | differs

// The rulings aren't compared, since they follow from the shots.
pub fn news_in(version: Journal, seen: Journal) -> News {
  spec offered = version.shots()
  spec kept = seen.shots()
  claim if result == :moves_on { offered.starts_with(kept) and offered.size > kept.size }
  claim if result == :nothing_new { kept.starts_with(offered) }
  claim if result == :renamed { offered == kept and version.renames > seen.renames }
  claim if Journal { ..version, moves: [], seed: 0, renames: 0, is_onlooker: false }
      == Journal { ..seen, moves: [], seed: 0, renames: 0, is_onlooker: false } {
    (result == :differs) == (not offered.starts_with(kept) and not kept.starts_with(offered))
  }

  // A link counts no renames. Unless there's a warning, it renames only a player who has shot
  // since.
  claim if result == :moves_on and version.renames == 0 {
    every side: Side {
      version.lineup.on(side) == seen.lineup.on(side) or version.shooters()[kept.size..].has(side)
    }
  }

  // A change of name in one tab never renames the friend in another.
  claim if result == :renamed and seen.seat is some(seat) {
    version.lineup.on(seat.roof.other()) == seen.lineup.on(seat.roof.other())
  }

  if has_all_of(version, seen) {
    if version.shots().size > seen.shots().size { return :moves_on }
    if version.renames > seen.renames { return :renamed }
  }

  if has_all_of(seen, version) { :nothing_new } else { :differs }
}

fn has_all_of(whole: Journal, part: Journal) -> Bool {
  has_seat_from(whole, part)
    and whole.place == part.place
    and whole.first == part.first
    and whole.shots().starts_with(part.shots())
    and has_name_from(whole, part, :left)
    and has_name_from(whole, part, :right)
}

// An onlooker's roof changes with the links that move the game on.
fn has_seat_from(whole: Journal, part: Journal) -> Bool {
  whole.seat == part.seat
    or part.is_onlooker
      and whole.seat?.game_id == part.seat?.game_id
      and whole.shots().size > part.shots().size
}

// A name changes only while its player has the ball. So if it isn't what it was, they've shot
// since, or else they changed it in this browser.
fn has_name_from(whole: Journal, part: Journal, side: Side) -> Bool {
  whole.lineup.on(side) == part.lineup.on(side)
    or whole.seat?.roof == side and whole.renames > 0
    or whole.shooters()[part.shots().size..].has(side)
}

// The game that was played last comes first. `linked` has the number of each game whose link has
// been copied or opened here. `unplayed` has those whose player has changed their name before the
// first shot. Other tabs have to hear of that, but it mustn't push out a game that's been played.
pub type Album { games: List<Journal> = [], linked: List<Int> = [], unplayed: List<Journal> = [] }
  claim @games.size <= most_games
  // Once a shot has been taken here, nothing changes a game's roof for as long as it's remembered.
  claim every method {
    every game_id: Int {
      if (old self).find(game_id) is some(was) and @find(game_id) is some(now) {
        was.is_onlooker or now.seat == was.seat and not now.is_onlooker
      }
    }
  }

pub Album is Json

pub fn Album.new() -> Album { Album {} }

pub fn Album.find(self, game_id: Int) -> Journal? {
  @games.first_where(game => game.seat?.game_id == game_id)
}

// The latest version that any tab has saved, even if it has no shot.
pub fn Album.latest(self, game_id: Int) -> Journal? {
  @find(game_id) else @unplayed.first_where(game => game.seat?.game_id == game_id)
}

// Whether the player has a link to this game. A friend's shot can only have come in one.
pub fn Album.has_link(self, journal: Journal) -> Bool {
  seat = journal.seat else return false
  @linked.has(seat.game_id) or journal.shooters().has(seat.roof.other())
}

// This doesn't count as playing the game.
pub fn Album.note_link(edit self, game_id: Int) {
  claim @games == old @games and @linked.has(game_id)

  // No other game gains a link, and none that's remembered loses one.
  claim every other in @linked { other == game_id or (old @linked).has(other) }
  claim every other in old @linked { @linked.has(other) or @find(other) is none }

  if @linked.has(game_id) { return }
  @linked = @linked.filter(other => @find(other) is not none) + [game_id]
}

// Remembers a game by link, unless that would add nothing, or take back or change a shot.
pub fn Album.record(edit self, journal: Journal) {
  claim @linked == old @linked

  // A game that's still remembered has every shot that it had.
  claim every game_id: Int {
    if (old self).find(game_id) is some(was) and @find(game_id) is some(now) {
      now.shots().starts_with(was.shots())
    }
  }

  // A game is forgotten only to make room for another, and only if it was played longest ago.
  claim every game_id: Int {
    if (old self).find(game_id) is some(was) and @find(game_id) is none {
      (old @games).size == most_games and (old @games).last() == was
    }
  }

  // A game that has a shot is remembered, and so is each move that's added to it.
  claim if journal.seat is some(seat) and not journal.moves.is_empty() {
    match (old self).find(seat.game_id) {
      none => @find(seat.game_id) == journal
      some(was) => if journal.moves.starts_with(was.moves)
          and journal.moves != was.moves
          and journal == Journal { ..was, moves: journal.moves, is_onlooker: journal.is_onlooker } {
        @find(seat.game_id) == seated(journal, was)
      }
    }
  }

  // So is a change of name, and a version with no more moves and an earlier name doesn't undo it.
  claim if journal.seat is some(seat) and (old self).find(seat.game_id) is some(was) {
    if journal.moves == was.moves {
      @find(seat.game_id)
        == (if news_in(journal, was) == :renamed { seated(journal, was) } else { was })
    }
  }

  // Before the first shot, the later name is kept, and the remembered games stay as they were.
  claim if journal.seat is some(seat)
      and journal.moves.is_empty()
      and (old self).find(seat.game_id) is none {
    spec was = (old self).latest(seat.game_id)
    @games == old @games
      and @latest(seat.game_id)
        == (if journal.renames > (was?.renames else 0) { some(journal) } else { was })
  }

  seat = journal.seat else return
  if @find(seat.game_id) is some(known) {
    is_further = (journal.moves.size, journal.renames) > (known.moves.size, known.renames)
    if is_further and has_all_of(journal, known) { @overwrite(journal) }
  } else if not journal.moves.is_empty() {
    @overwrite(journal)
  } else if journal.renames > (@latest(seat.game_id)?.renames else 0) {
    @unplayed.retain(game => game.seat?.game_id != seat.game_id)
    @unplayed.insert(0, journal)
    @unplayed.truncate(most_games)
  }
}

// Remembers this version of a game, whatever shots and names the old one had.
pub fn Album.overwrite(edit self, journal: Journal) {
  claim @linked == old @linked
  claim if journal.seat is some(seat) {
    @find(seat.game_id) == seated(journal, (old self).find(seat.game_id))
  }

  // No other game is changed, whatever its names and shots.
  claim every game_id: Int {
    if journal.seat?.game_id != game_id and @find(game_id) is some(now) {
      (old self).find(game_id) == now
    }
  }

  seat = journal.seat else return
  version = seated(journal, @find(seat.game_id))
  @unplayed.retain(game => game.seat?.game_id != seat.game_id)
  @games.retain(game => game.seat?.game_id != seat.game_id)
  @games.insert(0, version)
  @games.truncate(most_games)
}
