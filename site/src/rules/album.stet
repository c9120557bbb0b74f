// The games by link that a browser remembers.
import json { Json }
import ./journal { Journal }
import ./versions { news_in, seated, supersedes }

pub const most_games = 20

// The game that was played last comes first. `linked` has the number of each game whose link has
// been copied or opened here. `unplayed` has those whose player has changed their name before the
// first shot. Other tabs have to hear of that, but it mustn't push out a game that's been played.
pub type Album { games: List<Journal> = [], linked: List<Int> = [], unplayed: List<Journal> = [] }
  claim @games.size <= most_games
  // Once a shot has been taken here, nothing changes a game's roof for as long as it's remembered.
  claim every method {
    every game_id: Int {
      if (old self).find(game_id) is some(was) and @find(game_id) is some(now) {
        was.is_onlooker or now.seat == was.seat and not now.is_onlooker
      }
    }
  }

pub Album is Json

pub fn Album.new() -> Album { Album {} }

pub fn Album.find(self, game_id: Int) -> Journal? {
  @games.first_where(game => game.game_id() == game_id)
}

// The latest version that any tab has saved, even if it has no shot.
pub fn Album.latest(self, game_id: Int) -> Journal? {
  @find(game_id) else @unplayed.first_where(game => game.game_id() == game_id)
}

// Whether the player has a link to this game. A friend's shot can only have come in one.
pub fn Album.has_link(self, journal: Journal) -> Bool {
  seat = journal.seat else return false
  @linked.has(seat.game_id) or journal.shooters().has(seat.roof.other())
}

// This doesn't count as playing the game.
pub fn Album.note_link(edit self, game_id: Int) {
  claim @games == old @games and @linked.has(game_id)

  // No other game gains a link, and none that's remembered loses one.
  claim every other in @linked { other == game_id or (old @linked).has(other) }
  claim every other in old @linked { @linked.has(other) or @find(other) is none }

  if @linked.has(game_id) { return }
  @linked = @linked.filter(other => @find(other) is not none) + [game_id]
}

// Remembers a game by link, unless that would add nothing, or take back or change a shot.
pub fn Album.record(edit self, journal: Journal) {
  claim @linked == old @linked

  // A game that's still remembered has every shot that it had.
  claim every game_id: Int {
    if (old self).find(game_id) is some(was) and @find(game_id) is some(now) {
      now.shots().starts_with(was.shots())
    }
  }

  // A game is forgotten only to make room for another, and only if it was played longest ago.
  claim every game_id: Int {
    if (old self).find(game_id) is some(was) and @find(game_id) is none {
      (old @games).size == most_games and (old @games).last() == was
    }
  }

  // A game that has a shot is remembered, and so is each move that's added to it.
  claim if journal.seat is some(seat) and not journal.moves.is_empty() {
    match (old self).find(seat.game_id) {
      none => @find(seat.game_id) == journal
      some(was) => if journal.moves.starts_with(was.moves)
          and journal.moves != was.moves
          and journal == Journal { ..was, moves: journal.moves, is_onlooker: journal.is_onlooker } {
        @find(seat.game_id) == seated(journal, was)
      }
    }
  }

  // So is a change of name, and a version with no more moves and an earlier name doesn't undo it.
  claim if journal.seat is some(seat) and (old self).find(seat.game_id) is some(was) {
    if journal.moves == was.moves {
      @find(seat.game_id)
        == (if news_in(journal, was) == :renamed { seated(journal, was) } else { was })
    }
  }

  // Before the first shot, the later name is kept, and the remembered games stay as they were.
  claim if journal.seat is some(seat)
      and journal.moves.is_empty()
      and (old self).find(seat.game_id) is none {
    spec was = (old self).latest(seat.game_id)
    @games == old @games
      and @latest(seat.game_id)
        == (if journal.renames > (was?.renames else 0) { some(journal) } else { was })
  }

  seat = journal.seat else return
  if @find(seat.game_id) is some(known) {
    if supersedes(journal, known) { @overwrite(journal) }
  } else if not journal.moves.is_empty() {
    @overwrite(journal)
  } else if journal.renames > (@latest(seat.game_id)?.renames else 0) {
    @unplayed.retain(game => game.game_id() != seat.game_id)
    @unplayed.insert(0, journal)
    @unplayed.truncate(most_games)
  }
}

// Remembers this version of a game, whatever shots and names the old one had.
pub fn Album.overwrite(edit self, journal: Journal) {
  claim @linked == old @linked
  claim if journal.seat is some(seat) {
    @find(seat.game_id) == seated(journal, (old self).find(seat.game_id))
  }

  // No other game is changed, whatever its names and shots.
  claim every game_id: Int {
    if journal.game_id() != game_id and @find(game_id) is some(now) {
      (old self).find(game_id) == now
    }
  }

  seat = journal.seat else return
  version = seated(journal, @find(seat.game_id))
  @unplayed.retain(game => game.game_id() != seat.game_id)
  @games.retain(game => game.game_id() != seat.game_id)
  @games.insert(0, version)
  @games.truncate(most_games)
}
