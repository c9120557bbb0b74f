// The games by link that a browser remembers.
import json { Json }
import ./journal { Journal }
import ./versions { news_in, seated, supersedes }

part proofs/album

pub const most_games = 20

pub type Album {
  // The games that have a shot. The one that was played last comes first.
  played: List<Journal> = [],

  // The number of each game whose link has been copied or opened here.
  linked: List<Int> = [],

  // The games whose player has changed their name before the first shot. Other tabs have to hear of
  // that, but it mustn't push out a game that's been played.
  unplayed: List<Journal> = [],
}
  claim @played.size <= most_games
  // Once a shot has been taken here, nothing changes a game's roof for as long as it's remembered.
  claim every method {
    every game_id: Int {
      if (old self).find_played(game_id) is some(was) and @find_played(game_id) is some(now) {
        was.is_onlooker or now.seat == was.seat and not now.is_onlooker
      }
    }
  }

// Browsers have it stored under this name.
pub Album is Json { played as "games" }

pub fn Album.new() -> Album { Album {} }

pub fn Album.find_played(self, game_id: Int) -> Journal? { find_in(@played, game_id) }

pub fn Album.find_played_or_unplayed(self, game_id: Int) -> Journal? {
  find_in(@played, game_id) else find_in(@unplayed, game_id)
}

// Whether the player has a link to this game. A friend's shot can only have come in one.
pub fn Album.has_link(self, journal: Journal) -> Bool {
  seat = journal.seat else return false
  @linked.has(seat.game_id) or journal.shooters().has(seat.roof.other())
}

// This doesn't count as playing the game.
pub fn Album.note_link(edit self, game_id: Int) {
  claim @played == old @played and @linked.has(game_id)

  // No other game gains a link, and none that's remembered loses one.
  claim every other in @linked { other == game_id or (old @linked).has(other) }
  claim every other in old @linked { @linked.has(other) or @find_played(other) is none }

  if @linked.has(game_id) { return }
  @linked = @linked.filter(other => @find_played(other) is not none) + [game_id]
}

// Remembers a game by link, unless that would add nothing, or take back or change a shot. These
// claims say what a save never does, and those in proofs/album.stet say what each kind does do.
pub fn Album.record(edit self, journal: Journal) {
  claim @linked == old @linked

  // A game that's still remembered has every shot that it had.
  claim every game_id: Int {
    if (old self).find_played(game_id) is some(was) and @find_played(game_id) is some(now) {
      now.shots().starts_with(was.shots())
    }
  }

  // A game is forgotten only to make room for another, and only if it was played longest ago.
  claim every game_id: Int {
    if (old self).find_played(game_id) is some(was) and @find_played(game_id) is none {
      (old @played).size == most_games and (old @played).last() == was
    }
  }

  game_id = journal.game_id() else return
  match @find_played(game_id) {
    some(known) => if supersedes(journal, known) { @overwrite(journal) }
    none if journal.moves.is_empty() => keep_later_name(edit @unplayed, game_id, journal)
    none => @overwrite(journal)
  }
}

// Remembers this version of a game, whatever shots and names the old one had.
pub fn Album.overwrite(edit self, journal: Journal) {
  claim @linked == old @linked
  claim if journal.seat is some(seat) {
    @find_played(seat.game_id) == seated(journal, (old self).find_played(seat.game_id))
  }

  // No other game is changed, whatever its names and shots.
  claim every game_id: Int {
    if journal.game_id() != game_id and @find_played(game_id) is some(now) {
      (old self).find_played(game_id) == now
    }
  }

  game_id = journal.game_id() else return
  version = seated(journal, @find_played(game_id))
  remove_from(edit @unplayed, game_id)
  put_first(edit @played, game_id, version)
}

// With no shot to go by, the later version is the one that has had more changes of name.
fn keep_later_name(edit unplayed: List<Journal>, game_id: Int, journal: Journal) {
  if journal.renames > (find_in(unplayed, game_id)?.renames else 0) {
    put_first(edit unplayed, game_id, journal)
  }
}

// Either list has one version of each game, and drops its last when it has no room for a new one.
fn put_first(edit games: List<Journal>, game_id: Int, take version: Journal) {
  remove_from(edit games, game_id)
  games.insert(0, version)
  games.truncate(most_games)
}

fn remove_from(edit games: List<Journal>, game_id: Int) {
  games.retain(game => game.game_id() != game_id)
}

fn find_in(games: [Journal], game_id: Int) -> Journal? {
  games.first_where(game => game.game_id() == game_id)
}
