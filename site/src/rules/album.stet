// The games by link that a browser remembers, and how two versions of one compare.
import json { Json }
import ./journal { Journal }

pub const most_games = 20

// What one version of a game has to say to someone who has seen another.
pub type News = moves_on | nothing_new | differs

// Only the shots are compared, since the rulings follow from them.
pub fn news_in(version: Journal, seen: Journal) -> News {
  if has_all_of(seen, version) { return :nothing_new }
  if has_all_of(version, seen) { :moves_on } else { :differs }
}

fn has_all_of(whole: Journal, part: Journal) -> Bool {
  whole.seat == part.seat
    and whole.place == part.place
    and whole.lineup == part.lineup
    and whole.first == part.first
    and whole.shots().starts_with(part.shots())
}

// The game that was played last comes first.
pub type Album { games: List<Journal> = [] }
pub Album is Json

pub fn Album.new() -> Album { Album {} }

pub fn Album.find(self, game_id: Int) -> Journal? {
  @games.first_where(game => game.seat?.game_id == game_id)
}

// Remembers a game by link, unless that would add nothing, or take back or change a shot.
pub fn Album.record(edit self, journal: Journal) {
  seat = journal.seat else return
  is_further = if @find(seat.game_id) is some(known) {
    has_all_of(journal, known) and journal.moves.size > known.moves.size
  } else {
    not journal.moves.is_empty()
  }

  if is_further { @overwrite(journal) }
}

// Remembers this version of a game, whatever the old one had.
pub fn Album.overwrite(edit self, journal: Journal) {
  @games.retain(game => game.seat?.game_id != journal.seat?.game_id)
  @games.insert(0, journal)
  @games.truncate(most_games)
}
