// What `Album.record` does with each kind of save.
part of album

// A claim can't make a call that edits, so it calls this.
fn recorded(album: Album, journal: Journal) -> Album {
  var after = copy album
  after.record(journal)
  after
}

// A game that has a shot is remembered, and so is each move that's added to it.
pub proof fn remembers_each_move(album: Album, journal: Journal) {
  claim if journal.seat is some(seat) and not journal.moves.is_empty() {
    spec now = recorded(album, journal).find_played(seat.game_id)
    match album.find_played(seat.game_id) {
      none => now == journal
      some(was) => if journal.moves.starts_with(was.moves)
          and journal.moves != was.moves
          and journal == Journal { ..was, moves: journal.moves, is_onlooker: journal.is_onlooker } {
        now == seated(journal, was)
      }
    }
  }
}

// So is a change of name, and a version with no more moves and an earlier name doesn't undo it.
pub proof fn remembers_later_name(album: Album, journal: Journal) {
  claim if journal.seat is some(seat) and album.find_played(seat.game_id) is some(was) {
    if journal.moves == was.moves {
      recorded(album, journal).find_played(seat.game_id)
        == (if news_in(journal, was) == :renamed { seated(journal, was) } else { was })
    }
  }
}

// Before the first shot, the later name is kept, and the played games stay as they were.
pub proof fn keeps_unplayed_apart(album: Album, journal: Journal) {
  claim if journal.seat is some(seat)
      and journal.moves.is_empty()
      and album.find_played(seat.game_id) is none {
    spec was = album.find_played_or_unplayed(seat.game_id)
    spec after = recorded(album, journal)
    after.played == album.played
      and after.find_played_or_unplayed(seat.game_id)
        == (if journal.renames > (was?.renames else 0) { some(journal) } else { was })
  }
}
