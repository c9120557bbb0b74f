// The games by link that this browser remembers, which all of its tabs share.
import storage
import ./rules/album { Album }
import ./rules/journal { Journal }
import ./rules/versions { news_in }

// A phone often kills its browser, and only this area keeps the latest saves when it does.
live stored = storage.slot("games", Album(), area: :unsent)

pub live album = @stored.value

// Whether the browser has every shot of this game.
pub fn has(journal: Journal) -> Bool {
  game_id = journal.game_id() else return false
  known = @album.find_played(game_id) else return false
  not @stored.has_failed and news_in(journal, known) == :nothing_new
}

// A tab that was asleep may not have heard of another's save, so this reads it afresh.
pub fn recall(game_id: Int) -> Journal? {
  @stored.read_again()
  @stored.value.find_played_or_unplayed(game_id)
}

pub fn record(journal: Journal) {
  if journal.seat is not none { @stored.change(it => it.record(journal)) }
}

pub fn note_link(game_id: Int) { @stored.change(it => it.note_link(game_id)) }

pub fn overwrite(journal: Journal) { @stored.change(it => it.overwrite(journal)) }
