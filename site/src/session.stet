// The game that's being played in this tab. Every change to it is made here, and saved.
import clock { random_id }
import storage
import ./clips
import ./dials
import ./latest
import ./memory
import ./playback
import ./recapping
import ./renaming
import ./rules/game { Verdict }
import ./rules/journal { Journal, Seat }
import ./rules/ledger { Ledger }
import ./rules/lineup { Lineup }
import ./rules/places { Place }
import ./rules/recap { Scene }
import ./rules/shot { Shot, Side }
import ./shooting

const game_ids = 1 << 53

pub type Hand = person | computer

var first_game =
  seeded(Journal { place: :bakery_row, lineup: Lineup.against(:rookie), is_first_visit: true })

// Each tab has a game of its own, which outlasts a reload. Back can wake this page after a later
// one in the same tab has played on, and it then has to catch up.
live saved = storage.slot("game", @first_game, area: :tab, on.outside_change: take_up_saved())

var ledger = Ledger(@saved.value)

// Every move is saved as it's made, unless the browser refuses.
tested claim @saved.has_failed or @saved.value == @ledger.journal

// While a link's latest turn is being replayed, this is as far as that has got, so that the score
// doesn't give it away. The ledger has the whole game from the start.
pub live game = recapping.game_so_far else @ledger.game
pub live is_in_air = @ledger.in_air is not none
pub live journal = @ledger.journal
pub live lineup = @journal.lineup
pub live challenge = if @game.phase is :copying(standing) { standing } else { none }
pub live shooter = @lineup.on(@game.shooter)

// In a game by link, whether the shooter is the friend, who plays in another browser.
pub live is_shooter_away = @journal.seat is some(seat) and seat.roof != @game.shooter

// Who has the ball, if it's time for a shot on this screen.
pub live holder: Hand? = if playback.flight is not none or @game.phase is :checking(_) | :over {
  none
} else if @is_shooter_away or recapping.is_playing {
  none
} else if @shooter.skill is none {
  :person
} else {
  :computer
}

pub live can_shoot = @holder == :person

pub fn start(fresh: Journal) {
  take_up(seeded(fresh))
  save()
}

// Whoever starts a game by link sets first.
pub fn start_by_link(place: Place, lineup: Lineup, roof: Side) {
  start(Journal { place, lineup, first: roof, seat: Seat { game_id: random_id(game_ids), roof } })
}

// The roofs aren't equally good, so the players trade them.
pub fn rematch() {
  if @journal.seat is some(seat) {
    start_by_link(@game.place, @lineup.swapped(), seat.roof.other())
  } else {
    start(Journal { place: @game.place, lineup: @lineup.swapped() })
  }
}

// Takes up a game by link, and first shows that turn of it.
pub fn join(next: Journal, turn: List<Scene> = []) {
  take_up(next)
  save()
  recapping.play(turn)
}

fn seeded(fresh: Journal) -> Journal { Journal { ..fresh, seed: Random.below(1_000_000_000) } }

fn take_up_saved() { take_up(@saved.value) }

// Each of these files has state of its own, none of which may carry over to another game, or to
// another version of this one.
fn take_up(next: Journal) {
  @ledger = Ledger(next)
  shooting.reset()
  clips.stop()
  recapping.stop()
  latest.reset()
  dials.reset()
  renaming.stop()
}

fn save() {
  @saved.set(@ledger.journal)
  memory.record(@ledger.journal)
}

pub fn launch(shot: Shot) {
  @ledger.launch(shot)
  save()
}

pub fn land() -> Verdict { @ledger.land() }

pub fn settle(found: Shot?) {
  _ = @ledger.settle(found)
  save()
}

pub fn is_played_here(side: Side) -> Bool { @ledger.is_played_here(side) }
pub fn can_rename(side: Side) -> Bool { @ledger.can_rename(side) }

pub fn rename(side: Side, typed: Str) {
  @ledger.rename(side, typed)
  save()
}

pub fn take_names(version: Journal) {
  @ledger.take_names(version)
  save()
}
