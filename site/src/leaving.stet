// What it would cost to leave this tab's game, and what each way of leaving it says about that.
import widgets/dialog
import ./memory
import ./rules/game { Game }
import ./session

const brings_back = "Any of this game’s links will bring it back."
const ends_game = "This ends the game that you’re playing."

// New game is the player's own choice, so it only adds a note, and not if there's little to lose. A
// link replaces the game as soon as it's opened, so it asks first.
table Stake            | new_game_says: Str? | shot_link_asks: Bool | game_link_asks: Bool {
  no_shot              | none                | false                | false
  has_way_back         | brings_back         | true                 | false
  lacks_link           | ends_game           | true                 | true
  under_way            | ends_game           | true                 | true
  barely_begun_or_over | none                | true                 | true
}

// A game by link has a way back if it has a link, and the browser has every shot for that to open.
live stake: Stake = if session.journal.moves.is_empty() {
  :no_shot
} else if session.journal.seat is not none and not memory.album.has_link(session.journal) {
  :lacks_link
} else if memory.has(session.journal) {
  :has_way_back
} else if is_under_way(session.game) {
  :under_way
} else {
  :barely_begun_or_over
}

fn is_under_way(game: Game) -> Bool {
  game.phase != :over and (game.phase != :setting or not game.rounds.is_empty())
}

pub live new_game_note: Str? = @stake.new_game_says

pub fn allows_shot_link() -> Bool {
  not @stake.shot_link_asks
    or await agrees_to_end_game("A friend sent you a shot", "Playing it", "Play their shot")
}

// A link to the game that's in this tab doesn't end it.
pub fn allows_game_link(game_id: Int) -> Bool {
  not @stake.game_link_asks
    or session.journal.game_id() == game_id
    or await agrees_to_end_game("A friend sent you a game", "Opening it", "Open their game")
}

fn agrees_to_end_game(title: Str, cause: Str, accept: Str) -> Bool {
  await dialog.confirm(
    title,
    detail: "{cause} ends the game that’s in this tab, and clears its scorecard.",
    accept: accept,
    decline: "Keep my game",
    is_destructive: true,
  )
}
