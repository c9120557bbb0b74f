// Opening a link to a whole game.
import widgets/dialog
import widgets/toasts
import ./address
import ./leaving
import ./memory
import ./rules/game_link { GameLink }
import ./rules/hearing { Hearing }
import ./rules/journal { Journal }
import ./rules/recap { Scene, latest_turn }
import ./rules/versions { news_in, seated }
import ./session

// Nothing that matters is moving meanwhile, so this can be far more than during a game.
const flights_a_frame = 6000

// How far the referee has got with the link's shots, from 0 to 1.
var progress: F64? = none

pub action open_link(code: Str) {
  skip if running

  if GameLink.parse(code) is some(link) and await hear(link) is some((journal, turn)) {
    if await leaving.allows_game_link(link.game_id) {
      memory.note_link(link.game_id)
      await take_in(link.game_id, journal, turn)
    }
  } else {
    toasts.show(
      "That link is cut short, mistyped or against the rules, so nothing has changed."
        + " Ask your friend to send it again.",
      kind: :error,
      duration: 0s,
    )
  }

  address.clear_links()
}

// What's been seen of a game by link. That's what the browser remembers, unless this tab has more,
// as it does if a save was refused.
fn seen_of(game_id: Int) -> Journal? {
  known = memory.recall(game_id)
  if session.journal.game_id() != game_id { return known }
  if known is some(version) and news_in(version, session.journal) != :nothing_new { return known }
  seated(session.journal, known)
}

fn take_in(game_id: Int, sent: Journal, turn: List<Scene>) {
  seen = seen_of(game_id) else return session.join(sent, turn: turn)

  theirs = seated(sent, copy seen)
  match news_in(theirs, seen) {
    :moves_on => session.join(theirs, turn: turn)
    :nothing_new | :renamed => {
      session.join(seen)
      toasts.show("That link has nothing new, so here’s the game as you left it.")
    }
    :differs => if not await prefers_link() {
      session.join(seen_of(game_id) else seen)
    } else if seen_of(game_id)?.shots() == seen.shots() {
      memory.overwrite(theirs)
      session.join(theirs, turn: turn)
    } else {
      // Another tab has played on meanwhile, and nobody has agreed to lose those shots.
      await take_in(game_id, sent, turn)
    }
  }
}

// The link's game and its latest turn, unless the referee refuses it.
fn hear(link: GameLink) -> (Journal, List<Scene>)? {
  var hearing = Hearing(link, seen_of(link.game_id))
  while not hearing.is_done() {
    @progress = hearing.share_done()
    _ = await Window.next_frame()
    hearing.work(flights_a_frame)
  }

  @progress = none
  journal = try hearing.journal()
  (journal, latest_turn(journal, hearing.matches))
}

fn cancel() {
  open_link.stop()
  @progress = none
  address.clear_links()
}

pub fn prefers_link() -> Bool {
  await dialog.confirm(
    "This link differs from your game",
    detail: "It takes back or changes a shot or a name that you’ve seen, as happens if a turn is"
      + " played again in another browser. Taking the link’s version replaces yours.",
    accept: "Take the link’s version",
    decline: "Keep my version",
    is_destructive: true,
  )
}

pub view Opening() {
  if @progress is some(share) {
    <dialog.AlertDialog aria-label="Opening the link" on.close={cancel()}>
      <h2 tabindex="-1" autofocus>"Opening the link"</h2>
      <p>"The referee is going through its shots."</p>
      <progress aria-label="Shots checked" max="1" value={share}></progress>
      <footer><button on.click={cancel()}>"Cancel"</button></footer>
    </dialog.AlertDialog>
  }
}
