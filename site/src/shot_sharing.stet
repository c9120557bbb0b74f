// Sending a link to one shot, and opening one.
import browser
import router
import widgets/dialog
import widgets/toasts
import ./rules/game { Basket }
import ./rules/shot_link { ShotLink }
import ./session

pub fn address_with(name: Str, code: Str) -> Text {
  "{window.location.origin}{window.location.pathname}?{name}={code}"
}

pub action copy_link(basket: Basket) {
  queue if running

  code = ShotLink { place: session.game.place, side: basket.setter, shot: basket.shot }.code()
  address = address_with("shot", code)
  if await Clipboard.write(address) {
    toasts.show("Link copied. Whoever opens it has to match this shot.", kind: :success)
  } else {
    toasts.show("Send this link to a friend: {address}", duration: 0s)
  }
}

pub action open_link() {
  skip if running

  code = router.query("shot") else return
  if ShotLink.parse(code)?.journal() is some(journal) {
    if session.is_unplayed or await agrees_to_end_game() {
      session.start(journal)
      toasts.show("A friend sent you this shot. After it, the computer plays on for them.")
    }
  } else {
    toasts.show("That link doesn’t hold a shot that goes in.", kind: :error)
  }

  // Without this, a reload would open the link again.
  router.replace("./")
}

fn agrees_to_end_game() -> Bool {
  await dialog.confirm(
    "A friend sent you a shot",
    detail: "Playing it ends the game that’s in this tab, and clears its scorecard.",
    accept: "Play their shot",
    decline: "Keep my game",
    is_destructive: true,
  )
}
