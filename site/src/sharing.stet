// Sending a shot as a link, and opening one.
import browser
import router
import widgets/toasts
import ./rules/game { Basket }
import ./rules/link { Link }
import ./session

pub action copy_link(basket: Basket) {
  queue if running

  code = Link { place: session.game.place, side: basket.setter, shot: basket.shot }.code()
  address = "{window.location.origin}{window.location.pathname}?shot={code}"
  if await Clipboard.write(address) {
    toasts.show("Link copied. Whoever opens it has to match this shot.", kind: :success)
  } else {
    toasts.show("Send this link to a friend: {address}", duration: 0s)
  }
}

pub fn open_link() {
  code = router.query("shot") else return

  // Without this, a reload would start the game over.
  router.replace("./")
  if Link.parse(code)?.journal() is some(journal) {
    session.start(journal)
    toasts.show("A friend sent you this shot. After it, the computer plays on for them.")
  } else {
    toasts.show("That link doesn’t hold a shot that goes in.", kind: :error)
  }
}
