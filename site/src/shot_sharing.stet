// Sending a link to one shot, and opening one.
import widgets/toasts
import ./address
import ./copier { Copier }
import ./leaving
import ./rules/game { Basket }
import ./rules/shot_link { ShotLink }
import ./session

pub action copy_link(basket: Basket) {
  queue if running

  code = ShotLink { place: session.game.place, side: basket.setter, shot: basket.shot }.code()
  link = address.for_link(:shot, code)
  if await Copier.write(link) == :copied {
    toasts.show("Link copied. Whoever opens it has to match this shot.", kind: :success)
  } else {
    toasts.show("Send this link to a friend: {link}", duration: 0s)
  }
}

pub action open_link(code: Str) {
  skip if running

  if ShotLink.parse(code)?.journal() is some(journal) {
    if await leaving.allows_shot_link() {
      session.start(journal)
      toasts.show("A friend sent you this shot. After it, the computer plays on for them.")
    }
  } else {
    toasts.show("That link doesn’t hold a shot that goes in.", kind: :error)
  }

  address.clear_links()
}
