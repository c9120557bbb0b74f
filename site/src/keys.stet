// Playing from the keyboard.
import browser
import widgets/shortcuts { Command }
import ./dials
import ./shooting

pub type Order = raise | lower | harder | softer | topspin | backspin | shoot

pub const commands: List<Command<Order>> = [
  Command { id: :raise, label: "Aim higher", keys: "up" },
  Command { id: :lower, label: "Aim lower", keys: "down" },
  Command { id: :harder, label: "Throw harder", keys: "right" },
  Command { id: :softer, label: "Throw softer", keys: "left" },
  Command { id: :topspin, label: "More topspin", keys: "d" },
  Command { id: :backspin, label: "More backspin", keys: "a" },
  Command { id: :shoot, label: "Shoot", keys: "space" },
]

var listener = shortcuts.Listener()

pub fn press(event: KeyEvent) {
  if belongs_to_control(event) { return }
  order = @listener.press(event, commands) else return
  aim = dials.aim
  match order {
    :raise => dials.set(aim.nudged(angle: 1))
    :lower => dials.set(aim.nudged(angle: -1))
    :harder => dials.set(aim.nudged(strength: 1))
    :softer => dials.set(aim.nudged(strength: -1))
    :topspin => dials.set(aim.nudged(spin: 1))
    :backspin => dials.set(aim.nudged(spin: -1))

    // A key that's held down mustn't use up every try.
    :shoot => if not event.repeat { shooting.shoot() }
  }
}

// A button that has the focus keeps Space, and a slider keeps the arrows.
fn belongs_to_control(event: KeyEvent) -> Bool {
  event.key == " " and is_within(event.handle, "button:not(#shoot)")
    or event.key.starts_with("Arrow") and is_within(event.handle, "input")
}

// Clicking a button leaves nothing with the focus, or Space would press that and not shoot. A
// dialog looks after its own.
pub fn drop_focus(event: PointerEvent) {
  if not is_within(event.handle, "button:not(dialog *)") { return }
  event.prevent_default()
  if document.active_element?.as<HTMLElement>() is some(focused) { focused.blur() }
}

fn is_within(event: EventHandle, selector: Str) -> Bool {
  target = browser.event_of(event)?.target?.as<Element>() else return false
  target.closest(selector) is not none
}
