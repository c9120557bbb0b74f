import test_tabs { BrowserTab, becomes_true, css, open_blank_tab }
import ./helpers { dial_in, picture, ruling, take_shot, wait_for_turn }
import ./rules/places { Place }
import ./rules/samples
import ./rules/shot { Shot }

with test_tabs

// A tab on a touch screen of that size.
data Phone { tab: BrowserTab, width: Int, height: Int }

fn open_phone(width: Int, height: Int) -> Phone {
  tab = open_blank_tab()
  tab.set_frame_rate(4)
  tab.add_touch_screen()
  tab.resize(width, height)
  tab.visit("/")
  Phone { tab, width, height }
}

fn Phone.start_friends_game(self, place: Place) {
  for button in ["New game", place.title, "A friend", "Start"] { @tab.click(button) }
}

fn Phone.shows_all_of(self, target: Str) -> Bool {
  box = @tab.bounding_box(target)
  box.x >= 0.0
    and box.y >= 0.0
    and box.x + box.width <= F64(@width)
    and box.y + box.height <= F64(@height)
}

// Scrolls to something, which then has to be on the screen, and clear of the picture.
fn Phone.reach(self, target: Str) {
  @tab.hover(target)
  expect @shows_all_of(target)
  expect not @tab.bounding_box(target).overlaps(@tab.bounding_box(css(picture)))
}

fn Phone.dial_in_view(self, shot: Shot) {
  for dial in ["Angle", "Strength", "Spin"] {
    @reach(css("[aria-label={dial}]"))
    expect @shows_all_of(css(picture))
  }

  dial_in(@tab, shot)
  @reach("Shoot")
  expect @shows_all_of(css(picture))
}

// Presses a button that starts a flight, and watches each frame until there's a shot to take.
fn Phone.watch(self, button: Str) {
  @tab.tap(button)
  expect @tab.is_disabled("Shoot")
  expect becomes_true(2m, () => {
    expect @shows_all_of(css(picture))
    @tab.is_enabled("Shoot")
  })
}

test "a short phone shows the whole picture while a copy is dialed, shot and replayed" {
  set_time_limit(2m)
  phone = open_phone(375, 553)
  phone.start_friends_game(:bakery_row)
  for shot in [samples.left_soda_tank, samples.wild] { take_shot(phone.tab, shot) }
  phone.reach(css(".hint", text: "It can be done with backspin 3."))
  phone.dial_in_view(samples.right_soda_tank)
  phone.watch("Shoot")
  phone.reach(css(".ruling", text: "A perfect copy, so no letter."))
  phone.watch("Replay challenge 1")
}

// On Cannery Docks, this has as long a route as there can be.
const seven_bounces = samples.Trick {
  left: Shot { angle: -21, strength: 10, spin: -5 },
  right: Shot { angle: -2, strength: 86, spin: 9 },
}

test "a challenge of seven bounces leaves the whole picture in view" {
  set_time_limit(3m)
  (width, height) = each((375, 553), (390, 664), (320, 454), (844, 340))
  phone = open_phone(width, height)
  phone.start_friends_game(:cannery_docks)
  take_shot(phone.tab, seven_bounces.left)
  dial_in(phone.tab, samples.wild)
  phone.watch("Shoot")
  expect phone.tab.count(css(".target li")) == 7
  for step in 1..=7 { phone.reach(css(".target li:nth-child({step})")) }
  phone.reach(css(".hint"))
  phone.dial_in_view(seven_bounces.right)
  phone.watch("Shoot")
  phone.reach(css(".ruling", text: "A perfect copy, so no letter."))
}
