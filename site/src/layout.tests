// That the page fits its screen, whatever the size.
import test_tabs { BrowserTab, becomes_true, css }
import ./helpers {
  dial_in, game_with_letters, link_to, miss_every_try, open_empty_tab, open_friends_game, open_page,
  picture, reload_into, rename, scoreboard, shots_of_b, shots_of_c, start_friends_game, take_shot,
  visit_link,
}
import ./rules/samples
import ./rules/shot { Shot, Side }

with test_tabs

// A tab whose window is that size.
data Screen { tab: BrowserTab, width: Int, height: Int }

fn resized(tab: BrowserTab, width: Int, height: Int) -> Screen {
  tab.resize(width, height)
  Screen { tab, width, height }
}

// A touch screen has to be added before the page is opened.
fn open_phone(width: Int, height: Int) -> Screen {
  phone = resized(open_empty_tab("phone"), width, height)
  phone.tab.add_touch_screen()
  phone.tab.visit("/")
  phone
}

fn Screen.shows_all_of(self, target: Str, slack: F64 = 0.0) -> Bool {
  box = @tab.bounding_box(target)
  box.x >= 0.0
    and box.y >= -slack
    and box.x + box.width <= F64(@width)
    and box.y + box.height <= F64(@height) + slack
}

// Whether that's on the screen, with nothing that makes the page scroll sideways.
fn Screen.fits(self, target: Str) -> Bool {
  @shows_all_of(target) and not @tab.overflows_horizontally(css("html"))
}

// A browser scrolls to the nearest whole pixel.
fn Screen.shows_beside_picture(self, target: Str) -> Bool {
  @shows_all_of(target, slack: 0.5)
    and not @tab.bounding_box(target).overlaps(@tab.bounding_box(css(picture)))
}

// Scrolls to something, which then has to be on the screen, and clear of the picture.
fn Screen.reach(self, target: Str) {
  @tab.hover(target)
  expect @shows_beside_picture(target)
}

fn Screen.dial_in_view(self, shot: Shot) {
  for dial in ["Angle", "Strength", "Spin"] {
    @reach(css("[aria-label={dial}]"))
    expect @shows_all_of(css(picture))
  }

  dial_in(@tab, shot)
  @reach("Shoot")
  expect @shows_all_of(css(picture))
}

// Presses a button that starts a flight, and watches each frame until there's a shot to take.
fn Screen.watch(self, button: Str) {
  @tab.tap(button)
  expect @tab.is_disabled("Shoot")
  expect becomes_true(2m, () => {
    expect @shows_all_of(css(picture))
    @tab.is_enabled("Shoot")
  })
}

test "the picture and the Shoot button fit on a phone, either way up, and on a small laptop" {
  tab = open_page()
  for (width, height) in [(360, 740), (640, 360), (844, 390), (1024, 600), (820, 1180)] {
    screen = resized(tab, width, height)
    expect screen.fits(css(picture)) and screen.fits("Shoot")
  }
}

test "any window that's wider than it's tall shows the picture and Shoot together" {
  set_time_limit(2m)
  tab = open_page()
  for height in [320, 400, 520, 720] {
    for width in max(560, height + 40)..=1280 by 80 {
      screen = resized(tab, width, height)
      expect screen.fits(css(picture)) and screen.fits("Shoot")
    }
  }
}

test "a game by link fits a phone, either way up" {
  set_time_limit(3m)
  (width, height) = each((360, 740), (640, 360))
  tab = open_page()
  screen = resized(tab, width, height)
  for button in ["New game", "A friend, by link"] { tab.click(button) }
  expect not tab.overflows_horizontally(css("dialog"))
  tab.type("Your friend’s name", "W".repeat(12))
  tab.click("Start")
  miss_every_try(tab)
  expect screen.fits("Copy link")
  tab.click("Copy link")

  visit_link(tab, link_to(shots_of_b))
  expect screen.fits("Skip replay")
  visit_link(tab, link_to(shots_of_c))
  expect screen.fits("Keep my version") and screen.fits("Take the link’s version")
}

test "the name's dialog and the widest names fit a phone, either way up" {
  (width, height) = each((320, 568), (640, 360))
  tab = open_friends_game()
  screen = resized(tab, width, height)
  for side in Side.all { rename(tab, side, "W".repeat(12)) }
  [left, right] = tab.bounding_boxes(css(".score")) else panic("there are two scoreboards")
  expect left.x + left.width < right.x and not tab.overflows_horizontally(css("html"))

  tab.click(scoreboard(:left))
  expect screen.shows_all_of(css("dialog")) and not tab.overflows_horizontally(css("dialog"))
}

test "a short phone shows the whole picture while a copy is dialed, shot and replayed" {
  set_time_limit(2m)
  phone = open_phone(375, 553)
  start_friends_game(phone.tab)
  for shot in [samples.left_soda_tank, samples.wild] { take_shot(phone.tab, shot) }
  phone.reach(css(".hint", text: "It can be done with backspin 3."))
  phone.dial_in_view(samples.right_soda_tank)
  phone.watch("Shoot")
  phone.reach(css(".ruling", text: "A perfect copy, so no letter."))
  phone.watch("Replay challenge 1")
}

// On Cannery Docks, this has as long a route as there can be.
const seven_bounces = samples.Trick {
  left: Shot { angle: -21, strength: 10, spin: -5 },
  right: Shot { angle: -2, strength: 86, spin: 9 },
}

test "a challenge of seven bounces leaves the whole picture in view" {
  set_time_limit(3m)
  (width, height) = each((375, 553), (390, 664), (320, 454), (844, 340))
  phone = open_phone(width, height)
  start_friends_game(phone.tab, place: :cannery_docks)
  take_shot(phone.tab, seven_bounces.left)
  dial_in(phone.tab, samples.wild)
  phone.watch("Shoot")
  expect phone.tab.count(css(".target li")) == 7
  for step in 1..=7 { phone.reach(css(".target li:nth-child({step})")) }
  phone.reach(css(".hint"))
  phone.dial_in_view(seven_bounces.right)
  phone.watch("Shoot")
  phone.reach(css(".ruling", text: "A perfect copy, so no letter."))
}

// Phones from the smallest to the largest, with and without a browser's bars, and two tablets.
const upright = [
  (280, 480), (320, 454), (360, 512), (375, 553), (390, 664), (430, 553), (430, 932), (544, 560),
  (768, 1024),
]

const sideways = [
  (454, 240), (480, 320), (544, 280), (568, 232), (568, 320), (667, 331), (844, 340), (932, 430),
  (1024, 600),
]

// The page is at its longest with a scorecard, a challenge of seven bounces, both hints, and a miss
// of eight bounces written out.
fn open_longest_page() -> BrowserTab {
  tab = open_phone(375, 553).tab
  var game = game_with_letters(:cannery_docks, 3)
  game.moves.extend([
    :shoot(seven_bounces.left),
    :accept(seven_bounces.right),
    :shoot(samples.wild),
  ])
  reload_into(tab, game)
  take_shot(tab, Shot { angle: 90, strength: 10, spin: 0 })
  expect tab.count(css(".route li")) == 9
  tab
}

// So it doesn't matter what starts a flight, or what the player does during it.
test "no scrolling takes any of the picture off any phone, and the rest stays within reach" {
  set_time_limit(5m)
  tab = open_longest_page()
  for (width, height) in upright[..] + sideways {
    phone = resized(tab, width, height)
    expect not tab.overflows_horizontally(css("html"))
    for (part, further) in [
      (".hint", 0.0),
      ("#shoot", 0.0),
      (".rounds li:last-child", 1000.0),
      (".target li:last-child", 0.0),
      (".target li:first-child", 0.0),
      (".ruling", 1000.0),
      (".route li:first-child", -1000.0),
    ] {
      phone.reach(css(part))
      expect phone.shows_all_of(css(picture))
      if further == 0.0 { continue }
      tab.scroll_by(css(part), 0.0, further)
      expect phone.shows_all_of(css(picture))
    }
  }
}

test "an upright screen of 375 by 553 or more shows the picture, the dials and Shoot together" {
  set_time_limit(3m)
  tab = open_longest_page()
  for width in [375, 414, 460, 544, 700] {
    for height in [553, 600, 664, 740, 932] {
      if height < width { continue }
      phone = resized(tab, width, height)
      phone.reach("Shoot")
      shoot = tab.bounding_box("Shoot")
      tab.scroll_by("Shoot", 0.0, (shoot.y + shoot.height - F64(height)).ceil())
      expect phone.shows_all_of(css(picture))
      expect phone.shows_beside_picture(css(".controls fieldset"))
      expect phone.shows_beside_picture("Shoot")
    }
  }
}
