// Steps that the page tests share.
import json
import test_tabs { BrowserTab, becomes_true, css, open_blank_tab, role }
import ./copier { Copier }
import ./rules/game_link { GameLink }
import ./rules/journal { Journal, Move }
import ./rules/places { Place }
import ./rules/samples
import ./rules/shot { Shot, Side }
import ./rules/words

// Every frame has to be drawn, so a low rate keeps the tests quick.
pub fn open_empty_tab(browser: Str) -> BrowserTab {
  tab = open_blank_tab(browser: browser)
  tab.set_frame_rate(4)
  tab
}

pub fn open_page(address: Str = "/", browser: Str = "tab") -> BrowserTab {
  tab = open_empty_tab(browser)
  tab.visit(address)
  tab
}

// A game between two people, who are Sunny on the left and Sky on the right.
pub fn start_friends_game(tab: BrowserTab, place: Place = :bakery_row) {
  for button in ["New game", place.title, "A friend", "Start"] { tab.click(button) }
}

pub fn open_friends_game(place: Place = :bakery_row) -> BrowserTab {
  tab = open_page()
  start_friends_game(tab, place: place)
  tab
}

// Ann, on the left, starts a game by link with Zoë.
pub fn start_by_link(tab: BrowserTab) {
  for button in ["New game", "A friend, by link"] { tab.click(button) }
  tab.type("Your name", "Ann")
  tab.type("Your friend’s name", "Zoë")
  tab.click("Start")
}

// Opens a game that's under way, as a reload would.
pub fn reload_into(tab: BrowserTab, journal: Journal) {
  tab.store(:tab, "game", json.encode(journal), is_heard: false)
  tab.reload()
}

pub fn open_saved_game(journal: Journal) -> BrowserTab {
  tab = open_page()
  reload_into(tab, journal)
  tab
}

// A tab that's duplicated starts with a copy of the first one's own storage.
pub fn duplicate(tab: BrowserTab, browser: Str = "tab") -> BrowserTab {
  twin = open_empty_tab(browser)
  twin.store(:tab, "game", tab.stored(:tab, "game"))
  twin.visit("/")
  twin
}

pub fn saved_game(tab: BrowserTab) -> Journal {
  json.try_decode<Journal>(tab.stored(:tab, "game") else "") else panic("no game is saved")
}

// Sunny loses her turn, Sky sets this trick, and she fails to copy it.
fn failed_round(trick: samples.Trick) -> List<Move> {
  misses = List.filled(3, Move.shoot(samples.wild))
  misses + [Move.shoot(trick.right), Move.accept(trick.left)] + misses
}

// A game in which Sunny has just failed that many challenges, and Sky none.
pub fn game_with_letters(place: Place, earned: Int) -> Journal {
  moves = samples.tricks_on(place)[..earned].flat_map(failed_round)
  Journal { place, lineup: samples.sunny_and_sky, moves }
}

pub fn lost_game(place: Place) -> Journal { game_with_letters(place, 4) }

pub fn is_on(tab: BrowserTab, place: Place) -> Bool {
  tab.is_visible(role(:img, "The rooftops of {place.title}"))
}

pub fn readings(tab: BrowserTab) -> List<Text> { tab.texts(css(".reading")) }

pub fn readings_for(shot: Shot) -> List<Text> {
  ["{shot.angle}°", "{shot.strength}", words.spin(shot.spin)]
}

pub fn dial_in(tab: BrowserTab, shot: Shot) {
  tab.type(css("[aria-label=Angle]"), "{shot.angle}")
  tab.type(css("[aria-label=Strength]"), "{shot.strength}")
  tab.type(css("[aria-label=Spin]"), "{shot.spin}")
}

pub fn wait_for_turn(tab: BrowserTab) { expect becomes_true(2m, () => tab.is_enabled("Shoot")) }

pub const picture = "canvas.action"

pub fn pixels_a_unit(tab: BrowserTab) -> F64 { tab.bounding_box(css(picture)).width / 1000.0 }

// Moves the pointer to a point that's given in the skyline's units.
pub fn point_at(tab: BrowserTab, x: F64, y: F64) {
  tab.point_at(css(picture), x * pixels_a_unit(tab), y * pixels_a_unit(tab))
}

pub fn take_shot(tab: BrowserTab, shot: Shot) {
  dial_in(tab, shot)
  tab.click("Shoot")
  expect becomes_true(2m, () => not tab.is_visible("Shoot") or tab.is_enabled("Shoot"))
}

pub fn miss_every_try(tab: BrowserTab) {
  for _ in 0..3 { take_shot(tab, samples.wild) }
}

pub fn heading(tab: BrowserTab) -> Text { tab.texts(css(".turn h2, .tries")).join(", ") }
pub fn ruling(tab: BrowserTab) -> Text { tab.texts(css(".ruling")).join("") }
pub fn written_route(tab: BrowserTab) -> List<Text> { tab.texts(css(".route li")) }

pub fn banner(tab: BrowserTab) -> List<Text> { tab.texts(css(".banner")) }

// The letters of the player on the left, and of the one on the right.
pub fn letters(tab: BrowserTab) -> (Text, Text) {
  (
    tab.texts(css(".score.side-left .earned")).join(""),
    tab.texts(css(".score.side-right .earned")).join(""),
  )
}

pub fn names(tab: BrowserTab) -> List<Text> { tab.texts(css(".score .name")) }

// Copies the game's link, and gives the part that a tab can visit.
pub fn copy_game_link(tab: BrowserTab) -> Text {
  tab.click("Copy link")
  (_, query) = (tab.copied() else "").cut('?')
  "/?{query else panic("no link was copied")}"
}

// The link to a game between Ann, who is on the left and sets first, and Zoë.
pub fn link_to(shots: [Shot], game_id: Int = 7) -> Text {
  link = GameLink {
    game_id,
    place: :bakery_row,
    first: :left,
    left_name: "Ann",
    right_name: "Zoë",
    shots,
  }

  "/?game={link.code()}"
}

// In link A, Ann sets Soda sign, Water tank. In B, Zoë fails it and sets Laundry roof. In C, she
// copies it instead, and then loses her turn.
pub const shots_of_a: List<Shot> = [samples.wild, samples.left_chimney, samples.left_soda_tank]

pub const zoes_turn_in_b: List<Shot> = [
  samples.right_miss,
  samples.wild,
  samples.wild,
  samples.right_soda_tank,
  samples.right_laundry,
]

pub const shots_of_b = shots_of_a + zoes_turn_in_b
pub const shots_of_c = shots_of_a + [samples.right_soda_tank] + List.filled(3, samples.wild)

// The page wrote these, and they have to go on working. In the first, Ann has set Soda sign, Water
// tank. In the second, Zoë has then failed it and set Laundry roof. The third is another game's.
pub const soda_tank_link = "/?game=7.bakery_row.left.QW5u.Wm_Dqw.SjoP.c6bf20a8"
pub const laundry_link = "/?game=7.bakery_row.left.QW5u.Wm_Dqw.SjoPjGQKjGQKjGQKMxkC.a6e5e98a"
pub const other_game_link = "/?game=8.bakery_row.left.QW5u.Wm_Dqw.jGQKjGQKjGQK.519a9d6b"
pub const shot_link = "/?shot=neon_heights.left.57.65.7"

// This returns once the link has been dealt with, or there's a question about it.
pub fn visit_link(tab: BrowserTab, link: Str) {
  tab.visit(link)
  expect becomes_true(2m, () => tab.address() == "/" or tab.is_visible(css("dialog .danger")))
}

pub fn open_link(link: Str, browser: Str) -> BrowserTab {
  tab = open_empty_tab(browser)
  visit_link(tab, link)
  tab
}

// Opens a link that has something new, and skips its replay.
pub fn join(link: Str, browser: Str) -> BrowserTab {
  tab = open_link(link, browser)
  tab.click("Skip replay")
  tab
}

// Watches a replay to its end. For each shot, it gives the route, the ruling and the letters.
pub fn watch_replay(tab: BrowserTab) -> List<Text> {
  var seen = List<Text>(), letters_so_far = letters(tab)
  while tab.is_visible("Skip replay") {
    expect becomes_true(10s, () => ruling(tab).starts_with("A replay of"))

    // Nothing is earned, and nobody can shoot, until the ball has landed.
    expect becomes_true(20s, () => {
      if not ruling(tab).starts_with("A replay of") { return true }
      expect letters(tab) == letters_so_far and not tab.is_visible("Shoot")
      false
    })

    letters_so_far = letters(tab)
    (left, right) = letters_so_far
    seen.push("{written_route(tab).join(", ")} | {ruling(tab)} | {left}-{right}")
  }

  seen
}

// All that the page says about how the game stands.
pub fn standing(tab: BrowserTab) -> List<Text> {
  (left, right) = letters(tab)
  tab.texts(css(".turn, .scorecard")) + names(tab) + [left, right] + readings(tab)
}

pub fn scoreboard(side: Side) -> Text { css(".score.side-{side.name}") }

pub fn rename(tab: BrowserTab, side: Side, name: Str) {
  tab.click(scoreboard(side))
  tab.type("Name", name)
  tab.click("Save")
}

pub data RefusingCopier {}

pub RefusingCopier is Copier {
  fn write(self, _text: Str) -> Copier.write { :refused }
}

pub const nothing_new_notice = "That link has nothing new, so here’s the game as you left it."
pub const ends_game_note = "This ends the game that you’re playing."
pub const way_back_note = "Any of this game’s links will bring it back."

pub fn new_game_says(tab: BrowserTab) -> List<Text> {
  tab.click("New game")
  said = tab.texts(css(".setup footer small"))
  tab.click("Cancel")
  said
}
