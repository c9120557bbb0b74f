import json
import test_tabs { BrowserTab, becomes_true, css, role }
import ./helpers {
  banner, copy_game_link, dial_in, duplicate, heading, join, letters, link_to, lost_game,
  miss_every_try, names, nothing_new_notice, open_friends_game, open_link, open_page,
  open_saved_game, pixels_a_unit, point_at, readings, rename, ruling, scoreboard, shots_of_a,
  start_by_link, take_shot, visit_link, wait_for_turn,
}
import ./rules/album { Album }
import ./rules/journal { Journal, Seat }
import ./rules/samples
import ./rules/shot { Shot, Side }

with test_tabs

fn is_asking(tab: BrowserTab) -> Bool { tab.is_visible(role(:dialog, "Change name")) }

fn press_each(tab: BrowserTab, keys: [Str]) {
  for key in keys { tab.press(key) }
}

// This presses whatever is there, even if it isn't a button.
fn opens_dialog(tab: BrowserTab, side: Side) -> Bool {
  tab.point_at(css(".stage"), (if side == :left { 50.0 } else { 950.0 }) * pixels_a_unit(tab), 40.0)
  tab.pointer_down()
  tab.pointer_up()
  if not is_asking(tab) { return false }
  tab.click("Cancel")
  true
}

test "two friends change their names, which last to the end of the game and into a rematch" {
  set_time_limit(3m)
  tab = open_friends_game()
  take_shot(tab, samples.wild)
  tab.click(scoreboard(:left))
  expect is_asking(tab) and tab.value("Name") == "Sunny"
  press_each(tab, ["space", "A", "d", "a", "space", "enter"])
  expect heading(tab) == "Ada’s shot to set, Try 2 of 3" and names(tab) == ["Ada", "Sky"]
  expect readings(tab) == ["110°", "100", "none"] and not is_asking(tab)

  take_shot(tab, samples.left_soda_tank)
  miss_every_try(tab)
  tab.focus(scoreboard(:left))
  press_each(tab, ["tab", "space", "B", "o", "enter"])
  expect tab.is_focused(scoreboard(:right)) and ruling(tab).ends_with("Bo earns the letter R.")
  for is_reloaded in [false, true] {
    if is_reloaded { tab.reload() }
    expect tab.texts(css(".rounds small")) == ["Bo took a letter"] and letters(tab) == ("", "R")
    expect heading(tab) == "Bo’s shot to set, Try 1 of 3" and names(tab) == ["Ada", "Bo"]
  }

  for (angle, strength) in [(5, 45), (5, 55), (55, 40)] {
    miss_every_try(tab)
    take_shot(tab, Shot.nearest(angle, strength, 0))
    miss_every_try(tab)
  }

  expect heading(tab) == "Ada wins!" and tab.is_visible("Bo spells ROOF after 4 challenges.")
  tab.click("Swap roofs and play again")
  expect names(tab) == ["Bo", "Ada"]
}

test "Cancel, Escape and a blank name change nothing, and a long name stops at 12 characters" {
  tab = open_friends_game()
  rename(tab, :right, "Bo")
  for way_out in ["Cancel", "escape"] {
    tab.click(scoreboard(:right))
    expect tab.value("Name") == "Bo"
    tab.type("Name", "Rex")
    if way_out == "Cancel" { tab.click(way_out) } else { tab.press(way_out) }
    expect names(tab) == ["Sunny", "Bo"] and not is_asking(tab)
  }

  rename(tab, :right, "   ")
  expect names(tab) == ["Sunny", "Bo"] and not is_asking(tab)
  rename(tab, :right, "Maximilianus II")
  expect names(tab) == ["Sunny", "Maximilianus"]
  rename(tab, :right, "Bo")
  expect names(tab) == ["Sunny", "Bo"]

  for button in ["New game", "Start"] { tab.click(button) }
  expect names(tab) == ["Sunny", "Sky"]
}

test "a newcomer can stop being You, but can't rename the computer" {
  tab = open_page()
  rename(tab, :left, "Max")
  for is_reloaded in [false, true] {
    if is_reloaded { tab.reload() }
    expect heading(tab) == "Max’s shot to set, Try 1 of 3"
    expect readings(tab) == ["44°", "58", "topspin 5"]
  }

  expect opens_dialog(tab, :left) and not opens_dialog(tab, :right)
  expect tab.count(css("button.score")) == 1

  rename(tab, :left, "You")
  expect heading(tab) == "Your shot to set, Try 1 of 3"
  rename(tab, :left, "Max")
  for button in ["New game", "Pigeon", "Start"] { tab.click(button) }
  expect heading(tab) == "Your shot to set, Try 1 of 3"
}

test "keys don't aim or shoot while the dialog is open, wherever the focus is, and do after it" {
  tab = open_page()
  tab.click(scoreboard(:left))
  for target in ["Name", css("dialog h2")] {
    tab.click(target)
    press_each(tab, ["up", "right", "d", "space"])
  }

  tab.click("Cancel")
  expect readings(tab) == ["44°", "58", "topspin 5"] and tab.is_enabled("Shoot")
  rename(tab, :left, "Max")
  press_each(tab, ["up", "space"])
  expect readings(tab)[0] == "45°" and tab.is_disabled("Shoot") and not is_asking(tab)
}

test "a name can change while a shot is in the air or being checked, and dials that were moved stay" {
  set_time_limit(2m)
  tab = open_friends_game()
  dial_in(tab, samples.left_soda_tank)
  rename(tab, :right, "Bo")
  tab.click("Shoot")
  rename(tab, :left, "Ada")
  expect becomes_true(10s, () => heading(tab) == "Can it be matched?")
  rename(tab, :right, "Cy")
  wait_for_turn(tab)
  expect heading(tab) == "Cy’s turn to match, Try 1 of 3" and names(tab) == ["Ada", "Cy"]
  expect ruling(tab).starts_with("Challenge on! 323")
  expect tab.texts(css(".target li")) == ["Soda sign", "Water tank"]
}

test "a new name shows at once in a replay's caption, and in the winner's banner" {
  tab = open_saved_game(lost_game(:bakery_row))
  tab.click("Replay challenge 1")
  expect ruling(tab) == "Sky’s shot again."
  rename(tab, :right, "Bo")
  expect ruling(tab) == "Bo’s shot again."
  tab.click("Stop replay")
  rename(tab, :right, "You")
  rename(tab, :left, "Ada")
  expect banner(tab) == ["You win!"]
  expect tab.texts(css(".rounds small")) == List<Text>.filled(4, "Ada took a letter")
}

test "a drag that starts on the picture aims over a scoreboard too, and can end there" {
  tab = open_friends_game()
  dial_in(tab, Shot { angle: 0, strength: 10, spin: 0 })
  point_at(tab, 60.0, 210.0)
  tab.pointer_down()
  point_at(tab, 60.0, 50.0)
  expect readings(tab) == ["53°", "37", "none"]
  tab.pointer_up()
  point_at(tab, 700.0, 300.0)
  expect readings(tab) == ["53°", "37", "none"] and not is_asking(tab)
}

test "How to play says how to change a name" {
  tab = open_page()
  tab.click("How to play")
  expect tab.has_text(css(".help"), "Change your name. Press your scoreboard")
}

test "by link, a player changes their own name while they have the ball, and the link carries it" {
  set_time_limit(2m)
  ann = open_page(browser: "Ann")
  start_by_link(ann)
  rename(ann, :left, "Annie")
  ann.reload()
  expect names(ann) == ["Annie", "Zoë"] and not opens_dialog(ann, :right)
  dial_in(ann, samples.left_soda_tank)
  ann.click("Shoot")
  expect not opens_dialog(ann, :left)
  expect becomes_true(2m, () => heading(ann) == "Waiting for Zoë")
  expect not opens_dialog(ann, :left) and not opens_dialog(ann, :right)

  zoe = open_link(copy_game_link(ann), "Zoë")
  expect names(zoe) == ["Annie", "Zoë"]
  wait_for_turn(zoe)
  expect heading(zoe) == "Zoë’s turn to match, Try 1 of 3"
  expect opens_dialog(zoe, :right) and not opens_dialog(zoe, :left)
}

// Opens a link that moves the game on. A warning would leave no replay to skip.
fn follow(tab: BrowserTab, link: Str) {
  visit_link(tab, link)
  tab.click("Skip replay")
}

test "new names reach a friend who knows the game with no warning, and old links don't undo them" {
  set_time_limit(3m)
  first = link_to(List.filled(3, samples.wild))
  zoe = join(first, "Zoë")
  rename(zoe, :right, "Zo")
  zoe.close()

  // She has taken no shot since, so only the browser's memory has her new name.
  zo = open_link(first, "Zoë")
  expect names(zo) == ["Ann", "Zo"] and zo.is_visible(nothing_new_notice)
  miss_every_try(zo)
  second = copy_game_link(zo)
  ann = join(second, "Ann")
  expect names(ann) == ["Ann", "Zo"]
  rename(ann, :left, "Annie")
  miss_every_try(ann)

  follow(zo, copy_game_link(ann))
  expect names(zo) == ["Annie", "Zo"]
  rename(zo, :right, "Zed")
  miss_every_try(zo)
  follow(ann, copy_game_link(zo))
  for old_link in [first, second] {
    visit_link(ann, old_link)
    expect names(ann) == ["Annie", "Zed"] and ann.is_visible(nothing_new_notice)
    expect heading(ann) == "Annie’s shot to set, Try 1 of 3"
  }
}

test "two tabs follow each other's changes of name, and keep their own dials" {
  set_time_limit(2m)
  first = join(link_to(shots_of_a), "Zoë")
  second = open_link(link_to(shots_of_a), "Zoë")
  dial_in(second, samples.wild)
  for (tab, name) in [(first, "Zo"), (second, "Zed"), (first, "Zoë"), (first, "Z")] {
    rename(tab, :right, name)
    expect names(first) == ["Ann", name] and names(second) == ["Ann", name]
    expect readings(first) == ["45°", "40", "none"] and readings(second) == ["110°", "100", "none"]
  }

  // A shot in one tab closes the other's dialog, and one that's in the air outlasts a new name.
  first.click(scoreboard(:right))
  second.click("Shoot")
  expect not is_asking(first)
  rename(first, :right, "Zo")
  wait_for_turn(second)
  expect ruling(second) == "Bounce 1, on Soda sign, never came."
  for tab in [first, second] { expect heading(tab) == "Zo’s turn to match, Try 2 of 3" }
}

test "a tab that has missed a new name shoots with it, and one that has missed a turn can't rename" {
  set_time_limit(2m)
  link = link_to(List.filled(3, samples.wild))
  elsewhere = join(link, "elsewhere")
  rename(elsewhere, :right, "Zo")
  renamed = elsewhere.stored(:unsent, "games")
  miss_every_try(elsewhere)
  (finished, sent) = (elsewhere.stored(:unsent, "games"), copy_game_link(elsewhere))
  elsewhere.close()

  tab = join(link, "Zoë")
  tab.store(:unsent, "games", renamed, is_heard: false)
  take_shot(tab, samples.wild)
  expect heading(tab) == "Zo’s shot to set, Try 2 of 3"

  tab.click(scoreboard(:right))
  tab.store(:unsent, "games", finished, is_heard: false)
  tab.type("Name", "Zed")
  tab.click("Save")
  expect tab.has_text(css(".toasts"), "The game has moved on in another tab.")
  expect names(tab) == ["Ann", "Zo"] and copy_game_link(tab) == sent
}

test "a new name that was overwritten is put back, and one that can't be saved still goes by link" {
  set_time_limit(2m)
  tab = join(link_to(List.filled(3, samples.wild)), "Zoë")
  earlier = tab.stored(:unsent, "games")
  rename(tab, :right, "Zo")
  later = tab.stored(:unsent, "games")
  tab.store(:unsent, "games", earlier)
  expect names(tab) == ["Ann", "Zo"] and tab.stored(:unsent, "games") == later and later != earlier

  tab.set_storage_full(true)
  rename(tab, :right, "Zed")
  miss_every_try(tab)
  expect names(join(copy_game_link(tab), "Ann")) == ["Ann", "Zed"]
}

test "a tab that was duplicated before any shot takes a new name, and its shot keeps it" {
  set_time_limit(2m)
  first = open_page()
  start_by_link(first)
  second = duplicate(first)
  rename(first, :left, "Annie")
  expect names(second) == ["Annie", "Zoë"]
  take_shot(second, samples.left_soda_tank)
  for (tab, browser) in [(first, "Zoë"), (second, "Zoë's other")] {
    expect becomes_true(2m, () => heading(tab) == "Waiting for Zoë")
    expect names(tab) == ["Annie", "Zoë"]
    expect names(join(copy_game_link(tab), browser)) == ["Annie", "Zoë"]
  }
}

fn remembered_of(tab: BrowserTab, game_ids: Int) -> Int {
  album = json.try_decode<Album>(tab.stored(:unsent, "games") else "") else return 0
  List.filled_by(game_ids, id => album.find_played(id)).count(game => game is not none)
}

test "at any point of a first turn, both tabs have the latest name, and only a shot takes a place" {
  set_time_limit(3m)
  (others, is_rematch) = (each(0, 20), each(false, true))
  var album = Album()
  for game_id in 0..others {
    seat = Seat { game_id, roof: :left }
    album.record(Journal {
      place: :bakery_row,
      lineup: samples.sunny_and_sky,
      moves: [:shoot(samples.wild)],
      seat,
    })
  }

  first =
    open_saved_game(Journal { ..lost_game(:bakery_row), seat: Seat { game_id: 99, roof: :right } })
  first.store(:unsent, "games", json.encode(album))
  if is_rematch { first.click("Swap roofs and play again") } else { start_by_link(first) }
  second = duplicate(first)

  // Another game that has no shot doesn't get in the way.
  bystander = open_page()
  start_by_link(bystander)
  for shots in 0..3 {
    for (tab, name) in [(first, "Annie {shots}"), (second, "Nan {shots}"), (first, "A {shots}")] {
      rename(tab, :left, name)
      if shots == 0 { rename(bystander, :left, "Not {name}") }
      expect names(first)[0] == name and names(second)[0] == name
    }

    expect remembered_of(first, others) == (if shots == 0 { others } else { min(others, 19) })
    second.reload()
    take_shot(second, samples.wild)
    expect names(first)[0] == "A {shots}" and names(second)[0] == "A {shots}"
  }

  expect names(bystander) == ["Not A 0", "Zoë"]
  expect copy_game_link(first) == copy_game_link(second)
}
