import test_tabs { BrowserTab, becomes_true, css, role }
import ./helpers {
  dial_in, heading, letters, lost_game, open_saved_game, miss_every_try, names, open_friends_game,
  open_page, point_at, readings, rename, ruling, scoreboard, take_shot, wait_for_turn,
}
import ./rules/samples
import ./rules/shot { Shot, Side }

with test_tabs

fn is_asking(tab: BrowserTab) -> Bool { tab.is_visible(role(:dialog, "Change name")) }

fn press_each(tab: BrowserTab, keys: [Str]) {
  for key in keys { tab.press(key) }
}

test "two friends change their names, which last to the end of the game and into a rematch" {
  set_time_limit(3m)
  tab = open_friends_game()
  take_shot(tab, samples.wild)
  tab.click(scoreboard(:left))
  expect is_asking(tab) and tab.value("Name") == "Sunny"
  press_each(tab, ["space", "A", "d", "a", "space", "enter"])
  expect heading(tab) == "Ada’s shot to set, Try 2 of 3" and names(tab) == ["Ada", "Sky"]
  expect readings(tab) == ["110°", "100", "none"] and not is_asking(tab)

  take_shot(tab, samples.left_soda_tank)
  miss_every_try(tab)
  tab.focus(scoreboard(:left))
  press_each(tab, ["tab", "space", "B", "o", "enter"])
  expect tab.is_focused(scoreboard(:right)) and ruling(tab).ends_with("Bo earns the letter R.")
  for is_reloaded in [false, true] {
    if is_reloaded { tab.reload() }
    expect tab.texts(css(".rounds small")) == ["Bo took a letter"] and letters(tab) == ("", "R")
    expect heading(tab) == "Bo’s shot to set, Try 1 of 3" and names(tab) == ["Ada", "Bo"]
  }

  for (angle, strength) in [(5, 45), (5, 55), (55, 40)] {
    miss_every_try(tab)
    take_shot(tab, Shot.nearest(angle, strength, 0))
    miss_every_try(tab)
  }

  expect heading(tab) == "Ada wins!" and tab.is_visible("Bo spells ROOF after 4 challenges.")
  tab.click("Swap roofs and play again")
  expect names(tab) == ["Bo", "Ada"]
}

test "Cancel, Escape and a blank name change nothing, and a long name stops at 12 characters" {
  tab = open_friends_game()
  rename(tab, :right, "Bo")
  for way_out in ["Cancel", "escape"] {
    tab.click(scoreboard(:right))
    expect tab.value("Name") == "Bo"
    tab.type("Name", "Rex")
    if way_out == "Cancel" { tab.click(way_out) } else { tab.press(way_out) }
    expect names(tab) == ["Sunny", "Bo"] and not is_asking(tab)
  }

  rename(tab, :right, "   ")
  expect names(tab) == ["Sunny", "Bo"] and not is_asking(tab)
  rename(tab, :right, "Maximilianus II")
  expect names(tab) == ["Sunny", "Maximilianus"]
  rename(tab, :right, "Bo")
  expect names(tab) == ["Sunny", "Bo"]

  for button in ["New game", "Start"] { tab.click(button) }
  expect names(tab) == ["Sunny", "Sky"]
}

test "a newcomer can stop being You, but can't rename the computer" {
  tab = open_page()
  rename(tab, :left, "Max")
  for is_reloaded in [false, true] {
    if is_reloaded { tab.reload() }
    expect heading(tab) == "Max’s shot to set, Try 1 of 3"
    expect readings(tab) == ["44°", "58", "topspin 5"]
  }

  point_at(tab, 950.0, 40.0)
  tab.pointer_down()
  tab.pointer_up()
  expect not is_asking(tab) and tab.count(css("button.score")) == 1

  rename(tab, :left, "You")
  expect heading(tab) == "Your shot to set, Try 1 of 3"
  rename(tab, :left, "Max")
  for button in ["New game", "Pigeon", "Start"] { tab.click(button) }
  expect heading(tab) == "Your shot to set, Try 1 of 3"
}

test "keys don't aim or shoot while the dialog is open, wherever the focus is, and do after it" {
  tab = open_page()
  tab.click(scoreboard(:left))
  for target in ["Name", css("dialog h2")] {
    tab.click(target)
    press_each(tab, ["up", "right", "d", "space"])
  }

  tab.click("Cancel")
  expect readings(tab) == ["44°", "58", "topspin 5"] and tab.is_enabled("Shoot")
  rename(tab, :left, "Max")
  press_each(tab, ["up", "space"])
  expect readings(tab)[0] == "45°" and tab.is_disabled("Shoot") and not is_asking(tab)
}

test "a name can change while a shot is in the air or being checked, and dials that were moved stay" {
  set_time_limit(2m)
  tab = open_friends_game()
  dial_in(tab, samples.left_soda_tank)
  rename(tab, :right, "Bo")
  tab.click("Shoot")
  rename(tab, :left, "Ada")
  expect becomes_true(10s, () => heading(tab) == "Can it be matched?")
  rename(tab, :right, "Cy")
  wait_for_turn(tab)
  expect heading(tab) == "Cy’s turn to match, Try 1 of 3" and names(tab) == ["Ada", "Cy"]
  expect ruling(tab).starts_with("Challenge on! 323")
  expect tab.texts(css(".target li")) == ["Soda sign", "Water tank"]
}

test "a new name shows at once in a replay's caption, and in the winner's banner" {
  tab = open_saved_game(lost_game(:bakery_row))
  tab.click("Replay challenge 1")
  expect ruling(tab) == "Sky’s shot again."
  rename(tab, :right, "Bo")
  expect ruling(tab) == "Bo’s shot again."
  tab.click("Stop replay")
  rename(tab, :right, "You")
  rename(tab, :left, "Ada")
  expect tab.texts(css(".banner")) == ["You win!"]
  expect tab.texts(css(".rounds small")) == List<Text>.filled(4, "Ada took a letter")
}

test "a drag that starts on the picture aims over a scoreboard too, and can end there" {
  tab = open_friends_game()
  dial_in(tab, Shot { angle: 0, strength: 10, spin: 0 })
  point_at(tab, 60.0, 210.0)
  tab.pointer_down()
  point_at(tab, 60.0, 50.0)
  expect readings(tab) == ["53°", "37", "none"]
  tab.pointer_up()
  point_at(tab, 700.0, 300.0)
  expect readings(tab) == ["53°", "37", "none"] and not is_asking(tab)
}

test "the dialog and the widest names fit a phone, either way up" {
  (width, height) = each((320, 568), (640, 360))
  tab = open_friends_game()
  tab.resize(width, height)
  for side in Side.all { rename(tab, side, "W".repeat(12)) }
  [left, right] = tab.bounding_boxes(css(".score")) else panic("there are two scoreboards")
  expect left.x + left.width < right.x and not tab.overflows_horizontally(css("html"))

  tab.click(scoreboard(:left))
  box = tab.bounding_box(css("dialog"))
  expect box.x >= 0.0 and box.x + box.width <= F64(width)
  expect box.y >= 0.0 and box.y + box.height <= F64(height)
  expect not tab.overflows_horizontally(css("dialog"))
}

test "How to play says how to change a name" {
  tab = open_page()
  tab.click("How to play")
  expect tab.has_text(css(".help"), "Change your name. Press your scoreboard")
}
