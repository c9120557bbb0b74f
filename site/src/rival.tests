import test_tabs { BrowserTab, becomes_true, css, wait }
import ./helpers {
  dial_in, heading, letters, names, open_page, readings, ruling, take_shot, wait_for_turn,
  written_route,
}
import ./rules/samples

with test_tabs

fn pass_turn(tab: BrowserTab) {
  for _ in 0..2 { take_shot(tab, samples.wild) }
  tab.click("Shoot")
  expect becomes_true(10s, () => heading(tab) == "Pigeon’s shot to set, Try 1 of 3")
}

test "the computer sets a shot, and failing to copy it earns a letter" {
  set_time_limit(2m)
  tab = open_page()
  expect names(tab) == ["You", "Pigeon"] and heading(tab) == "Your shot to set, Try 1 of 3"
  pass_turn(tab)
  wait_for_turn(tab)
  expect heading(tab) == "Your turn to match, Try 1 of 3"
  expect written_route(tab) == tab.texts(css(".target li")) + ["In!"]

  for _ in 0..3 { take_shot(tab, samples.wild) }
  expect letters(tab) == ("R", "") and ruling(tab).ends_with("You earn the letter R.")
}

test "the computer earns a letter for a shot that it can't copy" {
  set_time_limit(2m)
  tab = open_page()
  dial_in(tab, samples.left_hotel)
  tab.click("Shoot")
  expect becomes_true(2m, () => heading(tab) == "Pigeon’s turn to match, Try 3 of 3")
  expect letters(tab) == ("", "")
  expect becomes_true(20s, () => ruling(tab).ends_with("Pigeon earns the letter R."))
  expect letters(tab) == ("", "R")
}

test "the computer copies an easy shot on another skyline, and then sets one there" {
  set_time_limit(2m)
  tab = open_page()
  for button in ["New game", "Cannery Docks", "Gargoyle", "Start"] { tab.click(button) }
  dial_in(tab, samples.tricks_on(:cannery_docks)[1].left)
  tab.click("Shoot")
  wait_for_turn(tab)
  expect tab.texts(css(".rounds small")) == ["Gargoyle matched it"] and letters(tab) == ("", "")
  expect heading(tab) == "Your turn to match, Try 1 of 3"
}

test "a person can't aim or shoot for the computer" {
  tab = open_page()
  pass_turn(tab)
  for key in ["up", "right", "d", "space"] { tab.press(key) }
  expect readings(tab) == ["45°", "40", "none"] and tab.is_disabled("Shoot")
  expect ruling(tab) == "That’s 3 misses, so the turn passes."
}

test "the computer waits for a dialog, and leaves the next game alone" {
  tab = open_page()
  pass_turn(tab)
  tab.click("New game")
  wait(20s)
  expect ruling(tab) == "That’s 3 misses, so the turn passes."
  tab.click("Cancel")
  expect becomes_true(10s, () => readings(tab) != ["45°", "40", "none"])

  for button in ["New game", "Gargoyle", "Start"] { tab.click(button) }
  wait(20s)
  expect names(tab) == ["You", "Gargoyle"] and readings(tab) == ["45°", "40", "none"]
  expect heading(tab) == "Your shot to set, Try 1 of 3" and written_route(tab) == []
}
