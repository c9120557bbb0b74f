import test_tabs { becomes_true, css, role, wait }
import ./helpers {
  dial_in, ends_game_note, heading, names, open_friends_game, ruling, take_shot, written_route,
}
import ./rules/samples

with test_tabs

test "a new game has the chosen skyline and names, and a blank name gets a default" {
  tab = open_friends_game()
  tab.click("New game")
  expect not tab.is_visible(ends_game_note)
  tab.click("Neon Heights")
  tab.type("Left roof", " Ada ")
  tab.type("Right roof", "  ")
  tab.click("Start")
  expect tab.is_visible(role(:img, "The rooftops of Neon Heights"))
  expect names(tab) == ["Ada", "Sky"] and heading(tab) == "Ada’s shot to set, Try 1 of 3"
}

test "canceling leaves the game as it was" {
  tab = open_friends_game()
  take_shot(tab, samples.left_bank)
  tab.click("New game")
  expect tab.is_visible(ends_game_note)
  tab.click("Neon Heights")
  tab.press("escape")
  expect tab.is_visible(role(:img, "The rooftops of Bakery Row"))
  expect tab.texts(css(".target li")) == ["Backboard"]
}

test "a shot that's in the air, or being checked, doesn't land in the next game" {
  set_time_limit(2m)
  tab = open_friends_game()
  for is_checking in [false, true] {
    dial_in(tab, samples.left_soda_tank)
    tab.click("Shoot")
    if is_checking {
      expect becomes_true(10s, () => heading(tab) == "Can it be matched?")
    }

    tab.click("New game")
    tab.click("Start")
    wait(40s)
    expect heading(tab) == "Sunny’s shot to set, Try 1 of 3" and tab.is_enabled("Shoot")
    expect written_route(tab) == [] and ruling(tab) == ""
  }
}
