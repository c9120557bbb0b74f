import test_tabs { becomes_true, css, wait }
import ./helpers {
  heading, letters, miss_every_try, open_friends_game, ruling, take_shot, wait_for_turn,
  written_route,
}
import ./rules/samples

with test_tabs

test "the scorecard lists each challenge, and a replay changes nothing" {
  set_time_limit(2m)
  tab = open_friends_game()
  take_shot(tab, samples.left_soda_tank)
  take_shot(tab, samples.right_soda_tank)
  take_shot(tab, samples.right_swish)
  miss_every_try(tab)
  expect tab.texts(css(".rounds b")) == ["Straight in", "Soda sign → Water tank"]
  expect tab.texts(css(".rounds small")) == ["Sunny took a letter", "Sky matched it"]

  tab.click("Replay challenge 1")
  expect ruling(tab) == "Sunny’s shot again." and tab.is_disabled("Shoot")
  expect becomes_true(10s, () => ruling(tab).starts_with("One way to match it"))
  expect becomes_true(10s, () => written_route(tab) == ["Soda sign", "Water tank", "In!"])
  wait_for_turn(tab)
  expect heading(tab) == "Sunny’s shot to set, Try 1 of 3" and letters(tab) == ("R", "")
}

test "whoever takes a letter can see the shot that would have saved them" {
  tab = open_friends_game()
  take_shot(tab, samples.left_hotel)
  expect not tab.is_visible("Show me how")
  miss_every_try(tab)
  tab.click("Show me how")
  expect ruling(tab) == "One way to match it: 53°, strength 100 and topspin 4."
  expect becomes_true(10s, () => written_route(tab) == ["Hotel roof", "In!"])
}

test "watching a challenge again gives nothing away, and can be stopped or started over" {
  set_time_limit(2m)
  tab = open_friends_game()
  take_shot(tab, samples.left_soda_tank)
  tab.click("Watch it again")
  expect becomes_true(10s, () => written_route(tab) == ["Soda sign"])
  expect tab.count(css(".target .done")) == 0
  tab.click("Watch it again")
  expect written_route(tab) == []
  tab.click("Stop replay")
  expect tab.is_enabled("Shoot") and ruling(tab).starts_with("Challenge on!")

  tab.click("Watch it again")
  expect not becomes_true(15s, () => ruling(tab).starts_with("One way to match it"))
  expect heading(tab) == "Sky’s turn to match, Try 1 of 3"
  tab.click("Shoot")
  expect tab.is_disabled("Watch it again")
}

test "a new game ends a replay" {
  tab = open_friends_game()
  take_shot(tab, samples.left_bank)
  for button in ["Watch it again", "New game", "Start"] { tab.click(button) }
  wait(1s)
  expect ruling(tab) == "" and tab.is_enabled("Shoot")
}
