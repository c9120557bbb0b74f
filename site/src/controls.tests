import test_tabs { css }
import ./helpers { dial_in, open_page, readings, wait_for_turn }

with test_tabs

test "the dials read back what's set, and stop at their ends" {
  tab = open_page()
  dial_in(tab, Shot { angle: -29, strength: 99, spin: 1 })
  expect readings(tab) == ["-29°", "99", "topspin 1"]
  for button in ["Less angle", "More strength", "Less spin"] { tab.click(button) }
  expect readings(tab) == ["-30°", "100", "none"]
  for button in ["Less angle", "More strength", "Less spin"] { tab.click(button) }
  expect readings(tab) == ["-30°", "100", "backspin 1"]
}

test "the dials are locked while the ball is in the air" {
  tab = open_page()
  tab.click("Shoot")
  expect tab.is_disabled("Shoot") and tab.is_disabled("More angle")
  wait_for_turn(tab)
  expect tab.is_enabled("More angle")
}
