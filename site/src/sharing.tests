import test_tabs { css }
import ./helpers { heading, names, open_friends_game, open_page, take_shot, wait_for_turn }
import ./rules/samples

with test_tabs

test "a challenge can be copied as a link" {
  tab = open_friends_game()
  take_shot(tab, samples.left_bank)
  take_shot(tab, samples.right_bank)
  tab.click("Copy a link to challenge 1")
  expect (tab.copied() else "").ends_with("/?shot=bakery_row.left.2.58.-3")
}

test "a link opens with its shot to match, which a reload neither loses nor repeats" {
  tab = open_page("/?shot=bakery_row.left.44.58.5")
  expect names(tab) == ["Your friend", "You"] and tab.address() == "/"
  tab.reload()
  wait_for_turn(tab)
  expect tab.texts(css(".target li")) == ["Soda sign", "Water tank"]

  take_shot(tab, samples.wild)
  tab.reload()
  expect heading(tab) == "Your turn to match, Try 2 of 3"
}

test "a link to a shot that misses says so, and leaves the game alone" {
  tab = open_friends_game()
  tab.visit("/?shot=bakery_row.left.110.100.0")
  expect tab.is_visible("That link doesn’t hold a shot that goes in.")
  expect names(tab) == ["Sunny", "Sky"]
}
