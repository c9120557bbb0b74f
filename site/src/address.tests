import test_tabs { css }
import ./helpers { heading, join, shot_link, soda_tank_link }

with test_tabs

test "an address that has both kinds of link opens the game, and both are cleared" {
  set_time_limit(2m)
  tab = join(shot_link + soda_tank_link.replace("/?", "&"), "Zoë")
  expect heading(tab) == "Zoë’s turn to match, Try 1 of 3" and tab.address() == "/"
  expect tab.texts(css(".target li")) == ["Soda sign", "Water tank"]
}
