import test_tabs { css, wait }
import ./helpers {
  heading, miss_every_try, names, open_page, point_at, ruling, saved_game, start_by_link, take_shot,
}
import ./rules/samples

with test_tabs

test "a turn by link lasts until the ball passes, and then nobody here can shoot" {
  set_time_limit(2m)
  ann = open_page(browser: "Ann")
  start_by_link(ann)
  expect names(ann) == ["Ann", "Zoë"] and heading(ann) == "Ann’s shot to set, Try 1 of 3"
  take_shot(ann, samples.wild)
  take_shot(ann, samples.left_chimney)
  expect heading(ann) == "Ann’s shot to set, Try 2 of 3"
  take_shot(ann, samples.left_soda_tank)
  expect heading(ann) == "Waiting for Zoë" and not ann.is_visible("Shoot")
  expect ann.texts(css(".target li")) == ["Soda sign", "Water tank"]

  played = saved_game(ann)
  for key in ["up", "d", "space"] { ann.press(key) }
  point_at(ann, 300.0, 300.0)
  ann.pointer_down()
  point_at(ann, 400.0, 200.0)
  ann.pointer_up()
  wait(1m)
  expect saved_game(ann) == played and ruling(ann).starts_with("Challenge on!")
  ann.reload()
  expect heading(ann) == "Waiting for Zoë"
}

test "three misses pass the ball to the friend too" {
  ann = open_page(browser: "Ann")
  start_by_link(ann)
  miss_every_try(ann)
  expect heading(ann) == "Waiting for Zoë" and ann.count(css(".target")) == 0
}
