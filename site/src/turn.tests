import test_tabs { css, wait }
import ./helpers {
  banner, copy_game_link, heading, join, letters, link_to, miss_every_try, names, open_link,
  open_page, point_at, ruling, saved_game, start_by_link, take_shot, watch_replay,
}
import ./rules/samples
import ./rules/shot { Shot }

with test_tabs

test "a turn by link lasts until the ball passes, and then nobody here can shoot" {
  set_time_limit(2m)
  ann = open_page(browser: "Ann")
  start_by_link(ann)
  expect names(ann) == ["Ann", "Zoë"] and heading(ann) == "Ann’s shot to set, Try 1 of 3"
  take_shot(ann, samples.wild)
  take_shot(ann, samples.left_chimney)
  expect heading(ann) == "Ann’s shot to set, Try 2 of 3"
  take_shot(ann, samples.left_soda_tank)
  expect heading(ann) == "Waiting for Zoë" and not ann.is_visible("Shoot")
  expect ann.texts(css(".target li")) == ["Soda sign", "Water tank"]

  played = saved_game(ann)
  for key in ["up", "d", "space"] { ann.press(key) }
  point_at(ann, 300.0, 300.0)
  ann.pointer_down()
  point_at(ann, 400.0, 200.0)
  ann.pointer_up()
  wait(1m)
  expect saved_game(ann) == played and ruling(ann).starts_with("Challenge on!")
  ann.reload()
  expect heading(ann) == "Waiting for Zoë"
  expect ann.texts(css(".ticker")) == ["Copy the link, and send it to your friend in a chat."]
}

test "three misses pass the ball to the friend too" {
  ann = open_page(browser: "Ann")
  start_by_link(ann)
  miss_every_try(ann)
  expect heading(ann) == "Waiting for Zoë" and ann.count(css(".target")) == 0
}

// Ann sets four shots, and Zoë takes only wild ones. This stops before Zoë's last turn.
fn shots_to_last_challenge() -> List<Shot> {
  misses = List.filled(6, samples.wild)
  [samples.left_soda_tank]
    + misses
    + [Shot { angle: 5, strength: 45, spin: 0 }]
    + misses
    + [Shot { angle: 5, strength: 55, spin: 0 }]
    + misses
    + [Shot { angle: 55, strength: 40, spin: 0 }]
}

test "the loser's last link shows the winner how it ended, and the winner can ask for a rematch" {
  set_time_limit(3m)
  zoe = join(link_to(shots_to_last_challenge()), "Zoë")
  miss_every_try(zoe)
  expect letters(zoe) == ("", "ROOF") and heading(zoe) == "Ann wins!"
  expect zoe.is_visible("Waiting for Ann to see how it ended.")
  last_link = copy_game_link(zoe)
  zoe.close()

  ann = open_link(last_link, "Ann")
  expect heading(ann) == "Zoë’s turn to match, Try 1 of 3" and ann.count(css(".banner")) == 0
  expect watch_replay(ann).map(shot => shot.cut_last('|').1) == [" -ROO", " -ROO", " -ROOF"]
  expect heading(ann) == "Ann wins!" and banner(ann) == ["Ann wins!"]
  expect not ann.is_visible("Copy link") and not ann.is_visible("Show me how")

  ann.click("Swap roofs and play again")
  expect names(ann) == ["Zoë", "Ann"] and heading(ann) == "Ann’s shot to set, Try 1 of 3"
  take_shot(ann, samples.right_bank)
  rematch = join(copy_game_link(ann), "Zoë")
  expect names(rematch) == ["Zoë", "Ann"] and letters(rematch) == ("", "")
  expect heading(rematch) == "Zoë’s turn to match, Try 1 of 3" and rematch.is_enabled("Shoot")
  expect heading(open_link(last_link, "Zoë")) == "Ann wins!"
}

test "a loser who asks for a rematch sets first too" {
  set_time_limit(2m)
  zoe = join(link_to(shots_to_last_challenge()), "Zoë")
  miss_every_try(zoe)
  zoe.click("Swap roofs and play again")
  expect names(zoe) == ["Zoë", "Ann"] and heading(zoe) == "Zoë’s shot to set, Try 1 of 3"
  miss_every_try(zoe)
  expect heading(zoe) == "Waiting for Ann"
}

test "How to play explains a game by link" {
  tab = open_page()
  tab.click("How to play")
  expect tab.has_text(css(".help"), "When your turn ends, copy the link and send it to them")
}
