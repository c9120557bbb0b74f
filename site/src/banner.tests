import test_tabs
import ./helpers {
  banner, heading, open_friends_game, readings, ruling, take_shot, wait_for_turn, written_route,
}
import ./rules/samples

with test_tabs

test "a new game's opening aim comes up through the hoop, and a miss brings no big words" {
  tab = open_friends_game()
  expect readings(tab) == ["45°", "40", "none"]
  tab.click("Shoot")
  wait_for_turn(tab)
  expect written_route(tab) == ["Street", "Up through the hoop"] and ruling(tab) == "No basket."
  expect banner(tab) == [] and heading(tab) == "Sunny’s shot to set, Try 2 of 3"
}

test "each ruling that's worth shouting has its own big words" {
  set_time_limit(2m)
  tab = open_friends_game()
  for (shot, words) in [
    (samples.left_chimney, "Too good!"),
    (samples.left_soda_tank, "Match that!"),
    (samples.right_soda_tank, "Matched!"),
    (samples.right_soda_tank, "Seen it!"),
    (samples.right_laundry, "Match that!"),
  ] {
    take_shot(tab, shot)
    expect banner(tab) == [words]
  }

  for _ in 0..2 {
    take_shot(tab, samples.wild)
    expect banner(tab) == []
  }

  take_shot(tab, samples.wild)
  expect banner(tab) == ["Letter R!"]
}
