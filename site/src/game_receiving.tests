import test_tabs { BrowserTab, becomes_true, css, wait }
import ./helpers {
  heading, join, letters, link_to, names, open_link, open_page, readings, ruling, saved_game,
  shots_of_a, shots_of_b, standing, take_shot, visit_link, wait_for_turn, watch_replay,
}
import ./rules/samples

with test_tabs

test "a browser that has never seen a game takes the roof that its link was sent to" {
  set_time_limit(2m)
  zoe = join(link_to(shots_of_a), "Zoë")
  expect names(zoe) == ["Ann", "Zoë"] and heading(zoe) == "Zoë’s turn to match, Try 1 of 3"
  expect readings(zoe) == ["45°", "40", "none"]
  take_shot(zoe, samples.right_miss)
  expect zoe.texts(css(".hint")) == ["It can be done with backspin 3."]

  ann = join(link_to(shots_of_b), "Ann")
  expect heading(ann) == "Ann’s turn to match, Try 1 of 3" and letters(ann) == ("", "R")
  expect ann.texts(css(".target li")) == ["Laundry roof"]
  expect readings(ann) == ["44°", "58", "topspin 5"]
  expect ann.texts(css(".rounds b, .rounds small"))
    == ["Soda sign → Water tank", "Zoë took a letter"]
}

fn everything_stored(tab: BrowserTab) -> List<Text?> {
  [tab.stored(:tab, "game"), tab.stored(:unsent, "games")]
}

test "a link that's cut short, mistyped or against the rules is refused, and changes nothing" {
  set_time_limit(3m)
  tab = join(link_to(shots_of_a), "Zoë")
  before = (standing(tab), everything_stored(tab))
  b = link_to(shots_of_b)
  middle = b.size - 20
  for link in [
    "/?game=",
    b[..middle],
    b[..b.size - 9],
    b[..b.size - 1],
    "{b[..middle]}{if b[middle] == 'A' { "B" } else { "A" }}{b[middle + 1..]}",
    link_to(shots_of_b + [samples.wild]),
    link_to([samples.wild, samples.left_chimney], game_id: 8),
  ] {
    visit_link(tab, link)
    expect tab.has_text(css(".toasts"), "Ask your friend to send it again.")
    expect (standing(tab), everything_stored(tab)) == before
  }
}

test "a link asks before it ends a game against the computer, which waits for the answer" {
  set_time_limit(2m)
  tab = open_page()
  tab.click("Shoot")
  visit_link(tab, link_to(shots_of_a))
  wait(1m)
  tab.click("Keep my game")
  expect heading(tab) == "Pigeon’s turn to match, Try 1 of 3" and tab.address() == "/"
  expect saved_game(tab).shots() == [samples.left_soda_tank]

  visit_link(tab, link_to(shots_of_a))
  tab.click("Open their game")
  wait_for_turn(tab)
  expect heading(tab) == "Zoë’s turn to match, Try 1 of 3"
}

test "keys don't reach the game while a link is being checked, and canceling changes nothing" {
  tab = open_page(link_to(shots_of_b))
  tab.press("space")
  tab.click("Cancel")
  wait(20s)
  expect heading(tab) == "Your shot to set, Try 1 of 3" and ruling(tab) == ""
  expect tab.address() == "/" and tab.stored(:tab, "game") is none
}

test "a link first shows the sender's shots, each with its route and its ruling" {
  set_time_limit(2m)
  zoe = open_link(link_to(shots_of_a), "Zoë")
  expect heading(zoe) == "Ann’s shot to set, Try 1 of 3" and zoe.count(css(".target")) == 0
  zoe.press("space")
  shots = "of the 296,100 shots from the other roof can match it"
  expect watch_replay(zoe) == [
    "Out of bounds | No basket. | -",
    "Chimney, In! | None {shots}, so it’s no challenge. It doesn’t cost a try. | -",
    "Soda sign, Water tank, In! | Challenge on! 323 {shots}. | -",
  ]
  expect heading(zoe) == "Zoë’s turn to match, Try 1 of 3" and zoe.is_enabled("Shoot")
}

test "a replay has only the latest turn, with a letter once it's earned, and can be skipped" {
  set_time_limit(2m)
  ann = open_link(link_to(shots_of_b), "Ann")
  expect ann.count(css(".rounds")) == 0
  seen = watch_replay(ann)
  expect seen.map(shot => shot.cut_last('|').1) == [" -", " -", " -R", " -R", " -R"]
  expect seen[2].contains("Bounce 1, on Soda sign, never came. Zoë earns the letter R.")
  expect seen[3].contains("That route has been set already.")
  expect seen[4].starts_with("Laundry roof, In! | Challenge on!")

  // These skip it in mid-air and between two shots, and a reload skips it too.
  for (browser, landings) in [("second", 0), ("third", 1)] {
    tab = open_link(link_to(shots_of_b), browser)
    if landings > 0 {
      expect becomes_true(20s, () => ruling(tab).starts_with("Bounce"))
    }

    tab.click("Skip replay")
    wait(5s)
    expect (standing(tab), ruling(tab)) == (standing(ann), ruling(ann)) and tab.is_enabled("Shoot")
    tab.close()
  }

  reloaded = open_link(link_to(shots_of_b), "fourth")
  reloaded.reload()
  expect standing(reloaded) == standing(ann)
}

test "a new game ends a replay" {
  tab = open_link(link_to(shots_of_a), "Zoë")
  for button in ["New game", "Start"] { tab.click(button) }
  wait(20s)
  expect heading(tab) == "Your shot to set, Try 1 of 3" and ruling(tab) == ""
}
