import test_tabs { BrowserTab, css, wait }
import ./helpers {
  heading, letters, link_to, names, open_link, open_page, readings, ruling, saved_game, shots_of_a,
  shots_of_b, standing, take_shot, wait_for_link, wait_for_turn,
}
import ./rules/samples
import ./rules/shot { Shot }

with test_tabs

test "a browser that has never seen a game takes the roof that its link was sent to" {
  set_time_limit(2m)
  zoe = open_link(link_to(shots_of_a), "Zoë")
  wait_for_turn(zoe)
  expect names(zoe) == ["Ann", "Zoë"] and heading(zoe) == "Zoë’s turn to match, Try 1 of 3"
  expect readings(zoe) == ["45°", "40", "none"]
  take_shot(zoe, Shot { angle: 30, strength: 60, spin: -3 })
  expect zoe.texts(css(".hint")) == ["It can be done with backspin 3."]

  ann = open_link(link_to(shots_of_b), "Ann")
  wait_for_turn(ann)
  expect heading(ann) == "Ann’s turn to match, Try 1 of 3" and letters(ann) == ("", "R")
  expect ann.texts(css(".target li")) == ["Laundry roof"]
  expect readings(ann) == ["44°", "58", "topspin 5"]
  expect ann.texts(css(".rounds b, .rounds small"))
    == ["Soda sign → Water tank", "Zoë took a letter"]
}

fn everything_stored(tab: BrowserTab) -> List<Text?> { [tab.stored(:tab, "game")] }

test "a link that's cut short, mistyped or against the rules is refused, and changes nothing" {
  set_time_limit(3m)
  tab = open_link(link_to(shots_of_a), "Zoë")
  wait_for_turn(tab)
  before = (standing(tab), everything_stored(tab))
  b = link_to(shots_of_b)
  middle = b.size - 20
  for link in [
    "/?game=",
    b[..middle],
    b[..b.size - 9],
    b[..b.size - 1],
    "{b[..middle]}{if b[middle] == 'A' { "B" } else { "A" }}{b[middle + 1..]}",
    link_to(shots_of_b + [samples.wild]),
    link_to([samples.wild, samples.left_chimney], game_id: 8),
  ] {
    tab.visit(link)
    wait_for_link(tab)
    expect tab.has_text(css(".toasts"), "Ask your friend to send it again.")
    expect (standing(tab), everything_stored(tab)) == before
  }
}

test "a link asks before it ends a game against the computer, which waits for the answer" {
  set_time_limit(2m)
  tab = open_page()
  tab.click("Shoot")
  tab.visit(link_to(shots_of_a))
  wait_for_link(tab)
  wait(1m)
  tab.click("Keep my game")
  expect heading(tab) == "Pigeon’s turn to match, Try 1 of 3" and tab.address() == "/"
  expect saved_game(tab).shots() == [samples.left_soda_tank]

  tab.visit(link_to(shots_of_a))
  wait_for_link(tab)
  tab.click("Open their game")
  wait_for_turn(tab)
  expect heading(tab) == "Zoë’s turn to match, Try 1 of 3"
}

test "keys don't reach the game while a link is being checked, and canceling changes nothing" {
  tab = open_page(link_to(shots_of_b))
  tab.press("space")
  tab.click("Cancel")
  wait(20s)
  expect heading(tab) == "Your shot to set, Try 1 of 3" and ruling(tab) == ""
  expect tab.address() == "/" and tab.stored(:tab, "game") is none
}
