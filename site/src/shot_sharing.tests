import test_tabs { BrowserTab, becomes_true, css, wait }
import ./helpers {
  RefusingCopier, heading, is_on, lost_game, names, open_friends_game, open_page, open_saved_game,
  ruling, take_shot, wait_for_turn, written_route,
}
import ./rules/journal { Journal }
import ./rules/lineup { Lineup }
import ./rules/places { Place }
import ./rules/samples
import ./rules/shot { Side }

with test_tabs

test "a challenge can be copied as a link" {
  set_time_limit(2m)
  tab = open_friends_game()
  take_shot(tab, samples.left_bank)
  take_shot(tab, samples.right_bank)
  tab.click("Copy a link to challenge 1")
  expect (tab.copied() else "").ends_with("/?shot=bakery_row.left.2.58.-3")
}

fn copy_soda_tank_link() -> BrowserTab {
  tab = open_friends_game()
  for shot in [samples.left_soda_tank, samples.right_soda_tank] { take_shot(tab, shot) }
  tab.click("Copy a link to challenge 1")
  tab
}

const copied_notice = "Link copied. Whoever opens it has to match this shot."

test "a link that's copied brings a notice, which goes by itself" {
  set_time_limit(2m)
  tab = copy_soda_tank_link()
  expect tab.is_visible(copied_notice)
  wait(15s)
  expect not tab.is_visible(copied_notice)
}

test "a link that the clipboard refuses is shown in a notice, which stays"
    with Copier = RefusingCopier {} {
  set_time_limit(2m)
  tab = copy_soda_tank_link()
  expect not tab.is_visible(copied_notice) and tab.copied() is none
  wait(15s)

  // The × is the notice's button.
  notice = tab.texts(css(".toasts")).join("")
  expect notice.starts_with("Send this link to a friend: http")
  expect notice.ends_with("/?shot=bakery_row.left.44.58.5 ×")
}

// Copies the link to a challenge that was set from that roof, and has a friend open and match it.
fn send_challenge(place: Place, setter: Side, code: Str, route: List<Text>) {
  trick = samples.tricks_on(place)[0]
  (shot, match_of_it) = (trick.from(setter), trick.from(setter.other()))
  sender = open_saved_game(Journal {
    place,
    lineup: samples.sunny_and_sky,
    first: setter,
    moves: [:shoot(shot), :accept(match_of_it), :shoot(match_of_it)],
  })

  sender.click("Copy a link to challenge 1")
  expect (sender.copied() else "").ends_with("/?shot={code}")
  sender.close()

  friend = open_page("/?shot={code}")
  wait_for_turn(friend)
  expect is_on(friend, place) and names(friend)[Int(setter)] == "Your friend"
  expect friend.texts(css(".target li")) == route
  take_shot(friend, match_of_it)
  expect friend.texts(css(".rounds small")) == ["You matched it"]
}

test "a link names the skyline and the roof that its shot came from, and opens there" {
  set_time_limit(3m)
  send_challenge(:neon_heights, :left, "neon_heights.left.57.65.7", ["Noodle sign", "Jazz sign"])
  send_challenge(:cannery_docks, :right, "cannery_docks.right.56.69.-1", [
    "Fish sign", "Water tower",
  ])
}

test "a link opens with its shot to match, which a reload neither loses nor repeats" {
  set_time_limit(2m)
  tab = open_page("/?shot=bakery_row.left.44.58.5")
  expect names(tab) == ["Your friend", "You"] and tab.address() == "/"
  tab.reload()
  wait_for_turn(tab)
  expect tab.texts(css(".target li")) == ["Soda sign", "Water tank"]

  take_shot(tab, samples.wild)
  tab.reload()
  expect heading(tab) == "Your turn to match, Try 2 of 3"
}

test "a link to a shot that misses says so, and leaves the game alone" {
  tab = open_friends_game()
  tab.visit("/?shot=bakery_row.left.110.100.0")
  expect tab.is_visible("That link doesn’t hold a shot that goes in.")
  expect names(tab) == ["Sunny", "Sky"]
}

test "a link to a shot that nothing can match brings in no challenge" {
  set_time_limit(2m)
  tab = open_page("/?shot=neon_heights.right.57.93.10")
  expect becomes_true(2m, () => ruling(tab).starts_with("None of the 296,100 shots"))
  expect written_route(tab) == ["Arcade wall", "In!"]
  expect heading(tab) == "Your friend’s shot to set, Try 1 of 3"

  // The computer then sets a shot of its own, and doesn't go on sending that one.
  wait_for_turn(tab)
  expect heading(tab) == "Your turn to match, Try 1 of 3"
}

test "a link doesn't wipe out the game that's being played" {
  tab = open_saved_game(Journal {
    place: :bakery_row,
    lineup: samples.sunny_and_sky,
    moves: [:shoot(samples.left_bank), :accept(samples.right_bank)],
  })

  tab.visit("/?shot=neon_heights.left.57.65.7")
  expect names(tab) == ["Sunny", "Sky"] and tab.texts(css(".target li")) == ["Backboard"]

  tab.click("Keep my game")
  tab.reload()
  expect tab.address() == "/" and heading(tab) == "Sky’s turn to match, Try 1 of 3"
}

test "the computer waits while a link is asked about, and a yes plays it, even after a reload" {
  set_time_limit(2m)
  tab = open_saved_game(Journal {
    place: :bakery_row,
    lineup: Lineup.against(:rookie),
    moves: [:shoot(samples.left_bank), :accept(samples.right_bank)],
  })

  tab.visit("/?shot=neon_heights.left.57.65.7")
  wait(10s)
  expect heading(tab) == "Pigeon’s turn to match, Try 1 of 3" and written_route(tab) == []

  tab.reload()
  tab.click("Play their shot")
  wait_for_turn(tab)
  expect tab.address() == "/" and tab.texts(css(".target li")) == ["Noodle sign", "Jazz sign"]
}

test "no address changes a game by being opened, however far that game has got" {
  set_time_limit(3m)
  whole = lost_game(:bakery_row)
  codes = [
    "", "bakery_row.left.110.100.0", "bakery_row.left.44.58.5", "cannery_docks.right.56.69.-1",
  ]

  // These end with a miss, a challenge, a letter and a win.
  for played in [1, 5, 8, whole.moves.size] {
    tab = open_saved_game(Journal { ..whole, moves: whole.moves[..played] })
    before = (tab.stored(:tab, "game"), heading(tab))
    for code in codes {
      tab.visit("/?shot={code}")
      wait(1s)
      expect (tab.stored(:tab, "game"), heading(tab)) == before
    }

    tab.close()
  }
}
