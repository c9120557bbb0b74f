import json
import test_tabs { BrowserTab, becomes_true, css, wait }
import ./helpers {
  banner, dial_in, heading, letters, lost_game, miss_every_try, names, open_friends_game, open_page,
  open_saved_game, readings, readings_for, reload_into, ruling, saved_game, standing, take_shot,
  wait_for_turn,
}
import ./rules/journal { Journal }
import ./rules/lineup { Lineup }
import ./rules/samples
import ./rules/shot { Shot }

with test_tabs

test "a reload keeps the players, the letters and the challenge, and another tab has its own" {
  set_time_limit(2m)
  tab = open_friends_game()
  take_shot(tab, samples.left_chimney)
  take_shot(tab, samples.left_bank)
  miss_every_try(tab)
  take_shot(tab, samples.right_pie)
  tab.reload()
  expect names(tab) == ["Sunny", "Sky"] and letters(tab) == ("", "R")
  expect heading(tab) == "Sunny’s turn to match, Try 1 of 3"
  expect tab.texts(css(".target li")) == ["Pie sign"]
  expect letters(open_page()) == ("", "")
}

test "a reload in mid-air neither loses a basket nor takes back a miss" {
  set_time_limit(2m)
  tab = open_friends_game()
  dial_in(tab, samples.left_bank)
  tab.click("Shoot")
  tab.reload()
  wait_for_turn(tab)
  expect heading(tab) == "Sky’s turn to match, Try 1 of 3"

  dial_in(tab, samples.wild)
  tab.click("Shoot")
  tab.reload()
  expect heading(tab) == "Sky’s turn to match, Try 2 of 3"
}

test "a reload keeps each person's last shot on their dials" {
  set_time_limit(2m)
  tab = open_friends_game()
  take_shot(tab, samples.left_soda_tank)
  tab.reload()
  expect readings(tab) == ["45°", "40", "none"]

  take_shot(tab, samples.right_miss)
  tab.click("More angle")
  tab.reload()
  expect heading(tab) == "Sky’s turn to match, Try 2 of 3"
  expect readings(tab) == ["30°", "60", "backspin 3"]

  take_shot(tab, samples.right_soda_tank)
  miss_every_try(tab)
  expect heading(tab) == "Sunny’s shot to set, Try 1 of 3"
  expect readings(tab) == ["44°", "58", "topspin 5"]
}

test "a reload before any shot has a newcomer's trick, or a new game's plain aim" {
  tab = open_page()
  tab.reload()
  expect readings(tab) == ["44°", "58", "topspin 5"]

  tab.click("Shoot")
  for button in ["New game", "Start"] { tab.click(button) }
  expect readings(tab) == ["45°", "40", "none"]
  tab.reload()
  expect readings(tab) == ["45°", "40", "none"]
}

fn shooter_of(tab: BrowserTab) -> Int { tab.count(css(".score.side-right.up")) }

test "whatever comes of a shot, a reload or Back gives the same game, with the shooter's last aim" {
  set_time_limit(5m)
  [signs, swish, ..] = samples.tricks_on(:neon_heights)
  bank_wall = Shot { angle: 44, strength: 97, spin: 4 }
  tab = open_friends_game(:neon_heights)
  var last_shots = [Shot { angle: 45, strength: 40, spin: 0 }; 2]
  for (shot, words) in [
    (samples.wild, "No basket"),
    (bank_wall, "it’s no challenge"),
    (signs.left, "Challenge on"),
    (swish.right, "never came"),
    (samples.wild, "never came"),
    (samples.wild, "earns the letter R"),
    (signs.right, "set already"),
    (swish.right, "Challenge on"),
    (swish.left, "A perfect copy"),
    (samples.wild, "No basket"),
    (samples.wild, "No basket"),
    (samples.wild, "the turn passes"),
  ] {
    last_shots[shooter_of(tab)] = shot
    dial_in(tab, shot)
    tab.click("Shoot")
    saved_in_air = tab.stored(:tab, "game")
    wait_for_turn(tab)
    expect ruling(tab).contains(words)
    played = standing(tab)
    expect readings(tab) == readings_for(last_shots[shooter_of(tab)])
    latest = saved_game(tab)
    wake_to(tab, Journal { ..latest, moves: [] })
    wake_to(tab, latest)
    expect standing(tab) == played
    tab.reload()
    expect standing(tab) == played

    tab.store(:tab, "game", saved_in_air, is_heard: false)
    tab.reload()
    wait_for_turn(tab)
    expect standing(tab) == played
  }
}

test "saved text that can't be read gives a new game" {
  tab = open_friends_game()
  tab.store(:tab, "game", `{"place": "atlantis"}`, is_heard: false)
  tab.reload()
  expect heading(tab) == "Your shot to set, Try 1 of 3"
}

test "the game goes on when nothing can be saved" {
  set_time_limit(2m)
  tab = open_friends_game()
  tab.set_storage_full(true)
  take_shot(tab, samples.left_bank)
  expect heading(tab) == "Sky’s turn to match, Try 1 of 3"
}

test "moves that couldn't be saved are saved with the next one that can" {
  set_time_limit(2m)
  tab = open_friends_game()
  tab.set_storage_full(true)
  take_shot(tab, samples.wild)
  tab.set_storage_full(false)
  take_shot(tab, samples.wild)
  tab.reload()
  expect heading(tab) == "Sunny’s shot to set, Try 3 of 3"
}

test "the sound stays off once it's turned off" {
  tab = open_page()
  tab.click("Turn sound off")
  tab.reload()
  tab.click("Turn sound on")
  expect tab.is_visible("Turn sound off")
}

test "a newcomer's first press sets a challenge" {
  tab = open_page()
  tab.press("space")
  expect becomes_true(2m, () => heading(tab) == "Pigeon’s turn to match, Try 1 of 3")
  expect banner(tab) == ["Match that!"]
}

test "keys that are pressed over the rules don't reach the game" {
  tab = open_page()
  tab.click("How to play")
  for key in ["up", "space"] { tab.press(key) }
  tab.click("Got it")
  expect readings(tab)[0] == "44°" and tab.is_enabled("Shoot")
}

test "clicking about at random breaks nothing" {
  set_time_limit(3m)
  tab = open_page()
  for _ in 0..12 {
    tab.run_random_steps(10)
    wait(4s)
  }
}

// Back can wake a page that the browser had put aside, after a later one in the same tab has played
// on. It then reads its storage again. A test's tab does that only when it hears of another tab's
// write, so one of those stands in for the waking.
fn wake_to(tab: BrowserTab, latest: Journal) {
  tab.store(:tab, "game", json.encode(latest), is_heard: false)
  tab.store(:local, "game", json.encode(latest))
}

test "a page that Back returns to has the tab's latest game" {
  tab = open_friends_game()
  wake_to(tab, lost_game(:neon_heights))
  expect heading(tab) == "Sky wins!" and letters(tab) == ("ROOF", "")
}

test "whatever a page was doing, it goes on from a newer save just as a reload would" {
  set_time_limit(5m)
  old_game = Journal { place: :bakery_row, lineup: samples.sunny_and_sky }
  new_game = Journal { place: :cannery_docks, lineup: samples.sunny_and_sky }
  shot = samples.tricks_on(:cannery_docks)[1].left
  computer_first = Lineup.against(:rookie).swapped()

  // The page has a ball in the air, a basket to check, or the computer's hand on the dials.
  for (stale, sign, latest) in [
    (old_game, "Soda sign", new_game),
    (
      Journal { ..old_game, moves: [:shoot(samples.left_bank)] },
      "Can it be matched?",
      Journal { ..new_game, moves: [:shoot(shot)] },
    ),
    (
      Journal { ..old_game, lineup: computer_first, opening: samples.left_bank },
      "backspin 3",
      Journal { ..new_game, lineup: computer_first, opening: shot },
    ),
  ] {
    tab = open_saved_game(stale)
    if tab.is_enabled("Shoot") {
      dial_in(tab, samples.left_soda_tank)
      tab.click("Shoot")
    }

    expect becomes_true(10s, () => tab.texts(css(".route li, .turn h2, .reading")).has(sign))
    wake_to(tab, latest)
    wait_for_turn(tab)
    went_on = (standing(tab), ruling(tab), tab.stored(:tab, "game"))

    reload_into(tab, latest)
    wait_for_turn(tab)
    expect went_on == (standing(tab), ruling(tab), tab.stored(:tab, "game"))
    tab.close()
  }
}
