import test_tabs { becomes_true, css, wait }
import ./helpers {
  banner, dial_in, heading, is_on, letters, lost_game, miss_every_try, names, open_friends_game,
  open_saved_game, readings, ruling, take_shot, wait_for_turn, written_route,
}
import ./rules/places { Place }
import ./rules/samples
import ./rules/shot { Side }

with test_tabs

// This is the round that README.md has a newcomer play.
test "a basket is written out, checked, and then copied from the other roof" {
  tab = open_friends_game()
  expect heading(tab) == "Sunny’s shot to set, Try 1 of 3"
  dial_in(tab, samples.left_soda_tank)
  tab.click("Shoot")
  expect becomes_true(10s, () => written_route(tab) == ["Soda sign"])
  expect becomes_true(10s, () => heading(tab) == "Can it be matched?")
  expect written_route(tab) == ["Soda sign", "Water tank", "In!"]
  expect tab.is_disabled("Shoot") and tab.count(css(".target")) == 0

  expect becomes_true(2m, () => heading(tab) == "Sky’s turn to match, Try 1 of 3")
  expect ruling(tab) == "Challenge on! 323 of the 296,100 shots from the other roof can match it."
  expect tab.texts(css(".target li")) == ["Soda sign", "Water tank"]

  dial_in(tab, samples.right_soda_tank)
  tab.click("Shoot")
  expect becomes_true(10s, () => tab.texts(css(".target .done")) == ["Soda sign"])
  expect becomes_true(10s, () => ruling(tab) == "A perfect copy, so no letter.")
  expect heading(tab) == "Sky’s shot to set, Try 1 of 3" and letters(tab) == ("", "")
}

test "a shot that nothing can match is no challenge, and costs no try" {
  tab = open_friends_game()
  take_shot(tab, samples.wild)
  expect written_route(tab) == ["Out of bounds"] and ruling(tab) == "No basket."
  take_shot(tab, samples.left_chimney)
  expect written_route(tab) == ["Chimney", "In!"]
  expect ruling(tab).starts_with("None of the 296,100 shots from the other roof can match it")
  expect heading(tab) == "Sunny’s shot to set, Try 2 of 3"
}

test "a basket by the wrong route fails, and the hints lead to the shot that matches" {
  tab = open_friends_game()
  take_shot(tab, samples.left_hotel)
  expect ruling(tab).starts_with("Challenge on! 1 of the") and tab.count(css(".hint")) == 0

  take_shot(tab, samples.right_bank)
  expect ruling(tab) == "Bounce 1 was Backboard, not Hotel roof."
  expect tab.texts(css(".route .wrong")) == ["Backboard"]
  expect tab.texts(css(".hint")) == ["It can be done with topspin 4."]

  take_shot(tab, samples.right_swish)
  expect tab.texts(css(".hint")) == ["It can be done with topspin 4 and strength 100."]
  expect heading(tab) == "Sky’s turn to match, Try 3 of 3"

  // This one rattles the rim, which the shot that it copies didn't.
  take_shot(tab, Shot { angle: 53, strength: 100, spin: 4 })
  expect tab.texts(css(".route .right")) == ["Hotel roof"]
  expect ruling(tab) == "A perfect copy, so no letter." and letters(tab) == ("", "")
}

test "the hints for a shot that has no spin say so" {
  set_time_limit(2m)
  tab = open_friends_game()
  take_shot(tab, Shot { angle: 78, strength: 93, spin: 1 })
  expect tab.texts(css(".target li")) == ["Street", "Soda sign"]
  expect ruling(tab).starts_with("Challenge on! 1 of the")
  for hint in ["It can be done with no spin.", "It can be done with no spin and strength 99."] {
    take_shot(tab, samples.wild)
    expect tab.texts(css(".hint")) == [hint]
  }

  take_shot(tab, Shot { angle: 78, strength: 99, spin: 0 })
  expect ruling(tab) == "A perfect copy, so no letter."
}

test "a dead ball's route says why it's dead, and it costs one try" {
  set_time_limit(2m)
  tab = open_friends_game()
  take_shot(tab, samples.left_slow)
  expect written_route(tab) == [
    "Soda sign", "Laundry roof", "Laundry roof", "Awning", "Water tank", "Awning", "Out of time",
  ]
  expect heading(tab) == "Sunny’s shot to set, Try 2 of 3"

  take_shot(tab, Shot { angle: 90, strength: 10, spin: 0 })
  expect written_route(tab) == List<Text>.filled(8, "Hotel roof") + ["Too many bounces"]
  expect heading(tab) == "Sunny’s shot to set, Try 3 of 3"
}

test "How to play gives the time limit as a player sees it" {
  tab = open_friends_game()
  tab.click("How to play")
  expect tab.has_text(css(".help"), "about ten seconds")
  tab.click("Got it")

  dial_in(tab, samples.left_slow)
  tab.click("Shoot")
  wait(10s)
  expect tab.count(css(".route .ending")) == 0
  wait(1s)
  expect tab.texts(css(".route .ending")) == ["Out of time"] and ruling(tab) == ""
}

test "each player's dials stay as they left them" {
  tab = open_friends_game()
  miss_every_try(tab)
  expect ruling(tab) == "That’s 3 misses, so the turn passes."
  expect readings(tab) == ["45°", "40", "none"]
  take_shot(tab, samples.right_swish)
  expect tab.is_visible("Straight in, touching nothing but the rim.")
  expect readings(tab) == ["110°", "100", "none"]
}

test "pressing Shoot again in mid-air takes no second shot" {
  tab = open_friends_game()
  dial_in(tab, samples.wild)
  tab.double_click("Shoot")
  tab.press("space")
  expect not becomes_true(20s, () => heading(tab) == "Sunny’s shot to set, Try 3 of 3")
  expect heading(tab) == "Sunny’s shot to set, Try 2 of 3"
}

test "each failed challenge earns one letter, and four lose the game" {
  set_time_limit(3m)
  tab = open_friends_game()
  shots = [samples.left_bank, samples.left_swish, samples.left_pie, samples.left_street]
  for i, shot in shots {
    if i > 0 { miss_every_try(tab) }
    take_shot(tab, shot)
    miss_every_try(tab)
    expect letters(tab) == ("", ["R", "RO", "ROO", "ROOF"][i])
    expect ruling(tab).ends_with("Sky earns the letter {["R", "O", "O", "F"][i]}.")
  }

  expect heading(tab) == "Sunny wins!" and tab.is_visible("Sky spells ROOF after 4 challenges.")
  expect not tab.is_visible("Shoot")

  expect banner(tab) == ["Sunny wins!"]
  tab.click("Replay challenge 2")
  expect tab.count(css(".banner")) == 0

  tab.click("Swap roofs and play again")
  expect names(tab) == ["Sky", "Sunny"] and letters(tab) == ("", "")
  expect heading(tab) == "Sky’s shot to set, Try 1 of 3"
}

test "a route that has been set already is turned down, and costs no try" {
  tab = open_friends_game()
  for shot in [samples.left_bank, samples.right_bank, samples.right_bank] { take_shot(tab, shot) }
  expect ruling(tab) == "That route has been set already. It doesn’t cost a try."
  expect heading(tab) == "Sky’s shot to set, Try 1 of 3"
}

// Sets the skyline's first trick, copies it and replays it, reading back its route at each step.
// `matches` came from flying every shot from the other roof to its end.
fn play_round(place: Place, setter: Side, route: List<Text>, matches: Int) {
  (trick, arrows) = (samples.tricks_on(place)[0], route.join(" → "))
  tab = open_friends_game(place)
  if setter == :right { miss_every_try(tab) }
  dial_in(tab, trick.from(setter))
  expect tab.texts(css(".forecast")) == ["{arrows} → …"]
  tab.click("Shoot")
  expect becomes_true(10s, () => written_route(tab) == route[..1])
  wait_for_turn(tab)
  expect written_route(tab) == route + ["In!"] and tab.texts(css(".target li")) == route
  expect ruling(tab).starts_with("Challenge on! {matches} of the 296,100 shots")

  take_shot(tab, samples.wild)
  expect ruling(tab) == "Bounce 1, on {route[0]}, never came."
  take_shot(tab, trick.from(setter.other()))
  expect ruling(tab) == "A perfect copy, so no letter." and tab.texts(css(".route .right")) == route
  expect tab.texts(css(".rounds b")) == [arrows]

  tab.click("Replay challenge 1")
  for caption in ["shot again.", "One way to match it"] {
    expect becomes_true(10s, () => {
      ruling(tab).contains(caption) and written_route(tab) == route + ["In!"]
    })
  }
}

test "a round is played on Neon Heights, set from the right" {
  set_time_limit(2m)
  play_round(:neon_heights, :right, ["Noodle sign", "Jazz sign"], 189)
}

test "a round is played on Cannery Docks, set from the left" {
  set_time_limit(2m)
  play_round(:cannery_docks, :left, ["Fish sign", "Water tower"], 122)
}

test "a rematch is on the same skyline, and outlasts a reload" {
  set_time_limit(2m)
  for place in Place.all {
    tab = open_saved_game(lost_game(place))
    expect heading(tab) == "Sky wins!" and letters(tab) == ("ROOF", "")
    tab.click("Swap roofs and play again")
    expect is_on(tab, place)
    tab.reload()
    expect is_on(tab, place) and names(tab) == ["Sky", "Sunny"] and letters(tab) == ("", "")
    tab.close()
  }
}
