import test_tabs { BrowserTab, css, open_blank_tab, role }
import ./helpers {
  dial_in, game_with_letters, open_page, open_saved_game, picture, pixels_a_unit, point_at,
  readings, wait_for_turn,
}
import ./rules/journal { Journal, Move }
import ./rules/samples

with test_tabs

test "the dials read back what's set, and stop at their ends" {
  tab = open_page()
  dial_in(tab, Shot { angle: -29, strength: 99, spin: 1 })
  expect readings(tab) == ["-29°", "99", "topspin 1"]
  for button in ["Less angle", "More strength", "Less spin"] { tab.click(button) }
  expect readings(tab) == ["-30°", "100", "none"]
  for button in ["Less angle", "More strength", "Less spin"] { tab.click(button) }
  expect readings(tab) == ["-30°", "100", "backspin 1"]
}

test "the dials are locked while the ball is in the air" {
  set_time_limit(2m)
  tab = open_page()
  tab.click("Shoot")
  expect tab.is_disabled("Shoot") and tab.is_disabled("More angle")
  tab.press_in(css("[aria-label=Spin]"), "right")
  tab.press_in("More angle", "enter")
  expect readings(tab) == ["44°", "58", "topspin 5"] and tab.value(css("[aria-label=Spin]")) == "5"
  wait_for_turn(tab)
  expect tab.is_enabled("More angle")
}

const level = Shot { angle: 0, strength: 10, spin: 0 }

test "the keys work each dial, and Space shoots even after a button was clicked" {
  tab = open_page()
  dial_in(tab, level)
  tab.click(css(picture))
  for key in ["up", "up", "up", "down", "right", "right", "left", "a", "a", "d"] { tab.press(key) }
  expect readings(tab) == ["2°", "11", "backspin 1"]

  tab.click("More angle")
  tab.press("space")
  expect readings(tab)[0] == "3°" and tab.is_disabled("Shoot")
}

test "a slider or a button that has the focus keeps its own keys" {
  tab = open_page()
  dial_in(tab, level)
  tab.press_in(css("[aria-label=Spin]"), "right")
  tab.press_in("More angle", "space")
  expect readings(tab) == ["1°", "10", "topspin 1"] and tab.is_enabled("Shoot")
}

test "holding Space takes one shot" {
  tab = open_page()
  dial_in(tab, samples.wild)
  tab.focus("Shoot")
  tab.key_down("space")
  wait_for_turn(tab)
  tab.key_repeat("space")
  tab.key_up("space")
  expect tab.is_enabled("Shoot")
}

test "dragging on the picture aims, until the pointer is let go" {
  tab = open_page()
  dial_in(tab, level)
  point_at(tab, 400.0, 400.0)
  tab.pointer_down()
  point_at(tab, 400.0, 240.0)
  expect readings(tab) == ["53°", "37", "none"]
  tab.pointer_up()
  point_at(tab, 700.0, 100.0)
  expect readings(tab) == ["53°", "37", "none"] and tab.is_enabled("Shoot")
}

test "from the right roof, a drag to the left is toward the hoop" {
  tab = open_saved_game(Journal {
    place: :bakery_row,
    lineup: samples.sunny_and_sky,
    first: :right,
  })

  dial_in(tab, level)
  point_at(tab, 400.0, 400.0)
  tab.pointer_down()
  point_at(tab, 340.0, 400.0)
  expect readings(tab) == ["0°", "30", "none"]
}

test "a drag that's held through a shot doesn't move the next aim" {
  tab = open_page()
  dial_in(tab, samples.wild)
  point_at(tab, 400.0, 400.0)
  tab.pointer_down()
  tab.press("space")
  wait_for_turn(tab)
  point_at(tab, 700.0, 600.0)
  expect readings(tab) == ["110°", "100", "none"]
}

test "a second finger is ignored, and a touch that's canceled doesn't block the next" {
  tab = open_blank_tab()
  tab.add_touch_screen()
  tab.visit("/")
  dial_in(tab, level)
  tab.finger_down(css(picture), 300.0, 300.0)
  tab.finger_down(css(picture), 500.0, 500.0, finger: 2)
  tab.finger_move(css(picture), 600.0, 100.0, finger: 2)
  expect readings(tab) == ["0°", "10", "none"]

  tab.cancel_touch()
  tab.finger_down(css(picture), 300.0, 300.0)
  tab.finger_move(css(picture), 300.0 + 60.0 * pixels_a_unit(tab), 300.0)
  expect readings(tab) == ["0°", "30", "none"]
}

test "the forecast names the bounces that the guide shows, and not the finish" {
  tab = open_page()
  dial_in(tab, samples.left_soda_tank)
  expect tab.texts(css(".forecast")) == ["Soda sign → Water tank → …"]
  dial_in(tab, samples.left_bank)
  expect tab.texts(css(".forecast")) == ["No bounce in sight"]
}

test "the arrows work the same slider after a shot as before it" {
  tab = open_page()
  dial_in(tab, samples.wild)
  tab.press_in(css("[aria-label=Spin]"), "space")
  wait_for_turn(tab)
  tab.press("left")
  expect readings(tab) == ["110°", "100", "backspin 1"]
}

// This has a challenge on the scorecard and another to match, so it shows all of the controls.
fn open_second_challenge() -> BrowserTab {
  var game = game_with_letters(:bakery_row, 1)
  game.moves.extend(List.filled(3, Move.shoot(samples.wild)))
  game.moves.extend([:shoot(samples.right_swish), :accept(samples.left_swish)])
  open_saved_game(game)
}

fn game_controls() -> List<Text> {
  buttons = ["Shoot", "Watch it again", "Replay challenge 1", "Copy a link to challenge 1"]
  var controls = buttons.map(name => role(:button, name))
  for dial in ["Angle", "Strength", "Spin"] {
    controls.push(css("[aria-label={dial}]"))
    for way in ["Less", "More"] { controls.push("{way} {dial.lower_ascii()}") }
  }

  controls
}

test "every control keeps the focus while a shot is taken" {
  set_time_limit(3m)
  for control in game_controls() {
    tab = open_second_challenge()
    dial_in(tab, samples.wild)
    tab.focus(control)
    tab.fire_event("Shoot", "click")
    expect tab.is_disabled("Shoot")
    wait_for_turn(tab)
    expect tab.is_focused(control)
    tab.close()
  }
}

test "Space shoots after a click, though the rules were opened from the keyboard" {
  tab = open_page()
  tab.press_in("How to play", "enter")
  tab.press("escape")
  tab.click("More angle")
  tab.press("space")
  expect not tab.is_visible("Got it") and tab.is_disabled("Shoot")
}

test "wherever the focus was, the keys play the game after a button is clicked" {
  set_time_limit(3m)
  for control in game_controls() {
    tab = open_second_challenge()
    dial_in(tab, Shot { angle: 45, strength: 40, spin: 0 })
    tab.focus(control)
    tab.click("More strength")
    for key in ["up", "space"] { tab.press(key) }
    expect readings(tab) == ["46°", "41", "none"]
    expect tab.is_disabled(role(:button, "Watch it again"))
    tab.close()
  }
}
