import test_tabs { BrowserTab, TestColor, becomes_true, css, wait }
import ./art/tags { Tag, Tags }
import ./helpers { dial_in, open_friends_game, open_saved_game, picture, pixels_a_unit, take_shot }
import ./rules/journal { Journal }
import ./rules/places { Place }
import ./rules/recording { Recording }
import ./rules/samples
import ./rules/shot { Shot }
import ./rules/vector { Vector, at }

with test_tabs

const yellow = (255, 210, 63)
const blue = (79, 216, 255)
const green = (125, 240, 165)
const red = (255, 143, 143)
const ink = (29, 21, 48)
const chalk = (255, 244, 224)

// Whether the picture has that color at a point that's given in the skyline's units.
fn shows(tab: BrowserTab, x: F64, y: F64, color: (Int, Int, Int), layer: Str = picture) -> Bool {
  wait(500ms)
  is_like(tab.color_at(css(layer), x * pixels_a_unit(tab), y * pixels_a_unit(tab)), color)
}

fn is_like(seen: TestColor, color: (Int, Int, Int)) -> Bool {
  (seen.r - color.0).abs() + (seen.g - color.1).abs() + (seen.b - color.2).abs() < 30
}

test "the guide follows the arc of the shot that's dialed in" {
  tab = open_friends_game()

  // From the hands at (138, 230), this goes 410 units a second, and so in 0.4 seconds it goes 164
  // across and drops 72.
  dial_in(tab, Shot { angle: 0, strength: 40, spin: 0 })
  expect shows(tab, 302.0, 302.7, chalk)
  tab.type(css("[aria-label=Strength]"), "60")
  expect not shows(tab, 302.0, 302.7, chalk)
}

test "a challenge lights its own surfaces, until it's over" {
  set_time_limit(2m)
  tab = open_friends_game()
  expect not shows(tab, 783.0, 420.0, yellow)
  take_shot(tab, samples.left_soda_tank)

  // These are on the side of the water tank, and on the hotel's wall.
  expect shows(tab, 783.0, 420.0, yellow) and not shows(tab, 150.0, 400.0, yellow)
  take_shot(tab, samples.right_soda_tank)
  expect not shows(tab, 783.0, 420.0, yellow)
}

test "each skyline has its own sky, and a challenge there lights its own sign" {
  set_time_limit(2m)

  // The points are on the undersides of the noodle sign and the fish sign.
  for (place, sky, (x, y)) in [
    (Place.neon_heights, (7, 10, 38), (436.4, 285.7)),
    (Place.cannery_docks, (31, 79, 138), (567.2, 325.0)),
  ] {
    trick = samples.tricks_on(place)[0]
    journal = Journal {
      place,
      lineup: samples.sunny_and_sky,
      moves: [:shoot(trick.left), :accept(trick.right)],
    }

    tab = open_saved_game(journal)
    expect shows(tab, 500.0, 3.0, sky, layer: ".stage .postcard") and shows(tab, x, y, yellow)
    take_shot(tab, trick.right)
    expect not shows(tab, x, y, yellow)
    tab.close()
  }
}

test "the arrow is in the hands of whoever is shooting" {
  tab = open_friends_game()
  expect shows(tab, 163.0, 205.0, yellow) and not shows(tab, 837.0, 235.0, blue)
  for _ in 0..3 { take_shot(tab, samples.wild) }
  expect shows(tab, 837.0, 235.0, blue) and not shows(tab, 163.0, 205.0, yellow)
}

test "the guide's bounce is green if it's the one that's wanted, and red if it isn't" {
  set_time_limit(2m)

  // This goes straight up from (862, 260), and comes down on the theater's roof at 320.
  straight_up = Shot { angle: 90, strength: 10, spin: 10 }

  // The first challenge has its own number there, so the guide's stands beside it.
  for (challenge, x, y, color) in [
    (samples.left_theater, 838.0, 299.0, green),
    (samples.left_bank, 862.0, 298.0, red),
  ] {
    tab = open_friends_game()
    take_shot(tab, challenge)
    dial_in(tab, straight_up)
    expect shows(tab, x, y, color)
  }
}

// The colors along a stretch of the left player's wild shot, which is longer than a gap in a dashed
// line.
fn along_wild_shot(tab: BrowserTab) -> List<TestColor> {
  wait(500ms)
  points = [(116.1, 172.9), (114.7, 169.6), (113.4, 166.1), (112.0, 162.8)]
  points.map(((x, y)) => tab.color_at(css(picture), x * pixels_a_unit(tab), y * pixels_a_unit(tab)))
}

test "a miss stays on the picture until the turn passes" {
  tab = open_friends_game()
  empty_sky = along_wild_shot(tab)
  take_shot(tab, samples.wild)
  dial_in(tab, samples.left_bank)
  expect along_wild_shot(tab) != empty_sky
  for _ in 0..2 { take_shot(tab, samples.wild) }
  expect along_wild_shot(tab) == empty_sky
}

// Whether the picture has that tag's number, with nothing but its own ground round it.
fn shows_tag(tab: BrowserTab, tag: Tag) -> Bool {
  (ground, figure) = match tag.look {
    :challenge(setter) => (if setter == :left { yellow } else { blue }, ink)
    :plain => (ink, chalk)
    :right => (ink, green)
    :wrong => (ink, red)
  }

  // A pill's number is at its left end, and a step is about a stroke's width.
  (scale, half) = (pixels_a_unit(tab), tag.area.half)
  step = half.y / 7.0
  middle = tag.area.center - at(if tag.name is none { 0.0 } else { half.x - 8.0 * step }, 0.0)
  around = [at(0.0, -4.5), at(0.0, 4.8), at(-4.6, 0.0), at(3.3, -3.3), at(-3.3, 3.3)]
  across = List.filled_by(9, i => at(F64(i - 4) * 0.6, F64(i - 4) * 0.3))
  around.all(offset => is_like(color_of(tab, (middle + offset * step) * scale), ground))
    and across.any(offset => is_like(color_of(tab, (middle + offset * step) * scale), figure))
}

fn color_of(tab: BrowserTab, pixel: Vector) -> TestColor {
  tab.color_at(css(picture), pixel.x, pixel.y)
}

// A wide window, and a phone that's upright or on its side.
const windows = [(1280, 800), (360, 740), (640, 360)]

fn no_tags_yet(tab: BrowserTab) -> Tags {
  Tags(:bakery_row, tab.bounding_box(css(picture)).width.round())
}

test "a challenge's bounce at the setter's feet shows its number while the rival aims" {
  set_time_limit(2m)
  tab = open_friends_game()
  take_shot(tab, samples.left_hotel)
  dial_in(tab, samples.right_soda_tank)
  for (width, height) in windows {
    tab.resize(width, height)
    wait(500ms)
    var tags = no_tags_yet(tab)
    tags.add_challenge(Recording(:bakery_row, :left, samples.left_hotel))
    tags.add_guide(Recording(:bakery_row, :right, samples.right_soda_tank), [2])
    expect tags.all.filter(tag => shows_tag(tab, tag)).map(tag => tag.number) == [1, 1, 2]
  }
}

test "eight close bounces each show their number, which stands on its bounce or is joined to it" {
  set_time_limit(2m)
  shot = Shot { angle: 40, strength: 72, spin: -5 }
  (width, height) = each(windows)
  tab = open_saved_game(Journal {
    place: :bakery_row,
    lineup: samples.sunny_and_sky,
    first: :right,
  })

  tab.resize(width, height)
  dial_in(tab, shot)
  tab.click("Shoot")
  expect becomes_true(20s, () => tab.count(css(".route .ending")) == 1)
  wait(250ms)

  var tags = no_tags_yet(tab)
  flight = Recording(:bakery_row, :right, shot)
  tags.add_flight(flight, flight.last_tick(), none)
  expect tags.all.filter(tag => shows_tag(tab, tag)).map(tag => tag.number)
    == [1, 2, 3, 4, 5, 6, 7, 8]
  for tag in tags.all {
    if tag.area.has(tag.bounce) { continue }

    // This is just past the dot that the line ends in.
    along = tag.area.center - tag.bounce
    on_line = tag.bounce + along / along.length() * 5.0 * tags.zoom
    expect is_like(color_of(tab, on_line * pixels_a_unit(tab)), chalk)
  }
}

test "the scoreboards and the banner keep out of the room that the tags have" {
  set_time_limit(2m)
  tab = open_friends_game()
  take_shot(tab, samples.left_bank)
  for (width, height) in windows[..] + [(560, 320), (320, 568), (820, 1180), (2560, 1440)] {
    tab.resize(width, height)
    room = no_tags_yet(tab).room
    top = tab.bounding_box(css(picture)).y + (room.center.y - room.half.y) * pixels_a_unit(tab)
    boxes = tab.bounding_boxes(css(".score, .banner"))
    expect boxes.size == 3 and boxes.all(box => box.y + box.height <= top)
  }
}
