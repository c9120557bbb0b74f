import ../rules/samples
import ../rules/shot { Shot }

fn flown(place: Place, side: Side, shot: Shot, picture_width: Int) -> Tags {
  var tags = Tags(place, F64(picture_width))
  flight = Recording(place, side, shot)
  tags.add_flight(flight, flight.last_tick(), none)
  tags
}

fn are_apart(a: Area, b: Area) -> Bool {
  (gap, reach) = (a.center - b.center, a.half + b.half)
  gap.x.abs() >= reach.x or gap.y.abs() >= reach.y
}

// The numbers that nothing else is on top of.
fn clear_numbers(tags: Tags) -> List<Int> {
  clear = tags.all.filter(tag => tags.all.count(other => not are_apart(tag.area, other.area)) == 1)
  clear.map(tag => tag.number)
}

test "five bounces on the soda sign, and three after it, each show their number" {
  tags = flown(:bakery_row, :right, Shot { angle: 40, strength: 72, spin: -5 }, each(880, 347))
  expect clear_numbers(tags) == [1, 2, 3, 4, 5, 6, 7, 8]
}

test "a tag that has room keeps its name, on a phone too" {
  tags = flown(:bakery_row, :right, samples.right_soda_tank, each(880, 347))
  expect tags.all.map(tag => tag.name else "") == ["Soda sign", "Water tank"]
}

test "a tag stays where it is as the later ones appear" (
  place: Place,
  side: Side,
  shot: Shot,
  picture_width: PictureWidth,
) {
  (flight, whole) = (Recording(place, side, shot), flown(place, side, shot, picture_width))
  for i, step in flight.steps_by(flight.last_tick()) {
    var tags = Tags(place, F64(picture_width))
    tags.add_flight(flight, step.tick, none)
    expect tags.all == whole.all[..i + 1]
  }
}

// In the screen's pixels, from a small phone that's on its side to a large monitor.
type PictureWidth = Int where 185 <= it <= 2400

fn expect_readable(tags: Tags, bounces: [[Bounce]], picture_width: PictureWidth) {
  wanted = bounces.flat_map(steps => List.filled_by(steps.size, i => (i + 1, steps[i].point)))
  expect tags.all.map(tag => (tag.number, tag.bounce)) == wanted
  expect clear_numbers(tags).size == tags.all.size
  text_pixels = text_size * tags.zoom * F64(picture_width) / 1000.0
  expect text_pixels >= if picture_width >= 242 { 10.99 } else { 8.4 }
  skyline = tags.place.skyline()
  for tag in tags.all {
    for point in [skyline.hoop.center, skyline.hands(:left), skyline.hands(:right)] {
      expect are_apart(tag.area, Area { center: point, half: at(radius, 4.0) })
    }

    (top_left, bottom_right) = (tag.area.center - tag.area.half, tag.area.center + tag.area.half)
    expect top_left.x >= 0.0 and top_left.y >= 0.0
    expect bottom_right.x <= 1000.0 and bottom_right.y <= 720.0
  }
}

test "every bounce has a number that can be read, with a challenge up, at any size" (
  place: Place,
  side: Side,
  set: Shot,
  shot: Shot,
  picture_width: PictureWidth,
) {
  (set_shot, flight) = (Recording(place, side.other(), set), Recording(place, side, shot))
  set_steps = set_shot.steps_by(set_shot.last_tick())
  var aiming = Tags(place, F64(picture_width))
  aiming.add_challenge(set_shot)
  var flying = copy aiming

  aiming.add_guide(flight, set_shot.route())
  guided_steps = flight.steps_by(flight.guide_ticks(place.skyline().hoop.center))
  expect_readable(aiming, [set_steps, guided_steps], picture_width)

  flying.add_flight(flight, flight.last_tick(), set_shot.route())
  expect_readable(flying, [set_steps, flight.steps_by(flight.last_tick())], picture_width)
}
