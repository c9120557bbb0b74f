import ./flight { outcome_of }
import ./samples

test "what's shown is what the referee rules on" (place: Place, side: Side, shot: Shot) {
  recording = Recording(place, side, shot)
  outcome = outcome_of(place, side, shot)
  expect recording.ending == outcome.ending and recording.route() == outcome.route()
  expect recording.route_by(recording.last_tick()) == outcome.route()
}

test "a surface joins the route at the tick when it's hit" {
  recording = Recording(:bakery_row, :left, samples.left_soda_tank)
  second = recording.bounces[1].tick
  expect recording.route_by(0) == []
  expect recording.route_by(second - 1) == [13]
  expect recording.route_by(second) == [13, 11]
}

test "the guide shows two bounces at most, and never the finish" (
  place: Place,
  side: Side,
  shot: Shot,
) {
  hoop = place.skyline().hoop.center
  recording = Recording(place, side, shot)
  ticks = recording.guide_ticks(hoop)
  expect recording.route_by(ticks).size <= 2
  expect recording.path[..ticks + 1].all(point => point.distance_to(hoop) >= 120.0)
}

test "the guide does show two bounces that are away from the hoop" {
  recording = Recording(:bakery_row, :left, samples.left_soda_tank)
  ticks = recording.guide_ticks(Place.bakery_row.skyline().hoop.center)
  expect recording.route_by(ticks) == [13, 11]
}
