import ./report { Ruling }
import ./route { Route }

fn fault_of(route: Route, wanted: Route) -> Text {
  ruling = Ruling.verdict(:not_a_copy)
  report = Report { shooter: :left, route, ending: :dead_ball, wanted, ruling }
  fault(report, Game(:bakery_row, :left).place.skyline())
}

test "a failed copy is told where it first went wrong" {
  expect fault_of([13, 0, 1], [13, 11]) == "Bounce 2 was Street, not Water tank."
  expect fault_of([13, 11, 1], [13, 11]) == "Bounce 3, on Backboard, was one too many."
  expect fault_of([], [13, 11]) == "Bounce 1, on Soda sign, never came."
  expect fault_of([13, 11], [13, 11]) == "The route was right, but the ball didn’t drop in."
}

fn ending_of(side: Side, shot: Shot) -> (Int, Int, Text) {
  flight = Recording(:bakery_row, side, shot)
  (flight.route().size, flight.last_tick(), ending(flight.ending, flight.route()))
}

test "seven bounces aren't too many, and an eighth is, even at the last moment" {
  expect ending_of(:left, Shot { angle: -24, strength: 17, spin: 7 }) == (7, 2160, "Out of time")
  expect ending_of(:right, Shot { angle: 94, strength: 82, spin: 6 })
    == (8, 2160, "Too many bounces")
}
