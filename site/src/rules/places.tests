// Saved games and links depend on what each shot does. Between them, these baskets touch every
// surface of every skyline. test/every_shot.stet pins all of the other shots.
import ./recording { Recording }
import ./shot { Shot, Side }

// Each basket is a roof, an angle, a strength and a spin, and then the tick when it drops in and
// the route that it takes. The tick shows a change that's too small to alter the route.
fn expect_tour(place: Place, baskets: [(Side, Int, Int, Int, Int, Str)]) {
  var touched = Set<Int>()
  for (side, angle, strength, spin, tick, route) in baskets {
    flight = Recording(place, side, Shot { angle, strength, spin })
    expect place.skyline().names(flight.route()).join(", ") == route
    expect flight.ending == :basket and flight.last_tick() == tick
    for id in flight.route() { touched.add(id) }
  }

  expect touched.size == place.skyline().surfaces.size
}

test "shots on Bakery Row do what they always have" {
  expect_tour(:bakery_row, [
    (:left, -24, 62, 1, 436, "Pie sign, Chimney, Hotel wall, Backboard"),
    (:left, 90, 89, 10, 1116, "Hotel roof, Theater wall, Water tank, Theater roof"),
    (:right, 10, 57, 2, 1003, "Awning, Soda sign, Laundry roof, Bakery roof"),
    (:right, 25, 58, -7, 1020, "Bakery wall, Awning, Street, Laundry wall"),
  ])
}

test "shots on Neon Heights do what they always have" {
  expect_tour(:neon_heights, [
    (:left, 41, 21, 5, 560, "Cinema roof, Awning, Eat sign, Backboard"),
    (:left, 32, 52, 5, 825, "Noodle sign, Water tank, Arcade roof, Diner wall"),
    (:left, -8, 94, 2, 589, "Diner wall, Cinema wall, Awning, Diner wall"),
    (:right, 83, 24, -9, 899, "Jazz sign, Bank wall, Street, Diner roof"),
    (:right, 94, 50, 4, 1130, "Bank roof, Eat sign, Cinema roof, Arcade wall"),
  ])
}

test "shots on Cannery Docks do what they always have" {
  expect_tour(:cannery_docks, [
    (:left, 5, 18, 10, 1105, "Water tower, Fish sign, Cannery roof, Smokestack"),
    (:left, 93, 76, 6, 1331, "Icehouse roof, Street, Market wall, Awning"),
    (:left, 10, 47, 1, 636, "Awning, Cannery wall, Awning, Market wall"),
    (:right, 92, 5, 5, 880, "Customs roof, Awning, Backboard, Market roof"),
    (:right, 57, 97, -9, 1174, "Icehouse wall, Cannery roof, Smokestack, Customs wall"),
  ])
}
