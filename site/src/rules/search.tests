import ./flight { outcome_of }
import ./samples

fn searched_from_right(left_shot: Shot) -> Search {
  var search = Search(:bakery_row, :right, outcome_of(:bakery_row, :left, left_shot).route())
  while not search.is_done() { search.work(1000) }
  search
}

// The counts in these tests came from flying all of the shots to their ends, with no shortcuts.
expect all_shots == 296_100

test "it finds the one shot that repeats a route" {
  search = searched_from_right(samples.left_hotel)
  expect search.matches == [samples.right_hotel]
  expect search.most_forgiving() == samples.right_hotel
}

test "it finds nothing when there's nothing to find" {
  expect searched_from_right(samples.left_chimney).most_forgiving() is none
}

test "it counts every match, and picks one that has matches on both sides of it" {
  search = searched_from_right(samples.left_soda_tank)
  expect search.matches.size == 323
  best = search.most_forgiving() else panic("there are matches")
  expect search.matches.has(best.nudged(angle: 1)) and search.matches.has(best.nudged(angle: -1))
}

test "its shortcuts agree with flying each spin to the end" (place: Place, side: Side, shot: Shot) {
  // Most shots miss, so go on from this one to the next that drops in.
  var aims_tried = (shot.angle - lowest_angle) * strengths + shot.strength - least_strength
  var search = Search { place, side, route: [], aims_tried }
  while outcome_of(place, side, Shot { ..search.aim(), spin: shot.spin }).ending != :basket {
    search.aims_tried = (search.aims_tried + 37) % aims
  }

  aim = search.aim()
  search.route = outcome_of(place, side, Shot { ..aim, spin: shot.spin }).route()
  search.work(1)
  spins = List.filled_by(21, i => Shot { ..aim, spin: i - 10 })
  expect search.matches == spins.filter(each => outcome_of(place, side, each).follows(search.route))
}
