import ../rules/shot { Shot }

fn flown(place: Place, side: Side, shot: Shot) -> Tags {
  var tags = Tags(place)
  flight = Recording(place, side, shot)
  tags.add_flight(flight, flight.last_tick(), none)
  tags
}

fn are_apart(a: Area, b: Area) -> Bool {
  (gap, reach) = (a.center - b.center, a.half + b.half)
  gap.x.abs() >= reach.x or gap.y.abs() >= reach.y
}

// The numbers that nothing else is on top of.
fn clear_numbers(tags: Tags) -> List<Int> {
  clear = tags.all.filter(tag => tags.all.count(other => not are_apart(tag.area, other.area)) == 1)
  clear.map(tag => tag.number)
}

test "five bounces on the soda sign, and three after it, each show their number" {
  tags = flown(:bakery_row, :right, Shot { angle: 40, strength: 72, spin: -5 })
  expect clear_numbers(tags) == [1, 2, 3, 4, 5, 6, 7, 8]
}
