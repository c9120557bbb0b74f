import ../rules/vector { at }

// This runs from (0, 0) to (40, 20).
const wide = Area { center: at(20.0, 10.0), half: at(20.0, 10.0) }

fn square_at(x: F64, y: F64) -> Area { Area { center: at(x, y), half: at(5.0, 5.0) } }

test "an area that sticks out of another overlaps it, but isn't enclosed" {
  expect wide.encloses(square_at(34.0, 14.0)) and wide.overlaps(square_at(34.0, 14.0))
  for out in [square_at(36.0, 10.0), square_at(20.0, 16.0), square_at(-4.0, -4.0)] {
    expect wide.overlaps(out) and not wide.encloses(out)
  }

  expect not wide.overlaps(square_at(46.0, 10.0)) and not wide.overlaps(square_at(20.0, 26.0))
}

test "a line crosses an area if it clips a corner, but not if it passes by or stops short" {
  expect wide.is_crossed(at(30.0, -8.0), at(50.0, 12.0))
  expect not wide.is_crossed(at(30.0, -12.0), at(50.0, 8.0))
  expect not wide.is_crossed(at(-30.0, 10.0), at(-1.0, 10.0))
}
