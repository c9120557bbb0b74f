test "a press that doesn't move leaves the aim alone" (shot: Shot, side: Side) {
  expect shot.dragged(side, Vector {}) == shot
}

const level = Shot { angle: 0, strength: 10, spin: 4 }

test "dragging toward the hoop adds strength, from either side" {
  expect level.dragged(:left, at(30.0, 0.0)) == Shot { ..level, strength: 20 }
  expect level.dragged(:right, at(-30.0, 0.0)) == Shot { ..level, strength: 20 }
}

test "dragging up raises the angle" {
  // The arrow is 120 long, so this makes a triangle of 120, 160 and 200.
  expect level.dragged(:left, at(0.0, -160.0)) == Shot { angle: 53, strength: 37, spin: 4 }
}

test "dragging past an end stops at the nearer one" {
  expect level.dragged(:left, at(-120.0, 500.0)).angle == -30
  expect level.dragged(:left, at(-900.0, 20.0)) == Shot { angle: 110, strength: 100, spin: 4 }
}

test "turning the dials toward a shot ends exactly on it" (from: Shot, to: Shot) {
  expect from.toward(to, 0.0) == from and from.toward(to, 1.0) == to
}
