import ./vector { at }

const up = at(0.0, -1.0)

fn dropped_with(spin: F64) -> Ball {
  var ball = Ball { position: Vector {}, velocity: at(0.0, 500.0), spin }
  _ = ball.bounce(up, 0.8)
  ball
}

test "a ball with no spin comes straight back, a little slower" {
  expect dropped_with(0.0).velocity == at(0.0, -400.0)
}

test "spin turns into a sideways kick, and the ball comes away spinning the other way" {
  clockwise = dropped_with(500.0)
  expect clockwise.velocity.x.is_near(340.0, 0.001) and clockwise.spin.is_near(-10.0, 0.001)
  expect dropped_with(-500.0).velocity.x.is_near(-340.0, 0.001)
}

test "backspin sends a ball back the way it came" {
  var ball = Ball { position: Vector {}, velocity: at(200.0, 500.0), spin: -600.0 }
  _ = ball.bounce(up, 0.8)
  expect ball.velocity.x < -200.0
}

test "a graze hardly kicks, and a ball that's leaving isn't touched" {
  var ball = Ball { position: Vector {}, velocity: at(300.0, 2.0), spin: -600.0 }
  expect ball.bounce(up, 0.8) == 2.0
  expect 290.0 < ball.velocity.x < 300.0

  leaving = ball
  expect ball.bounce(up, 0.8) == 0.0
  expect ball == leaving
}

fn energy(ball: Ball) -> F64 {
  ball.velocity.dot(ball.velocity) + inertia * ball.spin * ball.spin
}

test "no bounce adds energy, or leaves the ball heading inward" (
  across: i16,
  down: i16,
  spin: i16,
  degrees: u16,
) {
  normal = up.turned(F64(degrees % 360).to_radians())
  var ball = Ball { position: Vector {}, velocity: at(F64(across), F64(down)), spin: F64(spin) }
  before = energy(ball)
  _ = ball.bounce(normal, 0.8)
  expect energy(ball) <= before * 1.000001
  expect ball.velocity.dot(normal) >= -0.000001
}
