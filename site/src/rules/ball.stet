// How the ball flies and bounces. Lengths are in the skyline's units, and times are in seconds.
import ./vector { Vector }

pub const radius = 11.0
pub const gravity = 900.0

// The ball moves in fixed ticks, so a shot does the same thing every time, on any screen.
pub const ticks_a_second = 240
pub const tick_seconds = 1.0 / F64(ticks_a_second)

// A hollow ball's moment of inertia, as a share of its mass times its radius squared.
const inertia = 2.0 / 3.0

// An ordinary ball's skin slides or stops on what it hits. This one's grips and springs back, with
// this share of the speed that it landed with, which is where the kicks come from.
const grip = 0.7

// A graze presses too lightly for a full kick.
const friction = 1.5

// `spin` is how fast the skin moves round the center, and is positive when it's clockwise.
pub data Ball { position: Vector, velocity: Vector, spin: F64 }

pub fn Ball.fall(edit self) {
  @velocity.y += gravity * tick_seconds
  @position.x += @velocity.x * tick_seconds
  @position.y += @velocity.y * tick_seconds
}

// Bounces off something that faces along the unit vector `normal`, and gives back `springiness` of
// the speed that the ball hit it with. Returns that speed, which is 0 if the ball was leaving.
pub fn Ball.bounce(edit self, normal: Vector, springiness: F64) -> F64 {
  impact = -@velocity.dot(normal)
  if impact <= 0.0 { return 0.0 }
  push = (1.0 + springiness) * impact

  // A ball that spins clockwise rolls along `forward` without slipping.
  forward = normal.quarter_turn()
  slip = @spin - @velocity.dot(forward)
  full_kick = (1.0 + grip) * slip * inertia / (1.0 + inertia)
  kick = full_kick.clamp(-friction * push, friction * push)

  @velocity += normal * push + forward * kick
  @spin -= kick / inertia
  impact
}
