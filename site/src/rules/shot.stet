// What a player chooses. The settings are whole numbers, so there are only so many shots, and any
// that the page finds is one that a person can dial in.
import json { Json }
import ./ball { Ball }
import ./vector { Vector, at }

pub const lowest_angle = -30
pub const highest_angle = 110
pub const least_strength = 1
pub const most_strength = 100
pub const most_spin = 10

// Degrees above level, on the side where the hoop is.
pub type Angle = Int where lowest_angle <= it <= highest_angle
pub type Strength = Int where least_strength <= it <= most_strength

// Topspin is positive, and backspin is negative.
pub type Spin = Int where -most_spin <= it <= most_spin

pub data Shot { angle: Angle, strength: Strength, spin: Spin }
pub Shot is Json

// The nearest shot to these settings that the controls allow.
pub fn Shot.nearest(angle: Int, strength: Int, spin: Int) -> Shot {
  Shot {
    angle: angle.clamp(lowest_angle, highest_angle),
    strength: strength.clamp(least_strength, most_strength),
    spin: spin.clamp(-most_spin, most_spin),
  }
}

pub fn Shot.nudged(self, angle: Int = 0, strength: Int = 0, spin: Int = 0) -> Shot {
  Shot.nearest(@angle + angle, @strength + strength, @spin + spin)
}

// The shot that's `share` of the way from this one to the other.
pub fn Shot.toward(self, other: Shot, share: F64) -> Shot {
  @nudged(
    angle: part_of(other.angle - @angle, share),
    strength: part_of(other.strength - @strength, share),
    spin: part_of(other.spin - @spin, share),
  )
}

fn part_of(notches: Int, share: F64) -> Int { (F64(notches) * share).round().to_int_clamped() }

// Each player has the ledge on one side of the hoop. `facing` is the way to the hoop along x.
pub table Side | facing: F64 {
  left         | 1.0
  right        | -1.0
}

pub Side is Json

pub fn Side.other(self) -> Side {
  claim result != self

  if self == :left { :right } else { :left }
}

pub fn Shot.direction(self, side: Side) -> Vector {
  radians = F64(@angle).to_radians()
  at(radians.cos() * side.facing, -radians.sin())
}

pub fn Shot.launch(self, side: Side, hands: Vector) -> Ball {
  Ball {
    position: hands,
    velocity: @direction(side) * (150.0 + 6.5 * F64(@strength)),
    spin: 70.0 * F64(@spin) * side.facing,
  }
}

// A drag moves the tip of an imagined arrow, whose length is the strength. The arrow is long even
// for a soft shot, so that a small move of the hand is a small change of angle.
const arrow_stub = 90.0
const arrow_per_strength = 3.0

pub fn Shot.dragged(self, side: Side, by: Vector) -> Shot {
  tip = @direction(side) * (arrow_stub + arrow_per_strength * F64(@strength)) + by
  degrees = (-tip.y).atan2(tip.x * side.facing).to_degrees()

  // A tip that's behind the player and below them is nearer to the highest angle than the lowest.
  angle = if degrees < -140.0 { degrees + 360.0 } else { degrees }
  strength = (tip.length() - arrow_stub) / arrow_per_strength
  Shot.nearest(angle.round().to_int_clamped(), strength.round().to_int_clamped(), @spin)
}
