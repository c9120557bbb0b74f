import ./prop { Building }
import ./skyline { Hoop }
import ./vector { at }

fn flown(skyline: Skyline, side: Side, shot: Shot) -> Flight {
  var flight = Flight(skyline, side, shot)
  while flight.ending is none { flight.advance(skyline) }
  flight
}

// A bare street. The left player's hands are at (116, 540), and the hoop is wherever it's wanted.
fn street_with_hoop(x: F64, y: F64) -> Skyline {
  Skyline([], Hoop { center: at(x, y), board_side: :right }, at(100.0, 600.0), at(900.0, 600.0))
}

// This leaves at 670 units a second, so it's back at its starting height 670² sin(120°) / 900 = 432
// units away, and its peak is (670 sin(60°))² / 1800 = 187 units up.
const lob = Shot { angle: 60, strength: 80, spin: 0 }

test "a lob drops cleanly through a hoop that's where the textbook says it lands" {
  flight = flown(street_with_hoop(548.0, 540.0), :left, lob)
  expect flight.ending == :basket and flight.bounces.is_empty()
  expect flight.ball.position.x.is_near(548.0, 2.0)
}

test "a longer lob comes off the backboard" {
  flight = flown(street_with_hoop(495.0, 540.0), :left, lob)
  expect flight.bounces[0].touch == :surface(1)
}

test "a ball that comes up through the hoop isn't a basket" {
  flight = flown(street_with_hoop(116.0, 450.0), :left, Shot { ..lob, angle: 90 })
  expect flight.ending == :up_through_hoop
}

test "topspin kicks toward the hoop and backspin away, from either side" (side: Side) {
  for spin in [-6, 6] {
    skyline = street_with_hoop(500.0, 100.0)
    flight = flown(skyline, side, Shot { angle: 90, strength: 10, spin })
    drift = flight.ball.position.x - flight.bounces[0].point.x
    expect (drift * side.facing).sign() == F64(spin).sign()
  }
}

test "each bounce on the same surface is listed, and one too many is a dead ball" {
  flight = flown(street_with_hoop(500.0, 100.0), :left, Shot { angle: 90, strength: 30, spin: 0 })
  expect flight.ending == :dead_ball
  expect flight.bounces.map(bounce => bounce.touch) == List.filled(8, Touch.surface(0))
}

test "rolling down a roof is one touch" {
  // The roof is just under the ball, which starts along it.
  slope = Building { name: "Ramp", roofline: [at(100.0, 544.4), at(300.0, 659.9)], color: "gray" }
  hoop = Hoop { center: at(500.0, 100.0), board_side: :right }
  skyline = Skyline([:building(slope)], hoop, at(100.0, 600.0), at(900.0, 600.0))
  var flight = Flight(skyline, :left, Shot { angle: -30, strength: 1, spin: 2 })
  while flight.ball.position.x < 290.0 { flight.advance(skyline) }
  expect flight.bounces.map(bounce => bounce.touch) == [:surface(2)]
}

// Each tick at which a shot from the left of Neon Heights meets something, listed or not.
fn contacts_of(shot: Shot) -> List<Text> {
  skyline = Place.neon_heights.skyline()
  var flight = Flight(skyline, :left, shot), contacts = List<Text>()
  while flight.ending is none {
    var falling = copy flight.ball
    falling.fall()
    flight.advance(skyline)
    contact = skyline.contact_at(falling.position) else continue
    contacts.push(match contact.touch {
      :rim => "{flight.tick} rim"
      :surface(id) => "{flight.tick} {skyline.surfaces[id].name}"
    })
  }

  contacts
}

fn listed_for(shot: Shot) -> List<Text> {
  Place.neon_heights.skyline().names(outcome_of(:neon_heights, :left, shot).route())
}

test "a second hit within a tenth of a second isn't listed, however hard it is" {
  // This glances off the dome, and then bounces hard off the flat of the same roof.
  shot = Shot { angle: -30, strength: 67, spin: -4 }
  expect contacts_of(shot) == ["91 Cinema roof", "104 Cinema roof"]
  expect listed_for(shot) == ["Cinema roof"]
}

test "two hits that are a tenth of a second apart are one touch, and a tick more makes them two" {
  expect ticks_a_second == 240

  within = Shot { angle: -2, strength: 26, spin: -7 }
  expect contacts_of(within) == ["151 Cinema roof", "175 Cinema roof"]
  expect listed_for(within) == ["Cinema roof"]

  beyond = Shot { angle: -4, strength: 27, spin: -7 }
  expect contacts_of(beyond) == ["147 Cinema roof", "172 Cinema roof"]
  expect listed_for(beyond) == ["Cinema roof", "Cinema roof"]
}

test "the tenth of a second starts again at each hit, even one that isn't listed" {
  shot = Shot { angle: 63, strength: 45, spin: 7 }
  expect contacts_of(shot)[2..] == ["603 Eat sign", "626 Eat sign", "644 Eat sign"]
  expect listed_for(shot) == ["Cinema roof", "Jazz sign", "Eat sign"]
}

test "a touch of the rim between two quick hits leaves them one" {
  shot = Shot { angle: 3, strength: 37, spin: -4 }
  expect contacts_of(shot)[2..5] == ["382 Backboard", "389 rim", "402 Backboard"]
  expect listed_for(shot) == ["Backboard"]
}

test "a touch of another surface between two quick hits makes them two" {
  shot = Shot { angle: 93, strength: 79, spin: -10 }
  expect contacts_of(shot) == ["370 Arcade roof", "378 Water tank", "388 Arcade roof"]
  expect listed_for(shot) == ["Arcade roof", "Water tank", "Arcade roof"]
}

test "a ball is dead after nine seconds, whether it creeps or rolls" {
  flat = Building { name: "Flat", roofline: [at(0.0, 551.0), at(1000.0, 551.0)], color: "gray" }
  hoop = Hoop { center: at(500.0, 100.0), board_side: :right }
  skyline = Skyline([:building(flat)], hoop, at(100.0, 600.0), at(900.0, 600.0))

  creeping = flown(skyline, :left, Shot { angle: 0, strength: 1, spin: -3 })
  expect creeping.ending == :dead_ball and creeping.tick == 9 * ticks_a_second
  rolling = flown(skyline, :left, Shot { angle: 0, strength: 1, spin: 0 })
  expect rolling.ending == :dead_ball and rolling.tick == 9 * ticks_a_second
}

fn is_inside(point: Vector, corners: [Vector]) -> Bool {
  crossings = prop.around(corners).count(edge => {
    (from, to) = (edge.from, edge.to)
    (from.y > point.y) != (to.y > point.y)
      and point.x < from.x + (point.y - from.y) / (to.y - from.y) * (to.x - from.x)
  })

  crossings % 2 == 1
}

test "the ball never passes into anything" (place: Place, side: Side, shot: Shot) {
  skyline = place.skyline()
  solids = skyline.props.map(each => each.outline()) + [skyline.hoop.backboard()]
  var flight = Flight(skyline, side, shot)
  while flight.ending is none {
    flight.advance(skyline)
    expect flight.ball.position.y < prop.street_level
    expect not solids.any(solid => is_inside(flight.ball.position, solid))
  }
}

test "a ball that teeters on the rim is left to drop in" {
  outcome = outcome_of(:bakery_row, :left, Shot { angle: 48, strength: 49, spin: -9 })
  expect outcome.touches.last() == :rim and outcome.ending == :basket
}
