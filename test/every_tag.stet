// Lays out the numbers of every shot, with a long challenge on the picture as well, and checks that
// there's always room for them. The smaller the picture is, the less room they have.
import parallel
import /site/src/art/tags { Tags }
import /site/src/rules/flight { outcome_of }
import /site/src/rules/places { Place }
import /site/src/rules/recording { Recording }
import /site/src/rules/shot { Shot, Side }

// The shots take turns with these, which run from a small phone on its side to a laptop.
const picture_widths = [185.0, 240.0, 347.0, 880.0]

fn every_shot() -> List<Shot> {
  var shots = List<Shot>()
  for angle in -30..=110 {
    for strength in 1..=100 {
      for spin in -10..=10 { shots.push(Shot { angle, strength, spin }) }
    }
  }

  shots
}

// For each width, the tags of each basket from that roof that has six bounces or seven.
fn long_challenges(place: Place, side: Side, shots: [Shot]) -> List<Tags> {
  var found = List<Tags>()
  for i, outcome in parallel.map(shots, shot => outcome_of(place, side, shot)) {
    if outcome.ending != :basket or outcome.route().size < 6 { continue }
    for picture_width in picture_widths {
      var tags = Tags(place, picture_width)
      tags.add_challenge(Recording(place, side, shots[i]))
      found.push(tags)
    }
  }

  found
}

fn has_room(challenge: Tags, flight: Recording) -> Bool {
  var tags = copy challenge
  tags.add_flight(flight, flight.last_tick(), none)
  tags.all.all(tag => {
    tags.room.encloses(tag.area) and tags.all.count(other => other.area.overlaps(tag.area)) == 1
  })
}

fn main() -> u8 {
  var status: u8 = 0
  shots = every_shot()
  numbers = List.filled_by(shots.size, i => i)
  for place in Place.all {
    for side in Side.all {
      challenges = long_challenges(place, side.other(), shots)
      fits = parallel.map(numbers, i => {
        has_room(challenges[i % challenges.size], Recording(place, side, shots[i]))
      })

      shot = shots[fits.find(false) else continue]
      settings = "{shot.angle}°, {shot.strength}, {shot.spin}"
      Console.print("From the {side.name} of {place.title}, {settings} has no room for a number.")
      status = 1
    }
  }

  status
}
