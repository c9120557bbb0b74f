// Flies every setting of the dials, from each roof of each skyline. Saved games and links hold only
// those settings, so if this fails, some of them no longer do what they did. The owner has fixed
// the physics and these skylines, so mend the change, and not the figures.
import crc
import parallel
import /site/src/rules/flight { outcome_of }
import /site/src/rules/places { Place }
import /site/src/rules/shot { Shot, Side }

// The checksum is of every shot's ending and route.
data Census { place: Place, side: Side, baskets: Int = 0, checksum: u32 = 0 }

const expected = [
  Census { place: :bakery_row, side: :left, baskets: 46_863, checksum: 0x62c91b1a },
  Census { place: :bakery_row, side: :right, baskets: 67_076, checksum: 0x2035b5d8 },
  Census { place: :neon_heights, side: :left, baskets: 73_634, checksum: 0x34395982 },
  Census { place: :neon_heights, side: :right, baskets: 85_393, checksum: 0x923c3c28 },
  Census { place: :cannery_docks, side: :left, baskets: 53_437, checksum: 0xd17e185b },
  Census { place: :cannery_docks, side: :right, baskets: 59_818, checksum: 0xa5bed6b3 },
]

// The ends of the dials are written out, since an old link may hold any of these.
fn every_shot() -> List<Shot> {
  var shots = List<Shot>()
  for angle in -30..=110 {
    for strength in 1..=100 {
      for spin in -10..=10 { shots.push(Shot { angle, strength, spin }) }
    }
  }

  shots
}

fn take_census(place: Place, side: Side) -> Census {
  var census = Census { place, side }
  for outcome in parallel.map(every_shot(), shot => outcome_of(place, side, shot)) {
    names = place.skyline().names(outcome.route()).join(", ")
    census.checksum = crc.crc32(census.checksum, "{names}: {outcome.ending.name}\n")
    if outcome.ending == :basket { census.baskets += 1 }
  }

  census
}

fn main() -> u8 {
  var status: u8 = 0
  for place in Place.all {
    for side in Side.all {
      census = take_census(place, side)
      if expected.has(census) { continue }
      figures = "baskets: {census.baskets}, checksum: 0x{census.checksum.hex(8)}"
      Console.print("Shots from the {side.name} of {place.title} have changed, to {figures}.")
      status = 1
    }
  }

  status
}
