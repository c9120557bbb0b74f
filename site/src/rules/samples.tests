// Shots and games that the tests share. A shot with a name of its own is on Bakery Row.
import ./journal { Journal, Move, Seat }
import ./lineup { Lineup, Player }
import ./places { Place }
import ./shot { Shot, Side }

pub const left_swish = Shot { angle: 15, strength: 45, spin: -2 }
pub const right_swish = Shot { angle: 49, strength: 35, spin: 1 }

// Off the backboard. The one from the right touches the rim as well.
pub const left_bank = Shot { angle: 2, strength: 58, spin: -3 }
pub const right_bank = Shot { angle: 23, strength: 30, spin: 3 }

// Off the soda sign, and then the water tank.
pub const left_soda_tank = Shot { angle: 44, strength: 58, spin: 5 }
pub const right_soda_tank = Shot { angle: 44, strength: 60, spin: -3 }

pub const left_street = Shot { angle: 57, strength: 43, spin: 0 }
pub const left_pie = Shot { angle: 4, strength: 42, spin: 7 }
pub const right_pie = Shot { angle: 12, strength: 80, spin: -2 }
pub const right_street = Shot { angle: 28, strength: 39, spin: -5 }
pub const right_laundry = Shot { angle: 21, strength: 25, spin: -8 }

// This bounces about the roofs, and never goes in.
pub const right_miss = Shot { angle: 30, strength: 60, spin: -3 }

// Off the chimney alone, which can't be done from the right.
pub const left_chimney = Shot { angle: 54, strength: 7, spin: 5 }

// Off the hotel's roof, which just one shot from the right repeats.
pub const left_hotel = Shot { angle: 99, strength: 2, spin: 8 }
pub const right_hotel = Shot { angle: 53, strength: 100, spin: 4 }

pub const left_theater = Shot { angle: 41, strength: 95, spin: -8 }

// This is still flying, with a bounce to spare, when its time runs out.
pub const left_slow = Shot { angle: 73, strength: 97, spin: 3 }

// This flies out of town, from either side of any skyline.
pub const wild = Shot { angle: 110, strength: 100, spin: 0 }

// A basket from each roof, by the same route.
pub data Trick { left: Shot, right: Shot }

pub fn Trick.from(self, side: Side) -> Shot {
  if side == :left { @left } else { @right }
}

fn trick(left: (Int, Int, Int), right: (Int, Int, Int)) -> Trick {
  Trick {
    left: Shot { angle: left.0, strength: left.1, spin: left.2 },
    right: Shot { angle: right.0, strength: right.1, spin: right.2 },
  }
}

// Four different routes, which is enough to finish a game.
pub fn tricks_on(place: Place) -> [Trick; 4] {
  match place {
    :bakery_row => [
      Trick { left: left_soda_tank, right: right_soda_tank },
      Trick { left: left_swish, right: right_swish },
      Trick { left: left_bank, right: right_bank },
      Trick { left: left_street, right: right_street },
    ]
    :neon_heights => [
      trick((57, 65, 7), (19, 65, -1)),    // Noodle sign, Jazz sign
      trick((17, 31, 5), (-12, 52, -4)),   // Straight in
      trick((-7, 45, -2), (-11, 64, -5)),  // Backboard
      trick((-7, 56, -6), (43, 28, 0)),    // Street
    ]
    :cannery_docks => [
      trick((22, 93, -9), (56, 69, -1)),  // Fish sign, Water tower
      trick((46, 37, 0), (-11, 61, 2)),   // Straight in
      trick((30, 36, 0), (-11, 76, -8)),  // Backboard
      trick((27, 38, -4), (23, 26, -1)),  // Street
    ]
  }
}

pub const sunny_and_sky = Lineup { left: Player { name: "Sunny" }, right: Player { name: "Sky" } }
pub const ann_and_zoe = Lineup { left: Player { name: "Ann" }, right: Player { name: "Zoë" } }

// A game by link as Ann has it, with no rulings on its baskets.
pub fn game_of(shots: [Shot], game_id: Int = 7) -> Journal {
  Journal {
    place: :bakery_row,
    lineup: ann_and_zoe,
    moves: shots.map(shot => Move.shoot(shot)),
    seat: Seat { game_id, roof: :left },
  }
}

pub fn named(journal: Journal, left: Str, right: Str, renames: Int = 0) -> Journal {
  lineup = Lineup { left: Player { name: left }, right: Player { name: right } }
  Journal { ..journal, lineup, renames }
}

pub fn after_misses(count: Int) -> Journal { game_of(List.filled(count, wild)) }
