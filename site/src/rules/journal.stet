// What's saved of a game. It has the moves and not the score, and they're put to the referee again
// when it's loaded, so no saved text can bring in a game that breaks the rules.
import json { Json }
import random { Rng }
import ./game { Game }
import ./lineup { Lineup }
import ./places { Place }
import ./shot { Shot, Side }

pub type Move = shoot(Shot) | accept(solution: Shot) | refuse
pub Move is Json

// Which game by link this is, and which of its roofs is played from this browser.
pub data Seat { game_id: Int, roof: Side }
pub Seat is Json

pub data Journal {
  place: Place,
  lineup: Lineup,
  first: Side = :left,

  // In a game from a link to one shot, that shot, which the computer has to begin with.
  opening: Shot? = none,

  // In every game, each shot, and after a new basket what came of its check.
  moves: List<Move> = [],

  // In a game against the computer, where all of its luck comes from. An old save has the default.
  seed: Int = 0,

  // A game by link has this, and no other does.
  seat: Seat? = none,

  // The changes of name that were made in this browser since it last took a link's version of the
  // game. In a game by link, tabs go by this to tell which name is later.
  renames: Int = 0,

  // Marks the game that a newcomer is given, whose dials start on a trick shot.
  is_first_visit: Bool = false,

  // Marks a game that came by link, until a shot of it is taken in this browser.
  is_onlooker: Bool = false,
}

pub Journal is Json

// Only a game by link has a number.
pub fn Journal.game_id(self) -> Int? { @seat?.game_id }

pub fn after_move(before: Game, move: Move) -> Game {
  var game = copy before
  match move {
    :shoot(shot) => _ = game.shoot(shot)
    :accept(solution) => _ = game.settle(solution)
    :refuse => _ = game.settle(none)
  }

  game
}

pub spec fn replayed(start: Game, moves: [Move]) -> Game {
  if moves.is_empty() { return start }
  after_move(replayed(start, moves[..moves.size - 1]), moves[moves.size - 1])
}

pub fn Journal.game(self) -> Game {
  claim result == replayed(Game(@place, @first), @moves)
  claim result.place == @place

  var game = Game(@place, @first)
  for move in @moves { game = after_move(game, move) }

  game
}

pub fn Journal.shots(self) -> List<Shot> {
  @moves.filter_map(move => if move is :shoot(shot) { some(shot) } else { none })
}

// The roof that each shot was taken from.
pub fn Journal.shooters(self) -> List<Side> {
  claim result.size == @shots().size

  var game = Game(@place, @first), sides = List<Side>()
  for move in @moves {
    if move is :shoot(_) { sides.push(game.shooter) }
    game = after_move(game, move)
  }

  sides
}

// The latest shot from that roof, even if it's still in the air.
pub fn Journal.last_shot(self, side: Side) -> Shot? {
  var game = Game(@place, @first), latest: Shot? = none
  for move in @moves {
    if move is :shoot(shot) and game.shooter == side { latest = shot }
    game = after_move(game, move)
  }

  latest
}

// The computer's luck for the shot that's due. It's the same however often it's asked for, and
// changes with each move, even one that costs no try.
pub fn Journal.luck(self) -> Rng { random.stream(@seed, @moves.size) }

pub proof fn reads_back(journal: Journal) {
  claim json.try_decode<Journal>(json.encode(journal)) == journal
}
