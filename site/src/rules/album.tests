import ./journal { Move, Seat }
import ./samples { after_misses, game_of, left_bank, left_chimney, named, wild }
import ./shot { Shot, Side }
import ./versions { news_in }

test "a change of name is remembered, and neither an old version nor the count holds a game back" {
  renamed = named(after_misses(1), "Annie", "Zoë", renames: 1)
  var album = Album()
  for journal in [after_misses(1), copy renamed, after_misses(1)] { album.record(journal) }
  expect album.find_played(7) == renamed

  reply = named(after_misses(6), "Annie", "Zo")
  for journal in [copy reply, renamed] { album.record(journal) }
  expect album.find_played(7) == reply
}

test "a ruling is added to a game, and a version that hasn't had it yet doesn't take it off" {
  in_air = game_of([left_chimney])
  settled = Journal { ..in_air, moves: in_air.moves + [Move.refuse] }
  var album = Album()
  for journal in [in_air, settled, in_air] { album.record(journal) }
  expect album.find_played(7) == settled
}

fn looked_at(misses: Int, roof: Side) -> Journal {
  Journal { ..after_misses(misses), seat: Seat { game_id: 7, roof }, is_onlooker: true }
}

test "an onlooker's roof goes with a link that has more shots, and a player's stays" {
  (first, second) = (looked_at(3, :right), looked_at(6, :left))
  expect news_in(second, first) == :moves_on and news_in(first, second) == :nothing_new
  var album = Album()
  for journal in [copy first, copy second, copy first] { album.record(journal) }
  expect album.find_played(7) == second

  played = after_misses(7)
  for journal in [copy played, looked_at(9, :right)] { album.record(journal) }
  expect album.find_played(7) == played
  album.overwrite(first)
  expect album.find_played(7) == after_misses(3)
}

test "only a game by link is remembered, and only from its first shot" {
  var album = Album()
  album.record(game_of([]))
  album.record(Journal { ..game_of([wild]), seat: none })
  expect album == Album()
}

test "a name that's changed before any shot is kept apart, for 20 games, until that shot" {
  var album = Album()
  album.record(game_of([wild], game_id: 0))
  for game_id in 1..=21 {
    for (name, renames) in [("Annie", 2), ("Nan", 1), ("Ann", 0)] {
      album.record(named(game_of([], game_id: game_id), name, "Zoë", renames: renames))
    }
  }

  expect album.played == [game_of([wild], game_id: 0)] and album.find_played_or_unplayed(1) is none
  expect album.find_played_or_unplayed(2)?.lineup.left.name == "Annie"
  album.record(game_of([wild], game_id: 2))
  expect album.find_played_or_unplayed(2) == game_of([wild], game_id: 2)
    and album.unplayed.size == 19
}

test "the 21st game pushes out the one that was played longest ago" {
  var album = Album()
  for game_id in 1..=20 { album.record(game_of([wild], game_id: game_id)) }
  album.record(game_of([wild, wild], game_id: 1))
  album.record(game_of([wild], game_id: 2))
  album.record(game_of([wild], game_id: 21))
  for game_id in 1..=21 {
    expect (album.find_played(game_id) is none) == (game_id == 2)
  }
}

test "copying a link doesn't count as playing, and links are forgotten with their games" {
  var album = Album()
  for game_id in 1..=20 { album.record(game_of([wild], game_id: game_id)) }
  album.note_link(1)
  expect album.has_link(game_of([wild], game_id: 1)) and not album.has_link(game_of([wild]))
  album.record(game_of([wild], game_id: 21))
  album.note_link(21)
  expect album.find_played(1) is none and album.linked == [21]
}

type GameNumber = Int where 0 <= it < 3
data Step { game_id: GameNumber, baskets: List<Bool>, is_agreed: Bool }

test "an album agrees with a plain list of each game's shots" (steps: List<Step>) {
  var album = Album(), model = List.filled(3, List<Shot>())
  for step in steps {
    shots = step.baskets.map(is_basket => if is_basket { left_bank } else { wild })
    journal = game_of(shots, game_id: step.game_id)
    if step.is_agreed { album.overwrite(journal) } else { album.record(journal) }
    if step.is_agreed or shots.starts_with(model[step.game_id]) { model[step.game_id] = shots }
    for game_id, known in model {
      expect (album.find_played(game_id)?.shots() else []) == known
    }

    expect json.try_decode<Album>(json.encode(album)) == album
  }
}
