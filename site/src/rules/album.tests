import ./journal { Move, Seat }
import ./ledger { Ledger }
import ./lineup { Lineup, Player }
import ./samples { left_bank, left_chimney, wild }
import ./shot { Shot }

fn game_of(shots: [Shot], game_id: Int = 7) -> Journal {
  Journal {
    place: :bakery_row,
    lineup: Lineup { left: Player { name: "Ann" }, right: Player { name: "Zoë" } },
    moves: shots.map(shot => Move.shoot(shot)),
    seat: Seat { game_id, roof: :left },
  }
}

test "a version moves a game on only if it has every shot that's been seen, and more" {
  seen = game_of([wild, left_chimney])
  expect news_in(game_of([wild, left_chimney, wild]), seen) == :moves_on
  expect news_in(seen, seen) == :nothing_new and news_in(game_of([wild]), seen) == :nothing_new
  expect news_in(Journal { ..seen, moves: seen.moves + [Move.refuse] }, seen) == :nothing_new
  for shots in [[left_bank][..], [wild, left_bank][..], [wild, left_bank, wild][..]] {
    expect news_in(game_of(shots), seen) == :differs
  }
}

test "the same shots are another version if a name, the skyline or the first setter has changed" {
  (seen, longer) = (game_of([wild]), game_of([wild, wild]))
  expect news_in(Journal { ..longer, lineup: seen.lineup.swapped() }, seen) == :differs
  expect news_in(Journal { ..longer, place: :neon_heights }, seen) == :differs
  expect news_in(Journal { ..longer, first: :right }, seen) == :differs
}

fn named(journal: Journal, left: Str, right: Str, renames: Int = 0) -> Journal {
  lineup = Lineup { left: Player { name: left }, right: Player { name: right } }
  Journal { ..journal, lineup, renames }
}

fn after_misses(count: Int) -> Journal { game_of(List.filled(count, wild)) }

test "a link may rename a player who has taken one of its new shots, and nobody else" {
  sent = after_misses(3)
  reply = named(after_misses(6), "Ann", "Zo")
  expect news_in(reply, sent) == :moves_on and news_in(sent, reply) == :nothing_new
  expect news_in(named(after_misses(9), "Annie", "Zo"), sent) == :moves_on
  expect news_in(named(after_misses(6), "Annie", "Zo"), sent) == :differs
  expect news_in(named(after_misses(6), "Ann", "Z"), reply) == :differs
}

test "of two versions with the same shots, the one that was renamed later is news" {
  link = after_misses(6)
  versions = [
    copy link,
    named(link, "Annie", "Zoë", renames: 1),
    named(link, "Ann", "Zoë", renames: 2),
  ]
  for i, version in versions {
    for j, seen in versions {
      expect news_in(version, seen) == (if i > j { :renamed } else { :nothing_new })
    }
  }

  expect news_in(named(link, "Ann", "Zo", renames: 1), link) == :differs
}

test "a change of name is remembered, and neither an old version nor the count holds a game back" {
  renamed = named(after_misses(1), "Annie", "Zoë", renames: 1)
  var album = Album()
  for journal in [after_misses(1), copy renamed, after_misses(1)] { album.record(journal) }
  expect album.find(7) == renamed

  reply = named(after_misses(6), "Annie", "Zo")
  for journal in [copy reply, renamed] { album.record(journal) }
  expect album.find(7) == reply
}

test "a ruling is added to a game, and a version that hasn't had it yet doesn't take it off" {
  in_air = game_of([left_chimney])
  settled = Journal { ..in_air, moves: in_air.moves + [Move.refuse] }
  var album = Album()
  for journal in [in_air, settled, in_air] { album.record(journal) }
  expect album.find(7) == settled
}

fn looked_at(misses: Int, roof: Side) -> Journal {
  Journal { ..after_misses(misses), seat: Seat { game_id: 7, roof }, is_onlooker: true }
}

test "an onlooker's roof goes with a link that has more shots, and a player's stays" {
  (first, second) = (looked_at(3, :right), looked_at(6, :left))
  expect news_in(second, first) == :moves_on and news_in(first, second) == :nothing_new
  var album = Album()
  for journal in [copy first, copy second, copy first] { album.record(journal) }
  expect album.find(7) == second

  played = after_misses(7)
  for journal in [copy played, looked_at(9, :right)] { album.record(journal) }
  expect album.find(7) == played
  album.overwrite(first)
  expect album.find(7) == after_misses(3)
}

test "only a game by link is remembered, and only from its first shot" {
  var album = Album()
  album.record(game_of([]))
  album.record(Journal { ..game_of([wild]), seat: none })
  expect album == Album()
}

test "a name that's changed before any shot is kept apart, for 20 games, until that shot" {
  var album = Album()
  album.record(game_of([wild], game_id: 0))
  for game_id in 1..=21 {
    for (name, renames) in [("Annie", 2), ("Nan", 1), ("Ann", 0)] {
      album.record(named(game_of([], game_id: game_id), name, "Zoë", renames: renames))
    }
  }

  expect album.games == [game_of([wild], game_id: 0)] and album.latest(1) is none
  expect album.latest(2)?.lineup.left.name == "Annie"
  album.record(game_of([wild], game_id: 2))
  expect album.latest(2) == game_of([wild], game_id: 2) and album.unplayed.size == 19
}

test "the 21st game pushes out the one that was played longest ago" {
  var album = Album()
  for game_id in 1..=20 { album.record(game_of([wild], game_id: game_id)) }
  album.record(game_of([wild, wild], game_id: 1))
  album.record(game_of([wild], game_id: 2))
  album.record(game_of([wild], game_id: 21))
  for game_id in 1..=21 { expect (album.find(game_id) is none) == (game_id == 2) }
}

test "copying a link doesn't count as playing, and links are forgotten with their games" {
  var album = Album()
  for game_id in 1..=20 { album.record(game_of([wild], game_id: game_id)) }
  album.note_link(1)
  expect album.has_link(game_of([wild], game_id: 1)) and not album.has_link(game_of([wild]))
  album.record(game_of([wild], game_id: 21))
  album.note_link(21)
  expect album.find(1) is none and album.linked == [21]
}

type GameNumber = Int where 0 <= it < 3
data Step { game_id: GameNumber, baskets: List<Bool>, is_agreed: Bool }

test "an album agrees with a plain list of each game's shots" (steps: List<Step>) {
  var album = Album(), model = List.filled(3, List<Shot>())
  for step in steps {
    shots = step.baskets.map(is_basket => if is_basket { left_bank } else { wild })
    journal = game_of(shots, game_id: step.game_id)
    if step.is_agreed { album.overwrite(journal) } else { album.record(journal) }
    if step.is_agreed or shots.starts_with(model[step.game_id]) { model[step.game_id] = shots }
    for game_id, known in model { expect (album.find(game_id)?.shots() else []) == known }
    expect json.try_decode<Album>(json.encode(album)) == album
  }
}

type Play = miss | rename(Text)

// Every pair of versions is compared, so a long game would be slow.
type Plays = List<Play> where it.size <= 24

// The version that a link gives to whoever has that roof.
fn by_link(journal: Journal, roof: Side) -> Journal {
  Journal { ..journal, seat: Seat { game_id: 7, roof }, renames: 0 }
}

test "however names change in an honest game, no version differs, and the later one wins" (
  plays: Plays,
) {
  set_time_limit(2m)
  var ledger = Ledger(game_of([]))
  var versions: [List<Journal>; 2] = [[game_of([])], []]
  for play in plays {
    (side, before) = (ledger.game.shooter, copy ledger.journal)
    match play {
      :miss => {
        ledger.launch(wild)
        _ = ledger.land()
      }
      :rename(name) => ledger.rename(side, name)
    }

    if ledger.journal != before { versions[Int(side)].push(ledger.journal) }
    if ledger.game.shooter == side { continue }

    // The sender's own link is no news to them.
    expect news_in(by_link(ledger.journal, side), ledger.journal) == :nothing_new
    ledger = Ledger(by_link(ledger.journal, side.other()))
    versions[Int(side.other())].push(ledger.journal)
  }

  for history in versions {
    for i, later in history {
      for earlier in history[..i] {
        expect news_in(later, earlier) is :moves_on | :renamed
        expect news_in(earlier, later) == :nothing_new
      }
    }
  }
}
