import ./journal { Move, Seat }
import ./ledger { Ledger }
import ./samples { after_misses, game_of, left_bank, left_chimney, named, wild }

test "a version moves a game on only if it has every shot that's been seen, and more" {
  seen = game_of([wild, left_chimney])
  expect news_in(game_of([wild, left_chimney, wild]), seen) == :moves_on
  expect news_in(seen, seen) == :nothing_new and news_in(game_of([wild]), seen) == :nothing_new
  expect news_in(Journal { ..seen, moves: seen.moves + [Move.refuse] }, seen) == :nothing_new
  for shots in [[left_bank][..], [wild, left_bank][..], [wild, left_bank, wild][..]] {
    expect news_in(game_of(shots), seen) == :differs
  }
}

test "the same shots are another version if a name, the skyline or the first setter has changed" {
  (seen, longer) = (game_of([wild]), game_of([wild, wild]))
  expect news_in(Journal { ..longer, lineup: seen.lineup.swapped() }, seen) == :differs
  expect news_in(Journal { ..longer, place: :neon_heights }, seen) == :differs
  expect news_in(Journal { ..longer, first: :right }, seen) == :differs
}

test "a link may rename a player who has taken one of its new shots, and nobody else" {
  sent = after_misses(3)
  reply = named(after_misses(6), "Ann", "Zo")
  expect news_in(reply, sent) == :moves_on and news_in(sent, reply) == :nothing_new
  expect news_in(named(after_misses(9), "Annie", "Zo"), sent) == :moves_on
  expect news_in(named(after_misses(6), "Annie", "Zo"), sent) == :differs
  expect news_in(named(after_misses(6), "Ann", "Z"), reply) == :differs
}

test "of two versions with the same shots, the one that was renamed later is news" {
  link = after_misses(6)
  versions = [
    copy link,
    named(link, "Annie", "Zoë", renames: 1),
    named(link, "Ann", "Zoë", renames: 2),
  ]
  for i, version in versions {
    for j, seen in versions {
      expect news_in(version, seen) == (if i > j { :renamed } else { :nothing_new })
    }
  }

  expect news_in(named(link, "Ann", "Zo", renames: 1), link) == :differs
}

type Play = miss | rename(Text)

// Every pair of versions is compared, so a long game would be slow.
type Plays = List<Play> where it.size <= 24

// The version that a link gives to whoever has that roof.
fn by_link(journal: Journal, roof: Side) -> Journal {
  Journal { ..journal, seat: Seat { game_id: 7, roof }, renames: 0 }
}

test "however names change in an honest game, no version differs, and the later one wins" (
  plays: Plays,
) {
  set_time_limit(2m)
  var ledger = Ledger(game_of([]))
  var versions: [List<Journal>; 2] = [[game_of([])], []]
  for play in plays {
    (side, before) = (ledger.game.shooter, copy ledger.journal)
    match play {
      :miss => {
        ledger.launch(wild)
        _ = ledger.land()
      }
      :rename(name) => ledger.rename(side, name)
    }

    if ledger.journal != before { versions[Int(side)].push(ledger.journal) }
    if ledger.game.shooter == side { continue }

    // The sender's own link is no news to them.
    expect news_in(by_link(ledger.journal, side), ledger.journal) == :nothing_new
    ledger = Ledger(by_link(ledger.journal, side.other()))
    versions[Int(side.other())].push(ledger.journal)
  }

  for history in versions {
    for i, later in history {
      for earlier in history[..i] {
        expect news_in(later, earlier) is :moves_on | :renamed
        expect news_in(earlier, later) == :nothing_new
      }
    }
  }
}
