import random
import ./places { Place }
import ./samples { left_chimney, left_soda_tank, wild }
import ./search { all_shots }
import ./shot { Shot }

fn link_with(take shots: List<Shot>) -> GameLink {
  GameLink { game_id: 7, place: :bakery_row, first: :left, left_name: "A", right_name: "Z", shots }
}

fn heard(link: GameLink, seen: Journal? = none) -> Journal? {
  var hearing = Hearing(link, seen)
  while not hearing.is_done() { hearing.work(5000) }
  hearing.journal()
}

test "a link's rulings and matches are worked out from its shots" {
  journal = heard(link_with([wild, left_chimney, left_soda_tank])) else panic("it was refused")
  expect journal.seat == Seat { game_id: 7, roof: :right }
  expect journal.moves[..4] == [:shoot(wild), :shoot(left_chimney), :refuse, :shoot(left_soda_tank)]
  expect journal.game().phase is :copying(challenge) and challenge.solution.spin == -3
}

test "a link that stops in the middle of a turn is refused" {
  expect heard(link_with([])) is none
  expect heard(link_with([wild, wild])) is none
  expect heard(link_with([wild, wild, left_chimney])) is none
  expect heard(link_with([wild, wild, wild, wild])) is none
  expect heard(link_with([left_soda_tank, samples.right_soda_tank])) is none
  expect heard(link_with([left_soda_tank, wild, wild, wild])) is none
}

test "the loser's link goes to the winner, and is refused if it has one shot more" {
  set_time_limit(2m)
  misses = List.filled(3, wild)
  shots = samples.tricks_on(:bakery_row).flat_map(trick => misses + [trick.right] + misses)
  journal = heard(link_with(shots)) else panic("it was refused")
  expect journal.game().winner() == :right and journal.seat?.roof == :right
  expect heard(link_with(shots + [wild])) is none
}

test "only the last basket is searched for again in a game that's been seen" {
  link = link_with([left_chimney, left_soda_tank] + List.filled(6, wild) + [samples.left_bank])
  seen = heard(link)
  var hearing = Hearing(link, seen)
  hearing.work(all_shots * 2)
  expect hearing.is_done() and hearing.journal() == seen and hearing.matches == 1581
}

test "the rulings of another version of a game aren't used where it differs" {
  link = link_with([samples.left_bank, wild, wild, wild, samples.right_swish])
  fresh = heard(link) else panic("it was refused")
  refused_at_once = Journal { ..fresh, moves: [:shoot(samples.left_bank), :refuse] }
  for seen in [
    Journal { ..fresh, moves: [:shoot(left_chimney), :refuse] },
    Journal { ..refused_at_once, place: :neon_heights },
    Journal { ..refused_at_once, first: :right },
  ] {
    expect heard(link, seen: seen) == fresh
  }
}

// Plays as one page would, with shots of every kind, until the ball passes or the game ends.
fn play_turn(edit ledger: Ledger, edit rng: random.Rng) {
  (place, side) = (ledger.game.place, ledger.game.shooter)
  while ledger.game.shooter == side and ledger.game.phase != :over {
    ledger.launch(match (rng.below(3), ledger.game.phase) {
      (0, :copying(challenge)) => challenge.solution
      (0, _) => samples.tricks_on(place)[rng.below(4)].from(side)
      else => Shot.nearest(rng.between(-30, 110), rng.between(1, 100), rng.between(-10, 10))
    })

    _ = ledger.land()
    :checking(basket) = ledger.game.phase else continue
    var search = Search(place, side.other(), basket.route)
    while not search.is_done() { search.work(600) }
    _ = ledger.settle(search.most_forgiving())
  }
}

test "after each turn, the link gives the sender's very game, from the other roof" {
  set_time_limit(3m)
  (place, first) = (each(Place.all), each(Side.all))
  lineup = samples.ann_and_zoe
  var ledger = Ledger(Journal { place, lineup, first, seat: Seat { game_id: 7, roof: first } })
  var rng = random.new(2 * Int(place) + Int(first))
  for _ in 0..4 {
    (sender, seen) = (ledger.game.shooter, copy ledger.journal)
    play_turn(edit ledger, edit rng)
    code = GameLink.of(ledger.journal)?.code() else panic("it's a game by link")
    link = GameLink.parse(code) else panic("it was just written")
    seat = Seat { game_id: 7, roof: sender.other() }
    sent = Journal { ..ledger.journal, seat, is_onlooker: true }
    expect heard(link) == sent and heard(link, seen: seen) == sent
  }
}
