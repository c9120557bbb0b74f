import json
import ./journal { Seat }
import ./lineup { Lineup }
import ./places { Place }
import ./samples
import ./shot { Side }

type TrickNumber = Int where 0 <= it < 4

// `is_found` is whether the search comes up with the trick's other shot.
type Step = miss | play(TrickNumber, is_found: Bool) | copy_it

fn reloaded(ledger: Ledger) -> Ledger {
  Ledger(json.try_decode<Journal>(json.encode(ledger.journal)) else panic("it was just written"))
}

test "a reload at any moment gives back the game that was being played" (
  place: Place,
  first: Side,
  steps: List<Step>,
) {
  set_time_limit(2m)
  tricks = samples.tricks_on(place)
  var ledger = Ledger(Journal { place, lineup: Lineup.against(:rookie), first })
  var last_shots: [Shot?; 2] = [none, none]
  for step in steps {
    if ledger.game.phase == :over { return }
    side = ledger.game.shooter
    ledger.launch(match (step, ledger.game.phase) {
      (:play(number, _), _) => tricks[number].from(side)
      (:copy_it, :copying(challenge)) => challenge.solution
      else => samples.wild
    })

    from_the_air = reloaded(ledger)
    last_shots[Int(side)] = ledger.in_air
    for roof in Side.all {
      expect from_the_air.journal.last_shot(roof) == last_shots[Int(roof)]
    }

    verdict = ledger.land()
    expect from_the_air == ledger

    if verdict == :made and step is :play(number, is_found) {
      found = if is_found { tricks[number].from(side.other()) } else { none }
      expect ledger.settle(found) == is_found
      expect reloaded(ledger) == ledger
    }
  }
}

fn names_in(ledger: Ledger) -> List<Text> {
  Side.all.map(side => ledger.journal.lineup.on(side).name)
}

test "a new name loses the spaces round it, and a blank one or the same one changes nothing" {
  var ledger = Ledger(Journal { place: :bakery_row, lineup: samples.ann_and_zoe })
  ledger.rename(:right, " Mary Jo\u{a0}")
  expect names_in(ledger) == ["Ann", "Mary Jo"]
  before = copy ledger
  for typed in ["", "   ", "\u{3000}", "Mary Jo "] { ledger.rename(:right, typed) }
  expect ledger == before and reloaded(ledger) == ledger
}

test "the computer can't be renamed, and its rival can be in mid-air" {
  var ledger = Ledger(Journal { place: :bakery_row, lineup: Lineup.against(:rookie) })
  ledger.launch(samples.wild)
  for side in Side.all { ledger.rename(side, "Max") }
  expect names_in(ledger) == ["Max", "Pigeon"] and ledger.land() == :missed
}

fn can_rename_each(ledger: Ledger) -> List<Bool> { Side.all.map(side => ledger.can_rename(side)) }

test "by link, only the player who is here can be renamed, and only with the ball in hand" {
  seat = Seat { game_id: 7, roof: :left }
  var ledger = Ledger(Journal { place: :bakery_row, lineup: samples.ann_and_zoe, seat })
  for found in [none, some(samples.right_bank)] {
    expect can_rename_each(ledger) == [true, false]
    ledger.launch(samples.left_bank)
    expect can_rename_each(ledger) == [false, false]
    _ = ledger.land()
    expect can_rename_each(ledger) == [false, false]
    _ = ledger.settle(found)
  }

  expect can_rename_each(ledger) == [false, false]
}
