import json
import ./lineup { Lineup }
import ./places { Place }
import ./samples
import ./shot { Side }

type TrickNumber = Int where 0 <= it < 4

// `is_found` is whether the search comes up with the trick's other shot.
type Step = miss | play(TrickNumber, is_found: Bool) | copy_it

fn reloaded(ledger: Ledger) -> Ledger {
  Ledger(json.try_decode<Journal>(json.encode(ledger.journal)) else panic("it was just written"))
}

test "a reload at any moment gives back the game that was being played" (
  place: Place,
  first: Side,
  steps: List<Step>,
) {
  set_time_limit(2m)
  tricks = samples.tricks_on(place)
  var ledger = Ledger(Journal { place, lineup: Lineup.against(:rookie), first })
  var last_shots: [Shot?; 2] = [none, none]
  for step in steps {
    if ledger.game.phase == :over { return }
    side = ledger.game.shooter
    ledger.launch(match (step, ledger.game.phase) {
      (:play(number, _), _) => tricks[number].from(side)
      (:copy_it, :copying(challenge)) => challenge.solution
      else => samples.wild
    })

    from_the_air = reloaded(ledger)
    last_shots[Int(side)] = ledger.in_air
    for roof in Side.all {
      expect from_the_air.journal.last_shot(roof) == last_shots[Int(roof)]
    }

    verdict = ledger.land()
    expect from_the_air == ledger

    if verdict == :made and step is :play(number, is_found) {
      found = if is_found { tricks[number].from(side.other()) } else { none }
      expect ledger.settle(found) == is_found
      expect reloaded(ledger) == ledger
    }
  }
}
