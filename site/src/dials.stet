// Each player's angle, strength and spin, which stay as they left them.
import ./rules/journal { Journal }
import ./rules/recording { Recording }
import ./rules/shot { Shot }
import ./session { Hand }

const opening_aim = Shot { angle: 45, strength: 40, spin: 0 }

// A newcomer's dials are set for a trick shot, so that their first press shows the whole game.
const showpiece = Shot { angle: 44, strength: 58, spin: 5 }

var aims = [opening_aim; 2]

pub live aim = @aims[Int(session.game.shooter)]
pub live guide = Recording(session.game.place, session.game.shooter, @aim)

pub fn set(shot: Shot, by: Hand = :person) {
  if session.holder == by { @aims[Int(session.game.shooter)] = shot }
}

// This file and session.stet import each other, so a first value can't come from the saved game. A
// task still runs before the page is first drawn.
task start_from_saved_game { reset() }

pub fn reset() { @aims = aims_in(session.journal) }

fn aims_in(journal: Journal) -> [Shot; 2] {
  first_aim = if journal.is_first_visit { showpiece } else { opening_aim }
  [journal.last_shot(:left) else first_aim, journal.last_shot(:right) else opening_aim]
}
