// The computer's turn: it thinks, turns the dials where everyone can see, and shoots.
import random { Rng }
import ./dials
import ./rules/computer { Ideas, Skill, copying_attempt, setting_attempt }
import ./rules/shot { Shot }
import ./session
import ./shooting

// This leaves time to read what happened to the shot before.
const reading_time = 1300ms
const aiming_milliseconds = 800.0
const daydreams_a_frame = 150

pub fn take_turn() {
  // A dialog, a replay or a reload starts the turn again, so it mustn't draw any luck of its own.
  claim never uses Random

  skill = session.shooter.skill else return
  var rng = session.journal.luck()
  await sleep(reading_time)
  shot = if session.journal.moves.is_empty() and session.journal.opening is some(sent) {
    sent
  } else if session.challenge is some(challenge) {
    copying_attempt(challenge, session.game.misses, skill, edit rng)
  } else {
    setting_attempt(await think_of_shot(skill, edit rng), skill, edit rng)
  }

  await turn_dials(shot)
  await sleep(400ms)

  // Catching up after Back may have moved the dials.
  dials.set(shot, by: :computer)
  shooting.shoot(by: :computer)
}

fn think_of_shot(skill: Skill, edit rng: Rng) -> Shot {
  var ideas = Ideas()
  while ideas.count < skill.daydreams {
    _ = await Window.next_frame()
    ideas.daydream(session.game, daydreams_a_frame, edit rng)
  }

  ideas.best(session.game, skill, edit rng)
}

fn turn_dials(to: Shot) {
  from = dials.aim
  start = await Window.next_frame()
  var share = 0.0
  while share < 1.0 {
    share = min((await Window.next_frame() - start) / aiming_milliseconds, 1.0)
    dials.set(from.toward(to, 1.0 - (1.0 - share).powi(3)), by: :computer)
  }
}
