// The flash at each bounce, and the confetti for a basket.
import random
import ../rules/ball { tick_seconds }
import ../rules/flight { Bounce }
import ../rules/recording { Recording }
import ../rules/skyline { Skyline }
import ../rules/vector { Vector, at }
import ./marks { light_up }
import ./pen { Pen, chalk }

const flash_seconds = 0.5
const confetti_colors = ["#ffd23f", "#4fd8ff", "#ff7ab8", "#7df0a5", "#fff4e0"]

pub fn draw_sparks(pen: Pen, skyline: Skyline, recording: Recording, tick: Int) {
  for bounce in recording.bounces {
    age = F64(tick - bounce.tick) * tick_seconds / flash_seconds
    if 0.0 <= age < 1.0 {
      pen.faded(1.0 - age, () => draw_flash(pen, skyline, bounce, age))
    }
  }

  seconds = F64(tick - recording.last_tick()) * tick_seconds
  if recording.ending == :basket and seconds > 0.0 {
    draw_confetti(pen, skyline.hoop.center, seconds)
  }
}

// The sparks fly against the kick, like gravel from a tire, and there are more for a harder one.
fn draw_flash(pen: Pen, skyline: Skyline, bounce: Bounce, age: F64) {
  light_up(pen, skyline, bounce.touch, chalk)
  spread = age.sqrt()
  pen.ring(bounce.point, 6.0 + spread * bounce.impact * 0.05, chalk, 2.0)

  backward = bounce.normal.quarter_turn() * -bounce.kick.sign()
  var rng = random.new(bounce.tick)
  for _ in 0..(bounce.kick.abs() / 35.0).to_int_clamped(0, 14) {
    throw = (backward + bounce.normal * (0.1 + rng.float() * 0.7)) * (30.0 + rng.float() * 60.0)
    spark = [bounce.point + throw * spread * 0.75, bounce.point + throw * spread]
    pen.line(spark, "#ffe27a", 2.5)
  }
}

fn draw_confetti(pen: Pen, hoop: Vector, seconds: F64) {
  var rng = random.new(1)
  for i in 0..60 {
    velocity = at(0.0, -150.0 - rng.float() * 420.0).turned((rng.float() - 0.5) * 1.7)
    spot = hoop + velocity * seconds + at(0.0, 330.0 * seconds * seconds)
    turn = rng.float() * 20.0 * seconds
    color = confetti_colors[i % confetti_colors.size]
    pen.faded(3.0 - seconds * 4.0, () => {
      pen.placed(spot, turn, () => pen.box(at(-4.0, -2.0), 8.0, 4.0, color))
    })
  }
}
