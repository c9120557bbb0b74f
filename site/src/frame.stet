// Draws one frame of all that moves, from the state of the game.
import ./art/aiming { draw_guide, draw_held_ball }
import ./art/figures { Stance, draw_ball, draw_hoop, draw_player }
import ./art/flying { draw_flight, net_stretch }
import ./art/marks { draw_challenge, draw_ghost, draw_tags }
import ./art/pen { Pen }
import ./art/sparks { draw_sparks }
import ./art/tags { Tags }
import ./clips
import ./dials
import ./playback
import ./rules/recording { Recording }
import ./rules/shot { Side }
import ./rules/skyline { Skyline }
import ./session
import ./shooting

// The shot that set the challenge. It's flown once, and not at every frame.
live set_shot =
  session.challenge.map(it => Recording(session.game.place, it.basket.setter, it.basket.shot))

// `picture_pixels` is how wide the picture is on the screen. When `is_calm`, nothing moves but a
// shot.
pub fn draw_frame(pen: Pen, picture_pixels: F64, clock: F64, is_calm: Bool) {
  skyline = session.game.place.skyline()
  seconds = if is_calm { 0.0 } else { clock }
  var tags = Tags(session.game.place, picture_pixels)
  pen.clear()
  if not clips.is_playing and @set_shot is some(set_shot) {
    draw_challenge(pen, skyline, set_shot)
    tags.add_challenge(set_shot)
  }

  for side in Side.all { draw_player(pen, skyline, side, stance_of(side), seconds) }
  if playback.flight is some(flight) {
    tags.add_flight(flight, playback.tick, shooting.wanted)
    draw_shot(pen, skyline, flight, tags, is_calm)
  } else {
    draw_hoop(pen, skyline.hoop, 0.0)
    if session.holder is not none {
      draw_aim(pen, skyline, seconds)
      tags.add_guide(dials.guide, shooting.wanted)
    }

    draw_tags(pen, tags)
  }
}

fn draw_shot(pen: Pen, skyline: Skyline, flight: Recording, tags: Tags, is_calm: Bool) {
  if not is_calm { draw_sparks(pen, skyline, flight, playback.tick) }
  draw_flight(pen, skyline, flight, playback.tick)
  draw_tags(pen, tags)

  // Only the ball passes in front of a number, and only while it's flying.
  if playback.ending is none {
    draw_ball(pen, flight.path[playback.tick], flight.turns[playback.tick])
  }

  draw_hoop(pen, skyline.hoop, net_stretch(flight, playback.tick))
}

fn draw_aim(pen: Pen, skyline: Skyline, seconds: F64) {
  if shooting.last_miss is some(miss) { draw_ghost(pen, miss) }
  draw_guide(pen, skyline, dials.guide)
  draw_held_ball(pen, skyline, session.game.shooter, dials.aim, seconds)
}

fn stance_of(side: Side) -> Stance {
  if playback.flight is some(flight) {
    if side != flight.side { return :waiting }
    return if playback.ending == :basket { :cheering } else { :following_through }
  }

  is_shooter = side == session.game.shooter
  match session.game.phase {
    :setting | :copying(_) if is_shooter and not session.is_shooter_away => :holding
    :checking(_) if is_shooter => :cheering
    :over if not is_shooter => :cheering
    else => :waiting
  }
}
