// Draws one frame of all that moves, from the state of the game.
import ./art/aiming { draw_guide, draw_held_ball }
import ./art/figures { Stance, draw_hoop, draw_player }
import ./art/flying { draw_flight, net_stretch }
import ./art/marks { draw_challenge, draw_ghost, draw_tags }
import ./art/pen { Pen }
import ./art/sparks { draw_sparks }
import ./art/tags { Tags }
import ./playback
import ./rules/recording { Recording }
import ./rules/shot { Side }
import ./rules/skyline { Skyline }
import ./session

// When `is_calm`, nothing moves but a shot.
pub fn draw_frame(pen: Pen, clock: F64, is_calm: Bool) {
  town = session.game.place.skyline()
  seconds = if is_calm { 0.0 } else { clock }
  pen.clear()
  if session.caption is none and session.set_shot is some(set_shot) {
    draw_challenge(pen, town, set_shot)
    var tags = Tags(session.game.place)
    tags.add_challenge(set_shot)
    draw_tags(pen, tags)
  }

  for side in Side.all { draw_player(pen, town, side, stance_of(side), seconds) }
  if playback.flight is some(flight) {
    draw_shot(pen, town, flight, is_calm)
  } else {
    draw_hoop(pen, town.hoop, 0.0)
    if session.holder is not none { draw_aim(pen, town, seconds) }
  }
}

fn draw_shot(pen: Pen, town: Skyline, flight: Recording, is_calm: Bool) {
  if not is_calm { draw_sparks(pen, town, flight, playback.tick) }
  var tags = Tags(session.game.place)
  tags.add_flight(flight, playback.tick, session.wanted)
  draw_tags(pen, tags)
  draw_flight(pen, town, flight, playback.tick)
  draw_hoop(pen, town.hoop, net_stretch(flight, playback.tick))
}

fn draw_aim(pen: Pen, town: Skyline, seconds: F64) {
  guide = session.guide
  if session.last_miss is some(miss) { draw_ghost(pen, miss) }
  draw_guide(pen, town, guide)
  var tags = Tags(session.game.place)
  tags.add_guide(guide, session.wanted)
  draw_tags(pen, tags)
  draw_held_ball(pen, town, session.game.shooter, session.aim, seconds)
}

fn stance_of(side: Side) -> Stance {
  if playback.flight is some(flight) {
    if side != flight.side { return :waiting }
    return if playback.ending == :basket { :cheering } else { :following_through }
  }

  is_shooter = side == session.game.shooter
  match session.game.phase {
    :setting | :copying(_) if is_shooter => :holding
    :checking(_) if is_shooter => :cheering
    :over if not is_shooter => :cheering
    else => :waiting
  }
}
