// The picture: one canvas for the scenery, and a clear one over it for all that moves.
import browser
import ./art/aiming { draw_guide, draw_held_ball }
import ./art/figures { Stance, draw_hoop, draw_player }
import ./art/flying { draw_flight, net_stretch }
import ./art/pen { Pen, sharpness }
import ./art/scenery { draw_scenery }
import ./rules/shot { Side }
import ./rules/skyline
import ./session

const canvas_width = (skyline.width * sharpness).to_int_clamped()
const canvas_height = (skyline.height * sharpness).to_int_clamped()

pub view Stage() {
  place = session.place

  <div class="stage">
    <canvas
      class="scenery"
      key={place.name}
      width={canvas_width}
      height={canvas_height}
      aria-hidden="true"
      on.mount={if Pen.on(element) is some(pen) { draw_scenery(pen, place) }}
    ></canvas>
    <canvas
      class="action"
      width={canvas_width}
      height={canvas_height}
      role="img"
      aria-label="The rooftops of {place.title}"
      on.mount={await animate(element)}
    ></canvas>
  </div>
}

fn animate(canvas: HTMLCanvasElement) {
  pen = Pen.on(canvas) else return
  loop {
    now = await Window.next_frame()
    draw_frame(pen, now / 1000.0)
  }
}

fn draw_frame(pen: Pen, seconds: F64) {
  town = session.place.skyline()
  pen.clear()
  for side in Side.all { draw_player(pen, town, side, stance_of(side), seconds) }
  if session.flight is some(flight) {
    draw_flight(pen, town, flight, session.tick)
    draw_hoop(pen, town.hoop, net_stretch(flight, session.tick))
  } else {
    draw_hoop(pen, town.hoop, 0.0)
    draw_guide(pen, town, session.guide)
    draw_held_ball(pen, town, session.shooter, session.aim, seconds)
  }
}

fn stance_of(side: Side) -> Stance {
  flight = session.flight else return if side == session.shooter { :holding } else { :waiting }
  if side != flight.side { return :waiting }
  is_in = flight.ending == :basket and session.tick >= flight.last_tick()
  if is_in { :cheering } else { :following_through }
}
