// The picture: one canvas for the scenery, and a clear one over it for all that moves.
import browser
import ./art/pen { Pen }
import ./banner { Banner }
import ./dials
import ./frame { draw_frame }
import ./postcard { Postcard, pixel_height }
import ./rules/shot { Shot, Side }
import ./rules/skyline
import ./rules/vector { Vector, at }
import ./scoreboard { Scoreboard }
import ./session

// This is sharp enough for a large screen, and the style sheet fits it to any other.
const pixel_width = 2000

// `aim` is what the aim was when the pointer went down.
data Drag { pointer: Int, from: Vector, aim: Shot }

var drag: Drag? = none

fn position_of(event: PointerEvent) -> Vector {
  at(event.x, event.y) * (skyline.width / event.width)
}

fn start_drag(event: PointerEvent) {
  if event.button != 0 or not session.can_shoot or @drag is not none { return }
  @drag = Drag { pointer: event.id, from: position_of(event), aim: dials.aim }
}

fn follow_drag(event: PointerEvent) {
  held = @drag else return
  if event.id != held.pointer { return }
  aim = held.aim.dragged(session.game.shooter, position_of(event) - held.from)
  dials.set(Shot { ..aim, spin: dials.aim.spin })
}

fn end_drag(event: PointerEvent) {
  if @drag?.pointer == event.id { @drag = none }
}

// A drag that's still held after the shot mustn't move the next player's aim.
task drop_drag {
  restart on session.can_shoot

  @drag = none
}

pub view Stage() {
  place = session.game.place

  <div class="stage">
    <Postcard place={place} pixel_width={pixel_width}/>
    <canvas
      class="action"
      width={pixel_width}
      height={pixel_height(pixel_width)}
      role="img"
      aria-label="The rooftops of {place.title}"
      class.aimable={session.can_shoot}
      on.mount={await animate(element)}
      on.pointerdown={start_drag(event)}
      on.pointermove={follow_drag(event)}
      on.pointerup={end_drag(event)}
      on.pointercancel={end_drag(event)}
    ></canvas>
    for side in Side.all { <Scoreboard side={side}/> }
    <Banner/>
  </div>
}

fn animate(canvas: HTMLCanvasElement) {
  loop {
    now = await Window.next_frame()
    pen = Pen.on(canvas) else return
    is_calm = Window.matches_media("(prefers-reduced-motion: reduce)")
    draw_frame(pen, F64(canvas.client_width), now / 1000.0, is_calm)
  }
}
