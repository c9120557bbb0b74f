// The picture of the skyline.
import browser
import ./art/pen { Pen, sharpness }
import ./art/scenery { draw_scenery }
import ./rules/places { Place }
import ./rules/skyline

const canvas_width = (skyline.width * sharpness).to_int_clamped()
const canvas_height = (skyline.height * sharpness).to_int_clamped()

pub view Stage(place: Place) {
  <div class="stage">
    <canvas
      class="scenery"
      key={place.name}
      width={canvas_width}
      height={canvas_height}
      role="img"
      aria-label={place.title}
      on.mount={if Pen.on(element) is some(pen) { draw_scenery(pen, place) }}
    ></canvas>
  </div>
}
