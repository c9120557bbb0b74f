// A canvas with a place's scenery on it.
import browser
import ./art/pen { Pen }
import ./art/scenery { draw_scenery }
import ./rules/places { Place }
import ./rules/skyline

pub fn pixel_height(pixel_width: Int) -> Int {
  (F64(pixel_width) * skyline.height / skyline.width).to_int_clamped()
}

fn paint(canvas: HTMLCanvasElement, place: Place) {
  if Pen.on(canvas) is some(pen) { draw_scenery(pen, place) }
}

// A browser that has reset its graphics gives the canvas back blank.
fn keep_painted(canvas: HTMLCanvasElement, place: Place) {
  paint(canvas, place)
  canvas.on_contextrestored(_ => paint(canvas, place))
}

pub view Postcard(place: Place, pixel_width: Int) {
  <canvas
    class="postcard"
    key={place.name}
    width={pixel_width}
    height={pixel_height(pixel_width)}
    aria-hidden="true"
    on.mount={keep_painted(element, place)}
  ></canvas>
}
