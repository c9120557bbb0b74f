// A canvas with a place's scenery on it.
import browser
import ./art/pen { Pen }
import ./art/scenery { draw_scenery }
import ./rules/places { Place }
import ./rules/skyline

pub fn pixel_height(pixel_width: Int) -> Int {
  (F64(pixel_width) * skyline.height / skyline.width).to_int_clamped()
}

pub view Postcard(place: Place, pixel_width: Int) {
  <canvas
    class="postcard"
    key={place.name}
    width={pixel_width}
    height={pixel_height(pixel_width)}
    aria-hidden="true"
    on.mount={if Pen.on(element) is some(pen) { draw_scenery(pen, place) }}
  ></canvas>
}
