// The sky and the far city. They're kept hazy, so that nothing here looks as if it could be hit.
import random { Rng }
import ../rules/places { Place }
import ../rules/prop { street_level }
import ../rules/skyline { height, width }
import ../rules/vector { Vector, at }
import ./pen { Pen }

pub data Sky {
  colors: List<Str>,
  sun: Vector,
  sun_radius: F64,
  sun_color: Str,
  cloud_color: Str,
  far_color: Str,
  near_color: Str,
  girder_color: Str,
  stars: Int,
}

pub fn sky_over(place: Place) -> Sky {
  match place {
    :bakery_row => Sky {
      colors: ["#26205a", "#5b3583", "#c2587f", "#f7a06b", "#ffd08a"],
      sun: at(500.0, 430.0),
      sun_radius: 62.0,
      sun_color: "#ffe3a3",
      cloud_color: "#ffb3a7",
      far_color: "#b9628a",
      near_color: "#7c4680",
      girder_color: "#2c204ccc",
      stars: 40,
    }
    :neon_heights => Sky {
      colors: ["#070a26", "#121a4d", "#2b2770", "#6a2f8a", "#b0408c"],
      sun: at(660.0, 120.0),
      sun_radius: 30.0,
      sun_color: "#dfe8ff",
      cloud_color: "#8f9bff",
      far_color: "#34297a",
      near_color: "#1f1a55",
      girder_color: "#7f7bd0aa",
      stars: 160,
    }
    :cannery_docks => Sky {
      colors: ["#1f4f8a", "#3a7fb0", "#79b4c2", "#f0cfa6", "#ffe2b0"],
      sun: at(770.0, 290.0),
      sun_radius: 44.0,
      sun_color: "#fff6d8",
      cloud_color: "#ffffff",
      far_color: "#7aa3b8",
      near_color: "#527c9c",
      girder_color: "#2c204c99",
      stars: 0,
    }
  }
}

pub fn draw_backdrop(pen: Pen, sky: Sky, edit rng: Rng) {
  pen.wash(0.0, height, sky.colors)
  for _ in 0..sky.stars { draw_star(pen, edit rng) }
  pen.halo(sky.sun, sky.sun_radius * 4.5, sky.sun_color)
  pen.disc(sky.sun, sky.sun_radius, sky.sun_color)
  for i in 0..6 {
    spot = at(F64(i) * 180.0 - 40.0 + rng.float() * 70.0, 70.0 + rng.float() * 260.0)
    draw_cloud(pen, spot, 110.0 + rng.float() * 90.0, sky.cloud_color)
  }

  draw_towers(pen, 390.0, sky.far_color, edit rng)
  draw_towers(pen, 490.0, sky.near_color, edit rng)
  pen.wash(480.0, street_level, ["#1d153000", "#1d1530aa"])
}

fn draw_star(pen: Pen, edit rng: Rng) {
  spot = at(rng.float() * width, rng.float() * 280.0)
  size = 0.5 + rng.float()
  pen.faded(0.8 - spot.y / 350.0, () => pen.disc(spot, size, "white"))
}

fn draw_cloud(pen: Pen, spot: Vector, length: F64, color: Str) {
  pen.faded(0.13, () => {
    pen.box(spot, length, 14.0, color, rounding: 7.0)
    pen.box(spot + at(length * 0.25, -14.0), length * 0.45, 14.0, color, rounding: 7.0)
    pen.box(spot + at(length * 0.5, 14.0), length * 0.7, 9.0, color, rounding: 4.5)
  })
}

// A row of towers, which is lowest in the middle, where the ball comes down.
fn draw_towers(pen: Pen, skyline_height: F64, color: Str, edit rng: Rng) {
  var left = -20.0
  while left < width {
    across = 36.0 + rng.float() * 48.0
    top = skyline_height + 40.0 + rng.float() * 70.0 - (left - width / 2.0).abs() * 0.36
    pen.box(at(left, top), across + 1.0, street_level - top, color)
    if rng.chance(0.4) {
      pen.box(at(left + across * 0.25, top - 14.0), across * 0.5, 15.0, color)
    }

    if rng.chance(0.3) {
      pen.box(at(left + across * 0.5, top - 38.0), 2.0, 39.0, color)
    }

    for _ in 0..9 {
      column = (rng.float() * (across - 12.0) / 9.0).floor()
      window = at(left + 5.0 + column * 9.0, top + 10.0 + F64(rng.below(14)) * 13.0)
      pen.box(window, 4.0, 6.0, "#ffe9b040")
    }

    left += across
  }
}
