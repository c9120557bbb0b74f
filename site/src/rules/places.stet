// The skylines that there are to play on.
import json { Json }
import ./prop { Awning, Building, Chimney, Sign, Tank }
import ./skyline { Hoop, Skyline }
import ./vector { Vector, at }

pub table Place | title: Str {
  bakery_row    | "Bakery Row"
  neon_heights  | "Neon Heights"
  cannery_docks | "Cannery Docks"
}

pub Place is Json

pub fn Place.skyline(self) -> read Skyline {
  match self {
    :bakery_row => bakery_row
    :neon_heights => neon_heights
    :cannery_docks => cannery_docks
  }
}

const bakery_row = Skyline(
  [
    :building(Building {
      name: "Hotel",
      roofline: [at(0.0, 290.0), at(150.0, 290.0)],
      color: "#a8505a",
    }),
    :building(Building {
      name: "Bakery",
      roofline: [at(150.0, 470.0), at(220.0, 440.0), at(370.0, 490.0)],
      color: "#d08a5b",
    }),
    :building(Building {
      name: "Laundry",
      roofline: [at(620.0, 500.0), at(850.0, 470.0)],
      color: "#4f7f8c",
    }),
    :building(Building {
      name: "Theater",
      roofline: [at(850.0, 320.0), at(1000.0, 320.0)],
      color: "#6d5591",
    }),
    :chimney(Chimney { name: "Chimney", top: at(215.0, 392.0), width: 30.0, stands_on: 450.0 }),
    :tank(Tank {
      name: "Water tank",
      base: at(745.0, 440.0),
      width: 76.0,
      height: 72.0,
      stands_on: 490.0,
    }),
    :awning(Awning {
      name: "Awning",
      top: at(370.0, 565.0),
      lip: at(440.0, 600.0),
      color: "#e8564a",
    }),
    :sign(Sign {
      name: "Soda sign",
      words: "SODA",
      center: at(490.0, 235.0),
      width: 150.0,
      height: 46.0,
      tilt: -8.0,
      color: "#5ff2d6",
      mount: :crane(655.0),
    }),
    :sign(Sign {
      name: "Pie sign",
      words: "PIE",
      center: at(325.0, 385.0),
      width: 34.0,
      height: 96.0,
      color: "#ff7ab8",
      mount: :posts(480.0),
    }),
  ],
  Hoop { center: at(572.0, 590.0), board_side: :right },
  at(122.0, 290.0),
  at(878.0, 320.0),
)

// An arch that rises from `foot`, and comes down 150 to the right of it.
fn dome(foot: Vector) -> List<Vector> {
  List.filled_by(11, i => {
    radians = (F64(i) * 14.0 - 70.0).to_radians()
    foot + at(75.0 + 80.0 * radians.sin(), 27.4 - 80.0 * radians.cos())
  })
}

const neon_heights = Skyline(
  [
    :building(Building {
      name: "Arcade",
      roofline: [at(0.0, 350.0), at(160.0, 350.0)],
      color: "#5a4bb0",
    }),
    :building(Building {
      name: "Cinema",
      roofline: [at(160.0, 505.0)] + dome(at(205.0, 505.0)) + [at(400.0, 505.0)],
      color: "#a23f78",
    }),
    :building(Building {
      name: "Diner",
      roofline: [at(650.0, 545.0), at(840.0, 490.0)],
      color: "#2f8a88",
    }),
    :building(Building {
      name: "Bank",
      roofline: [at(840.0, 280.0), at(1000.0, 280.0)],
      color: "#46609c",
    }),
    :tank(Tank {
      name: "Water tank",
      base: at(48.0, 310.0),
      width: 64.0,
      height: 70.0,
      stands_on: 350.0,
    }),
    :awning(Awning {
      name: "Awning",
      top: at(650.0, 600.0),
      lip: at(592.0, 630.0),
      color: "#2fb8a8",
    }),
    :sign(Sign {
      name: "Noodle sign",
      words: "NOODLES",
      center: at(440.0, 265.0),
      width: 190.0,
      height: 42.0,
      tilt: 10.0,
      color: "#ff6b6b",
      mount: :crane(250.0),
    }),
    :sign(Sign {
      name: "Jazz sign",
      words: "JAZZ",
      center: at(812.0, 385.0),
      width: 34.0,
      height: 120.0,
      color: "#c792ff",
      mount: :bracket(840.0),
    }),
    :sign(Sign {
      name: "Eat sign",
      words: "EAT",
      center: at(680.0, 425.0),
      width: 96.0,
      height: 42.0,
      tilt: -28.0,
      color: "#9dff6b",
      mount: :posts(545.0),
    }),
  ],
  Hoop { center: at(448.0, 595.0), board_side: :left },
  at(134.0, 350.0),
  at(866.0, 280.0),
)

const cannery_docks = Skyline(
  [
    :building(Building {
      name: "Icehouse",
      roofline: [at(0.0, 300.0), at(140.0, 300.0)],
      color: "#5d8fb0",
    }),
    :building(Building {
      name: "Cannery",
      roofline: [
        at(140.0, 515.0), at(160.0, 475.0), at(235.0, 515.0), at(255.0, 475.0), at(330.0, 515.0),
        at(350.0, 475.0), at(425.0, 515.0),
      ],
      color: "#b5553f",
    }),
    :building(Building {
      name: "Market",
      roofline: [at(660.0, 530.0), at(770.0, 465.0), at(860.0, 505.0)],
      color: "#d3a04a",
    }),
    :building(Building {
      name: "Customs",
      roofline: [at(860.0, 330.0), at(1000.0, 330.0)],
      color: "#558a6c",
    }),
    :tank(Tank {
      name: "Water tower",
      base: at(290.0, 400.0),
      width: 84.0,
      height: 60.0,
      stands_on: 510.0,
    }),
    :chimney(Chimney { name: "Smokestack", top: at(745.0, 365.0), width: 32.0, stands_on: 495.0 }),
    :awning(Awning {
      name: "Awning",
      top: at(660.0, 590.0),
      lip: at(595.0, 625.0),
      color: "#3a7fc2",
    }),
    :sign(Sign {
      name: "Fish sign",
      words: "FISH",
      center: at(560.0, 300.0),
      width: 120.0,
      height: 52.0,
      tilt: -16.0,
      color: "#ffb347",
      mount: :crane(690.0),
    }),
  ],
  Hoop { center: at(473.0, 603.0), board_side: :left },
  at(114.0, 300.0),
  at(886.0, 330.0),
)
