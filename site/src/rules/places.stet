// The skylines that there are to play on.
import ./prop { Awning, Building, Chimney, Sign, Tank }
import ./skyline { Hoop, Skyline }
import ./vector { at }

pub table Place | title: Str {
  bakery_row    | "Bakery Row"
}

pub fn Place.skyline(self) -> read Skyline {
  match self {
    :bakery_row => bakery_row
  }
}

const bakery_row = Skyline(
  [
    :building(Building {
      name: "Hotel",
      roofline: [at(0.0, 290.0), at(150.0, 290.0)],
      color: "#a8505a",
    }),
    :building(Building {
      name: "Bakery",
      roofline: [at(150.0, 470.0), at(220.0, 440.0), at(370.0, 490.0)],
      color: "#d08a5b",
    }),
    :building(Building {
      name: "Laundry",
      roofline: [at(620.0, 500.0), at(850.0, 470.0)],
      color: "#4f7f8c",
    }),
    :building(Building {
      name: "Theater",
      roofline: [at(850.0, 320.0), at(1000.0, 320.0)],
      color: "#6d5591",
    }),
    :chimney(Chimney { name: "Chimney", top: at(215.0, 392.0), width: 30.0, stands_on: 450.0 }),
    :tank(Tank {
      name: "Water tank",
      base: at(745.0, 440.0),
      width: 76.0,
      height: 72.0,
      stands_on: 490.0,
    }),
    :awning(Awning {
      name: "Awning",
      top: at(370.0, 565.0),
      lip: at(440.0, 600.0),
      color: "#e8564a",
    }),
    :sign(Sign {
      name: "Soda sign",
      words: "SODA",
      center: at(490.0, 235.0),
      width: 150.0,
      height: 46.0,
      tilt: -8.0,
      color: "#5ff2d6",
      mount: :crane(655.0),
    }),
    :sign(Sign {
      name: "Pie sign",
      words: "PIE",
      center: at(325.0, 385.0),
      width: 34.0,
      height: 96.0,
      color: "#ff7ab8",
      mount: :posts(480.0),
    }),
  ],
  Hoop { center: at(572.0, 590.0), board_side: :right },
  at(122.0, 290.0),
  at(878.0, 320.0),
)
