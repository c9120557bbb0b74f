// The things that a skyline is built from. The ball's surfaces and the picture both come from
// these, so what's drawn is what's hit.
import ./vector { Vector, at }

pub const street_level = 690.0

// The roofline runs from left to right, and a wall drops to the street from each end of it.
pub data Building { name: Text, roofline: List<Vector>, color: Literal }

// `base` is the middle of the barrel's bottom, and the legs go down to the height `stands_on`.
pub data Tank { name: Text, base: Vector, width: F64, height: F64, stands_on: F64 }

// What holds a sign up. It's behind the ball, which passes in front.
pub type Mount = posts(down_to: F64) | bracket(wall: F64) | crane(mast: F64)

// The tilt is in degrees, clockwise.
pub data Sign {
  name: Text,
  words: Text,
  center: Vector,
  width: F64,
  height: F64,
  tilt: F64 = 0.0,
  color: Literal,
  mount: Mount,
}

// It slopes down from `top`, on a wall, to `lip`.
pub data Awning { name: Text, top: Vector, lip: Vector, color: Literal }

pub data Chimney { name: Text, top: Vector, width: F64, stands_on: F64 }

pub type Prop = building(Building) | tank(Tank) | sign(Sign) | awning(Awning) | chimney(Chimney)

pub data Edge { from: Vector, to: Vector }

// One named thing that a route can list.
pub data Surface { name: Text, edges: List<Edge>, springiness: F64 = 0.8 }

pub fn Edge.nearest_to(self, point: Vector) -> Vector {
  along = @to - @from
  @from + along * ((point - @from).dot(along) / along.dot(along)).clamp(0.0, 1.0)
}

pub fn Prop.surfaces(self) -> List<Surface> {
  match self {
    :building(building) => [building.roof(), building.walls()]
    :tank(tank) => [Surface { name: tank.name, edges: around(tank.outline()) }]
    :sign(sign) => [Surface { name: sign.name, edges: around(sign.outline()), springiness: 0.85 }]
    :awning(awning) => [
      Surface { name: awning.name, edges: around(awning.outline()), springiness: 0.95 },
    ]
    :chimney(chimney) => [Surface { name: chimney.name, edges: around(chimney.outline()) }]
  }
}

pub fn Prop.outline(self) -> List<Vector> {
  match self {
    :building(building) => building.outline()
    :tank(tank) => tank.outline()
    :sign(sign) => sign.outline()
    :awning(awning) => awning.outline()
    :chimney(chimney) => chimney.outline()
  }
}

fn Building.roof(self) -> Surface { Surface { name: "{@name} roof", edges: along(@roofline) } }

fn Building.walls(self) -> Surface {
  eaves = [@roofline[0], @roofline[@roofline.size - 1]]
  edges = eaves.map(top => Edge { from: top, to: at(top.x, street_level) })
  Surface { name: "{@name} wall", edges }
}

pub fn Building.outline(self) -> List<Vector> {
  @roofline + [at(@right(), street_level), at(@left(), street_level)]
}

pub fn Building.left(self) -> F64 { @roofline[0].x }
pub fn Building.right(self) -> F64 { @roofline[@roofline.size - 1].x }

// The barrel and its pointed lid, clockwise from the bottom left.
pub fn Tank.outline(self) -> List<Vector> {
  half = @width / 2.0
  corners = [
    at(-half, 0.0),
    at(-half, -@height),
    at(0.0, -@height - half * 0.6),
    at(half, -@height),
    at(half, 0.0),
  ]
  corners.map(corner => @base + corner)
}

pub fn Sign.outline(self) -> List<Vector> {
  (x, y) = (@width / 2.0, @height / 2.0)
  corners = [at(-x, -y), at(x, -y), at(x, y), at(-x, y)]
  corners.map(corner => @center + corner.turned(@tilt.to_radians()))
}

pub fn Awning.outline(self) -> List<Vector> { [@top, @lip, at(@top.x, @lip.y)] }

pub fn Chimney.outline(self) -> List<Vector> {
  (left, right) = (@top.x - @width / 2.0, @top.x + @width / 2.0)
  [at(left, @stands_on), at(left, @top.y), at(right, @top.y), at(right, @stands_on)]
}

fn along(points: [Vector]) -> List<Edge> {
  List.filled_by(points.size - 1, i => Edge { from: points[i], to: points[i + 1] })
}

pub fn around(corners: [Vector]) -> List<Edge> { along(corners + [corners[0]]) }
