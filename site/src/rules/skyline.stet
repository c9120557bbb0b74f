// A skyline: its props, its two ledges and its hoop, and what a ball at some point is touching.
import ./ball
import ./prop { Edge, Prop, Surface, around, street_level }
import ./shot { Side }
import ./vector { Vector, at }

pub const width = 1000.0
pub const height = 720.0

pub const hoop_radius = 36.0
const rim_thickness = 2.0
const rim_springiness = 0.45

// A surface is known by its position in the skyline's list.
pub type Touch = rim | surface(Int)

// `normal` points from what's touched to the ball's center, and `depth` is how far they overlap.
pub data Contact { touch: Touch, normal: Vector, depth: F64, springiness: F64 }

// The hoop is seen from the side, with its backboard on one side of it.
pub data Hoop { center: Vector, board_side: Side }

pub fn Hoop.rim_ends(self) -> [Vector; 2] {
  [@center - at(hoop_radius, 0.0), @center + at(hoop_radius, 0.0)]
}

pub fn Hoop.backboard(self) -> List<Vector> {
  corners = [(4.0, -78.0), (12.0, -78.0), (12.0, 16.0), (4.0, 16.0)]
  corners.map(((x, y)) => @center + at(-@board_side.facing * (hoop_radius + x), y))
}

// One edge of a surface, or one end of the rim, which the ball's center keeps `reach` away from.
data Obstacle { touch: Touch, edge: Edge, reach: F64, springiness: F64 }

pub type Skyline {
  pub readonly props: List<Prop>,
  pub readonly surfaces: List<Surface>,
  pub readonly hoop: Hoop,
  left_ledge: Vector,
  right_ledge: Vector,
  obstacles: List<Obstacle>,

  // For each square of a grid, the obstacles that a ball there might touch. Most squares are open
  // air, and skipping those is what makes it quick to search every shot.
  nearby: List<List<u8>>,
}
  claim @nearby.size == columns * rows
  claim every found in @nearby {
    every i in found { i < @obstacles.size }
  }

const square = 40.0
const columns = 25
const rows = 18

pub fn Skyline.new(take props: List<Prop>, hoop: Hoop, left: Vector, right: Vector) -> Skyline {
  street = Edge { from: at(0.0, street_level), to: at(width, street_level) }
  var surfaces: List<Surface> = [
    Surface { name: "Street", edges: [street], springiness: 0.75 },
    Surface { name: "Backboard", edges: around(hoop.backboard()), springiness: 0.55 },
  ]
  for prop in props { surfaces.append(prop.surfaces()) }

  obstacles = obstacles_of(surfaces, hoop)
  nearby = List.filled_by(columns * rows, i => within_square(obstacles, i % columns, i / columns))
  Skyline { props, surfaces, hoop, left_ledge: left, right_ledge: right, obstacles, nearby }
}

fn obstacles_of(surfaces: [Surface], hoop: Hoop) -> List<Obstacle> {
  var obstacles = List<Obstacle>()
  for id, surface in surfaces {
    springiness = surface.springiness
    for edge in surface.edges {
      obstacles.push(Obstacle { touch: :surface(id), edge, reach: ball.radius, springiness })
    }
  }

  for end in hoop.rim_ends() {
    edge = Edge { from: end - at(0.5, 0.0), to: end + at(0.5, 0.0) }
    reach = ball.radius + rim_thickness
    obstacles.push(Obstacle { touch: :rim, edge, reach, springiness: rim_springiness })
  }

  obstacles
}

fn within_square(obstacles: [Obstacle], column: Int, row: Int) -> List<u8> {
  claim every i in result { i < obstacles.size }

  middle = at(F64(column) + 0.5, F64(row) + 0.5) * square
  half_diagonal = square * 0.71
  var found = List<u8>()
  for i, obstacle in obstacles {
    distance = obstacle.edge.nearest_to(middle).distance_to(middle)
    if distance <= obstacle.reach + half_diagonal { found.push(u8(i)) }
  }

  found
}

pub fn Skyline.names(self, route: [Int]) -> List<Text> { route.map(id => @surfaces[id].name) }

// Where the player on that side stands.
pub fn Skyline.ledge(self, side: Side) -> Vector {
  if side == :left { @left_ledge } else { @right_ledge }
}

// Where that player's shots start.
pub fn Skyline.hands(self, side: Side) -> Vector { @ledge(side) + at(16.0 * side.facing, -60.0) }

// What a ball at `center` is pressed furthest into, if anything.
pub fn Skyline.contact_at(self, center: Vector) -> Contact? {
  column = (center.x / square).to_int_clamped(0, columns - 1)
  row = (center.y / square).to_int_clamped(0, rows - 1)
  var deepest: Contact? = none
  for i in @nearby[row * columns + column] {
    contact = @obstacles[i].contact_at(center) else continue
    if contact.depth > (deepest?.depth else 0.0) { deepest = contact }
  }

  deepest
}

fn Obstacle.contact_at(self, center: Vector) -> Contact? {
  away = center - @edge.nearest_to(center)
  distance = away.length()
  if distance >= @reach or distance == 0.0 { return none }
  Contact {
    touch: @touch,
    normal: away / distance,
    depth: @reach - distance,
    springiness: @springiness,
  }
}
