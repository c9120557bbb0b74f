// An upright rectangle on the picture.
import ../rules/vector { Vector }

// `half` reaches from the center to a corner.
pub data Area { center: Vector, half: Vector }

pub fn Area.has(self, point: Vector) -> Bool {
  (point.x - @center.x).abs() < @half.x and (point.y - @center.y).abs() < @half.y
}

pub fn Area.overlaps(self, other: Area) -> Bool {
  Area { center: @center, half: @half + other.half }.has(other.center)
}

pub fn Area.encloses(self, other: Area) -> Bool {
  Area { center: @center, half: @half - other.half }.has(other.center)
}

// A line misses an area if it's wholly to one side of it, or the area is to one side of the line.
pub fn Area.is_crossed(self, from: Vector, to: Vector) -> Bool {
  (middle, reach) = ((from + to) / 2.0, (to - from) / 2.0)
  extent = Vector { x: reach.x.abs(), y: reach.y.abs() }
  @overlaps(Area { center: middle, half: extent })
    and (middle - @center).dot(reach.quarter_turn()).abs() < @half.x * extent.y + @half.y * extent.x
}
