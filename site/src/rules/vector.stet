// Sketching, searching and drawing use floats. No rule rests on them.
import ./point { Point, pace }

// Pictures of the map are drawn in these units.
pub const units_per_pace = 10.0
const ticks_per_unit = F64(pace) / units_per_pace

// A position or an offset in a picture's units, with y pointing south.
pub data Vector { x: F64 = 0.0, y: F64 = 0.0 }
pub Vector is vector

pub fn Vector.of(point: Point) -> Vector {
  Vector { x: F64(point.x), y: F64(point.y) } / ticks_per_unit
}

pub fn Vector.point(self) -> Point {
  ticks = self * ticks_per_unit
  Point { x: ticks.x.round().to_int_clamped(), y: ticks.y.round().to_int_clamped() }
}

pub fn Vector.dot(self, other: Vector) -> F64 { @x * other.x + @y * other.y }
pub fn Vector.length(self) -> F64 { @dot(self).sqrt() }
pub fn Vector.distance(self, other: Vector) -> F64 { (self - other).length() }

// A vector of zero has no direction, and stays zero.
pub fn Vector.unit(self) -> Vector {
  if @length() == 0.0 { self } else { self / @length() }
}

// Points along a line, about `spacing` apart, which include both of its ends.
pub fn resample(line: [Vector], spacing: F64) -> List<Vector> {
  var points: List<Vector> = [line.first() else return []]
  var ahead = spacing
  for i in 1..line.size {
    step = line[i] - line[i - 1]
    while ahead < step.length() {
      points.push(line[i - 1] + step.unit() * ahead)
      ahead += spacing
    }

    ahead -= step.length()
  }

  if line.size > 1 { points.push(line[line.size - 1]) }
  points
}

expect resample([Vector {}, Vector { x: 6.0 }, Vector { x: 6.0, y: 5.0 }], 4.0)
  == [Vector {}, Vector { x: 4.0 }, Vector { x: 6.0, y: 2.0 }, Vector { x: 6.0, y: 5.0 }]
