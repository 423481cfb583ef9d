// Shapes for other tests to sketch with. They're measured in paces.
import math { pi }
import ./chart { Cell, Chart }
import ./cordon { Cordon }
import ./line { Line }
import ./point { Point, pace }
import ./sketch { Dot, Fill, Loop, Sketch, nearest_dot }
import ./trail { Trail }
import ./vector { Vector }

// The map that most tests start from: one island of 80 paces by 50, whose coast isn't roughened.
pub const garden = Sketch { loops: [box(10, 10, 90, 60)], roughness: 0 }

pub const two_islands = Sketch { loops: [box(10, 10, 50, 50), box(60, 10, 90, 50)], roughness: 0 }

// The corners of a stroke that goes 60 paces east, through the middle of the garden.
pub const eastward = [(20, 35), (80, 35)]

pub fn at(east: Int, south: Int) -> Dot { Point { x: east * pace, y: south * pace } }

pub fn dots(corners: [(Int, Int)]) -> List<Dot> { corners.map(((east, south)) => at(east, south)) }

pub fn line(from: (Int, Int), to: (Int, Int)) -> Line {
  Line { from: at(from.0, from.1), to: at(to.0, to.1) }
}

pub fn box(left: Int, top: Int, right: Int, bottom: Int, fill: Fill = :land) -> Loop {
  Loop { fill, dots: dots([(left, top), (right, top), (right, bottom), (left, bottom)]) }
}

pub fn disc(middle: Point, radius: Int, fill: Fill = :land) -> Loop {
  rim = List.filled_by(48, i => Vector {
    x: (F64(i) * pi / 24.0).cos(),
    y: (F64(i) * pi / 24.0).sin(),
  })

  Loop {
    fill,
    dots: rim.map(way => nearest_dot((Vector.of(middle) + way * F64(10 * radius)).point())),
  }
}

pub fn rope(corners: [(Int, Int)]) -> Cordon { Cordon { dots: dots(corners) } }

pub fn bed(left: Int, top: Int, right: Int, bottom: Int) -> Cordon {
  Cordon { dots: box(left, top, right, bottom).dots }
}

// How near the straight way between two points comes to any of these, in a picture's units. It's
// for cordons that don't cross themselves.
pub fn gap_to(cordons: [Cordon], from: Vector, to: Vector) -> F64 {
  var least = F64.infinity()
  for outline in cordons.map(each => each.dots.map(Vector.of)) {
    if is_inside([outline], from) or is_crossed([outline], from, to) { return 0.0 }
    for i, a in outline {
      b = outline[(i + 1) % outline.size]
      least = min(least, min(distance_to(from, a, b), distance_to(to, a, b)))
      least = min(least, distance_to(a, from, to))
    }
  }

  least
}

// From a point to the straight line between two others.
pub fn distance_to(point: Vector, a: Vector, b: Vector) -> F64 {
  if (point - a).dot(b - a) <= 0.0 { return point.distance(a) }
  if (point - b).dot(a - b) <= 0.0 { return point.distance(b) }
  ((b.x - a.x) * (point.y - a.y) - (b.y - a.y) * (point.x - a.x)).abs() / a.distance(b)
}

pub fn island_at(chart: Chart, east: Int, south: Int) -> Int {
  chart.island_at(Cell.under(at(east, south)))
}

// Whether a point is inside an odd number of these closed lines, which is how land is painted.
pub fn is_inside(lines: [List<Vector>], point: Vector) -> Bool {
  var is_odd = false
  for line in lines {
    for i, a in line {
      b = line[(i + 1) % line.size]
      if (a.y > point.y) == (b.y > point.y) { continue }
      if point.x < a.x + (b.x - a.x) * (point.y - a.y) / (b.y - a.y) { is_odd = not is_odd }
    }
  }

  is_odd
}

// Whether the straight way between two points crosses any of these closed lines.
pub fn is_crossed(lines: [List<Vector>], from: Vector, to: Vector) -> Bool {
  for line in lines {
    for i, a in line {
      b = line[(i + 1) % line.size]
      if is_right_of(a, from, to) == is_right_of(b, from, to) { continue }
      if is_right_of(from, a, b) != is_right_of(to, a, b) { return true }
    }
  }

  false
}

fn is_right_of(point: Vector, from: Vector, to: Vector) -> Bool {
  (to.x - from.x) * (point.y - from.y) > (to.y - from.y) * (point.x - from.x)
}

// Each leg in a few words, such as "walk 20 east".
pub fn legs_of(trail: Trail) -> List<Text> {
  trail.legs.map(leg => "{leg.way.name} {leg.paces} {leg.heading.words}")
}

// Does what orders such as "Walk 3 paces north-east" say, by trigonometry of its own.
pub fn follow(start: Vector, orders: [Text]) -> Vector {
  points = [
    "north", "north-east", "east", "south-east", "south", "south-west", "west", "north-west",
  ]
  var here = start
  for order in orders {
    [_, count, _, heading] = order.words().list() else panic("an order has four words")
    angle = (45.0 * F64(points.find(heading) else panic("that's no heading"))).to_radians()
    paces = F64(count.to_int() else panic("paces are whole"))
    here += Vector { x: angle.sin(), y: -angle.cos() } * paces * 10.0
  }

  here
}
