// Shapes for other tests to sketch with. They're measured in paces.
import ./chart { Cell, Chart }
import ./point { Point, pace }
import ./sketch { Dot, Fill, Loop }
import ./vector { Vector }

pub fn at(east: Int, south: Int) -> Dot { Point { x: east * pace, y: south * pace } }

pub fn dots(corners: [(Int, Int)]) -> List<Dot> { corners.map(((east, south)) => at(east, south)) }

pub fn box(left: Int, top: Int, right: Int, bottom: Int, fill: Fill = :land) -> Loop {
  Loop { fill, dots: dots([(left, top), (right, top), (right, bottom), (left, bottom)]) }
}

pub fn island_at(chart: Chart, east: Int, south: Int) -> Int {
  chart.island_at(Cell.under(at(east, south)))
}

// Whether a point is inside an odd number of these closed lines, which is how land is painted.
pub fn is_inside(lines: [List<Vector>], point: Vector) -> Bool {
  var is_odd = false
  for line in lines {
    for i, a in line {
      b = line[(i + 1) % line.size]
      if (a.y > point.y) == (b.y > point.y) { continue }
      if point.x < a.x + (b.x - a.x) * (point.y - a.y) / (b.y - a.y) { is_odd = not is_odd }
    }
  }

  is_odd
}

// Whether the straight way between two points crosses any of these closed lines.
pub fn is_crossed(lines: [List<Vector>], from: Vector, to: Vector) -> Bool {
  for line in lines {
    for i, a in line {
      b = line[(i + 1) % line.size]
      if is_right_of(a, from, to) == is_right_of(b, from, to) { continue }
      if is_right_of(from, a, b) != is_right_of(to, a, b) { return true }
    }
  }

  false
}

fn is_right_of(point: Vector, from: Vector, to: Vector) -> Bool {
  (to.x - from.x) * (point.y - from.y) > (to.y - from.y) * (point.x - from.x)
}

// Does what orders such as "Walk 3 paces north-east" say, by trigonometry of its own.
pub fn follow(start: Vector, orders: [Text]) -> Vector {
  points = [
    "north", "north-east", "east", "south-east", "south", "south-west", "west", "north-west",
  ]
  var here = start
  for order in orders {
    [_, count, _, heading] = order.words().list() else panic("an order has four words")
    angle = (45.0 * F64(points.find(heading) else panic("that's no heading"))).to_radians()
    paces = F64(count.to_int() else panic("paces are whole"))
    here += Vector { x: angle.sin(), y: -angle.cos() } * paces * 10.0
  }

  here
}
