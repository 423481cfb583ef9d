import ./line { Line }
import ./point { Point }

// A closed line, which goes on from its last point to its first.
pub type Ring = List<Point>

pub fn encloses(ring: [Point], point: Point) -> Bool {
  var is_inside = false
  for i, from in ring {
    to = ring[(i + 1) % ring.size]
    if (from.y <= point.y) == (to.y <= point.y) { continue }
    x = from.x + (to.x - from.x) * (point.y - from.y) / (to.y - from.y)
    if point.x < x { is_inside = not is_inside }
  }

  is_inside
}

// Whether the straight way between two points goes over the line.
pub fn is_crossed(ring: [Point], from: Point, to: Point) -> Bool {
  way = Line { from, to }
  ring.size.any_below(i => {
    edge = Line { from: ring[i], to: ring[(i + 1) % ring.size] }
    has_one_end_on_right(edge, way) and has_one_end_on_right(way, edge)
  })
}

fn has_one_end_on_right(line: Line, of: Line) -> Bool {
  (of.side_of(line.from) > 0) != (of.side_of(line.to) > 0)
}
