import ./point { Point }

// A closed line, which goes on from its last point to its first.
pub type Ring = List<Point>

pub fn encloses(ring: [Point], point: Point) -> Bool {
  var is_inside = false
  for i, from in ring {
    to = ring[(i + 1) % ring.size]
    if (from.y <= point.y) == (to.y <= point.y) { continue }
    x = from.x + (to.x - from.x) * (point.y - from.y) / (to.y - from.y)
    if point.x < x { is_inside = not is_inside }
  }

  is_inside
}

// Whether the straight way between two points goes over the line.
pub fn is_crossed(ring: [Point], from: Point, to: Point) -> Bool {
  ring.size.any_below(i => {
    (a, b) = (ring[i], ring[(i + 1) % ring.size])
    is_right_of(a, from, to) != is_right_of(b, from, to)
      and is_right_of(from, a, b) != is_right_of(to, a, b)
  })
}

fn is_right_of(point: Point, from: Point, to: Point) -> Bool {
  (to.x - from.x) * (point.y - from.y) > (to.y - from.y) * (point.x - from.x)
}
