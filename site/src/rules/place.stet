import ./point { Point }
import ./sketch { Stamp }

pub type Kind = stamped(Stamp) | bay | headland | lake | island

// Something on the map that has a name. A wood or a lake has many spots, and a hut has one.
pub data Place {
  kind: Kind,
  spots: List<Point>,
  name: Text = "",
  // The spots of the coves, capes or ponds that look like this one, and have no name of their own.
  doubles: List<Point> = [],
} where not spots.is_empty()

pub fn Place.nearest_spot(self, to: Point) -> Point {
  @spots.min_by(spot => spot.squared_distance(to)) else panic("a place has a spot")
}

pub fn Place.is_within(self, ticks: Int, point: Point) -> Bool {
  @spots.any(spot => spot.is_within(ticks, point))
}

// Whether a point is inside the ring that the spots make, as a lake's do.
pub fn Place.surrounds(self, point: Point) -> Bool {
  var is_inside = false
  for i, from in @spots {
    to = @spots[(i + 1) % @spots.size]
    if (from.y <= point.y) == (to.y <= point.y) { continue }
    x = from.x + (to.x - from.x) * (point.y - from.y) / (to.y - from.y)
    if point.x < x { is_inside = not is_inside }
  }

  is_inside
}
