// Straight lines, and how near they come to each other.
import ./point { Point }
import ./vector { Vector }

// A line includes both of its ends, which may be the same point.
pub data Line { from: Point, to: Point }

// This is positive for a point on the line's right, and zero for one that's in line with it.
pub fn Line.side_of(self, point: Point) -> Int {
  (@to.x - @from.x) * (point.y - @from.y) - (@to.y - @from.y) * (point.x - @from.x)
}

// Whether the two have any spot in common.
pub fn Line.meets(self, other: Line) -> Bool {
  not @is_beyond(0, other) and @is_straddled_by(other) and other.is_straddled_by(self)
}

fn Line.is_straddled_by(self, other: Line) -> Bool {
  @side_of(other.from).sign() * @side_of(other.to).sign() <= 0
}

// Whether it's all over this far to the north, east, south or west of the other.
pub fn Line.is_beyond(self, ticks: Int, other: Line) -> Bool {
  min(@from.x, @to.x) - max(other.from.x, other.to.x) > ticks
    or min(other.from.x, other.to.x) - max(@from.x, @to.x) > ticks
    or min(@from.y, @to.y) - max(other.from.y, other.to.y) > ticks
    or min(other.from.y, other.to.y) - max(@from.y, @to.y) > ticks
}

// The diagonal of the smallest upright rectangle that holds these points.
pub fn bounds_of(points: [Point]) -> Line {
  require not points.is_empty()
  claim every point in points {
    result.from.x <= point.x <= result.to.x and result.from.y <= point.y <= result.to.y
  }

  var low = points[0], high = points[0]
  for point in points {
    low = Point { x: min(low.x, point.x), y: min(low.y, point.y) }
    high = Point { x: max(high.x, point.x), y: max(high.y, point.y) }
  }

  Line { from: low, to: high }
}

// Points from one end of the line up to the other, which is left out. They're evenly spread, and at
// most `spacing` ticks apart.
pub fn Line.spots(self, spacing: Int) -> List<Point> {
  length = F64(@from.squared_distance(@to)).sqrt().ceil().to_int_clamped()
  count = max(length.ceil_div(spacing), 1)
  List.filled_by(count, i => Point {
    x: @from.x + (@to.x - @from.x) * i / count,
    y: @from.y + (@to.y - @from.y) * i / count,
  })
}

// However far along each line one goes, in parts of a whole, the two spots are over `ticks` apart.
pub spec fn are_apart(ticks: Int, a: Line, b: Line) -> Bool {
  every whole: Int {
    every i in 0..=whole {
      every j in 0..=whole {
        if whole > 0 { are_spots_apart(ticks, a, i, b, j, whole) }
      }
    }
  }
}

pub spec fn are_spots_apart(ticks: Int, a: Line, i: Int, b: Line, j: Int, whole: Int) -> Bool {
  east = blend(a.from.x, a.to.x, i, whole) - blend(b.from.x, b.to.x, j, whole)
  south = blend(a.from.y, a.to.y, i, whole) - blend(b.from.y, b.to.y, j, whole)
  east * east + south * south > (ticks * whole) * (ticks * whole)
}

// This is `whole` times the number that's `part / whole` of the way from one to the other.
pub spec fn blend(from: Int, to: Int, part: Int, whole: Int) -> Int {
  from * (whole - part) + to * part
}

// A direction is a step of at most this many ticks.
const stride = 1_000_000

// Floats suggest the direction in which the two lie apart, and whole numbers check it. So this may
// be false of lines that clear each other by only a few ticks.
pub fn Line.keeps_from(self, ticks: Int, other: Line) -> Bool {
  require ticks >= 0
  claim if result { are_apart(ticks, self, other) }

  if @is_beyond(ticks, other) {
    proof beyond_is_apart(ticks, self, other)
    return true
  }

  direction = @direction_from(other)
  proof ahead_is_apart(ticks, self, other, direction.x, direction.y)
  @is_ahead(ticks, other, direction)
}

// Whether it's all over `ticks` further in this direction than any of the other is.
fn Line.is_ahead(self, ticks: Int, other: Line, direction: Point) -> Bool {
  rear = min(reach(@from, direction), reach(@to, direction))
  front = max(reach(other.from, direction), reach(other.to, direction))
  reach(direction, direction) <= stride * stride and rear - front > ticks * stride
}

fn reach(point: Point, direction: Point) -> Int { point.x * direction.x + point.y * direction.y }

// Lines that don't meet are nearest at one of their four ends.
fn Line.direction_from(self, other: Line) -> Point {
  var shortest = other.way_to(@from)
  for way in [other.way_to(@to), @way_to(other.from) * -1.0, @way_to(other.to) * -1.0] {
    if way.dot(way) < shortest.dot(shortest) { shortest = way }
  }

  step = shortest.unit() * F64(stride - 1)
  Point { x: step.x.to_int_clamped(), y: step.y.to_int_clamped() }
}

// The shortest way from the line to a point.
fn Line.way_to(self, point: Point) -> Vector {
  along = Vector.of(@to) - Vector.of(@from)
  way = Vector.of(point) - Vector.of(@from)
  if @from == @to { return way }
  way - along * (way.dot(along) / along.dot(along)).clamp(0.0, 1.0)
}

// The rest of this file shows why that check is enough.

spec fn lies_ahead(ticks: Int, a: Line, b: Line, east: Int, south: Int) -> Bool {
  rear = min(a.from.x * east + a.from.y * south, a.to.x * east + a.to.y * south)
  front = max(b.from.x * east + b.from.y * south, b.to.x * east + b.to.y * south)
  east * east + south * south <= stride * stride and rear - front > ticks * stride
}

pub proof fn beyond_is_apart(ticks: Int, a: Line, b: Line) {
  require ticks >= 0 and a.is_beyond(ticks, b)
  claim are_apart(ticks, a, b)

  ahead_is_apart(ticks, a, b, stride, 0)
  ahead_is_apart(ticks, a, b, -stride, 0)
  ahead_is_apart(ticks, a, b, 0, stride)
  ahead_is_apart(ticks, a, b, 0, -stride)
}

proof fn ahead_is_apart(ticks: Int, a: Line, b: Line, east: Int, south: Int) {
  require ticks >= 0
  claim if lies_ahead(ticks, a, b, east, south) { are_apart(ticks, a, b) }

  if not lies_ahead(ticks, a, b, east, south) { return }
  prove every whole: Int {
    every i in 0..=whole {
      every j in 0..=whole {
        if whole > 0 { are_spots_apart(ticks, a, i, b, j, whole) }
      }
    }
  } by {
    if whole > 0 { spot_ahead_is_apart(ticks, a, i, b, j, whole, east, south) }
  }
}

proof fn spot_ahead_is_apart(
  ticks: Int,
  a: Line,
  i: Int,
  b: Line,
  j: Int,
  whole: Int,
  east: Int,
  south: Int,
) {
  require ticks >= 0 and whole > 0 and 0 <= i <= whole and 0 <= j <= whole
  require lies_ahead(ticks, a, b, east, south)
  claim are_spots_apart(ticks, a, i, b, j, whole)

  x = blend(a.from.x, a.to.x, i, whole) - blend(b.from.x, b.to.x, j, whole)
  y = blend(a.from.y, a.to.y, i, whole) - blend(b.from.y, b.to.y, j, whole)
  shadow_is_no_longer(x, y, east, south, ticks * whole)
}

// This is the Cauchy-Schwarz inequality.
proof fn shadow_is_no_longer(x: Int, y: Int, east: Int, south: Int, length: Int) {
  require length >= 0 and east * east + south * south <= stride * stride
  require x * east + y * south > length * stride
  claim x * x + y * y > length * length

  (along, across) = (x * east + y * south, x * south - y * east)

  // By Pythagoras, the shadow and what's left across it make up the whole.
  prove along * along + across * across == (x * x + y * y) * (east * east + south * south)
  prove (x * x + y * y) * (east * east + south * south) <= (x * x + y * y) * stride * stride
  squares_keep_order(length * stride, along)
  squares_keep_order(0, across.abs())
}

pub proof fn squares_keep_order(less: Int, more: Int) {
  claim if 0 <= less < more { less * less < more * more }
}
