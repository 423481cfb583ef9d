import ./point { Point, pace }

// How far one pace goes on each heading, in ticks. A diagonal pace isn't the diagonal of a square,
// since a child's stride doesn't grow when they turn.
pub table Heading | words: Str   | dx: Int | dy: Int {
  north           | "north"      | 0       | -10_000
  north_east      | "north-east" | 7071    | -7071
  east            | "east"       | 10_000  | 0
  south_east      | "south-east" | 7071    | 7071
  south           | "south"      | 0       | 10_000
  south_west      | "south-west" | -7071   | 7071
  west            | "west"       | -10_000 | 0
  north_west      | "north-west" | -7071   | -7071
}

// A pace is the same length on every heading, to the nearest tick.
claim every heading: Heading {
  (pace - 1) * (pace - 1) < heading.dx * heading.dx + heading.dy * heading.dy <= pace * pace
}

// Young children may know only north, east, south and west.
pub type Compass = four_points | eight_points

pub fn Compass.has(self, heading: Heading) -> Bool {
  claim result == (self == :eight_points or heading is :north | :east | :south | :west)

  self == :eight_points or heading.dx == 0 or heading.dy == 0
}

pub fn Compass.headings(self) -> List<Heading> { Heading.all.filter(heading => @has(heading)) }

// How far a look from one point to another goes along this heading, on a scale of its own.
pub fn Heading.agreement(self, from: Point, to: Point) -> Int {
  @dx * (to.x - from.x) + @dy * (to.y - from.y)
}

// The point of the compass that's nearest to the way from one place to another.
pub fn Compass.bearing(self, from: Point, to: Point) -> Heading {
  claim @has(result)
  claim every other in Heading.all {
    if @has(other) { other.agreement(from, to) <= result.agreement(from, to) }
  }

  var best = Heading.north
  for heading in Heading.all {
    if @has(heading) and heading.agreement(from, to) > best.agreement(from, to) { best = heading }
  }

  best
}
