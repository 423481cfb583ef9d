// A scout's way round the Keep out patches, for the search for legs to follow in place of the stroke.
import ./course { Course }
import ./point { Point }
import ./scout { Waypoint }
import ./trail { Way }
import ./vector { Vector, units_per_pace }

// A leg that leaves the scout's way keeps this many paces from the stroke at most. That leaves half
// a pace for what's between the spots that are measured.
const furthest_from_stroke = 7.5

// A boat may be launched or landed this many paces from where the scout's was.
const boat_slack = 2

// Each waypoint is one of the search's stations. Any station after them counts as the last.
pub data Guide { waypoints: List<Waypoint>, course: Course } where not waypoints.is_empty()

// Whether a leg may take a pace, which brings it abreast of the stations from `first` to `last`.
pub fn Guide.allows(self, from: Point, to: Point, way: Way, first: Int, last: Int) -> Bool {
  if way == :row and @between(last - boat_slack, last + boat_slack).all(near => near.way == :walk) {
    return false
  }

  @course.fences.allow(from, to) and @between(first, last).all(passed => {
    aside = Vector.of(passed.at).distance(Vector.of(to)) / units_per_pace
    passed.at == to or passed.stray + aside <= furthest_from_stroke
  })
}

fn Guide.between(self, first: Int, last: Int) -> [Waypoint] {
  end = @waypoints.size - 1
  @waypoints[first.clamp(0, end)..min(last, end) + 1]
}

pub fn Guide.passes(self, station: Int, spot: Point) -> Bool { @waypoints.get(station)?.at == spot }

pub fn Guide.may_end_at(self, spot: Point) -> Bool {
  @course.is_in_sight(@course.stations.size - 1, spot)
}
