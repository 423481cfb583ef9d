// A scout's way round the Keep out patches, for the search for legs to follow in place of the
// stroke.
import ./course { Course }
import ./point { Point }
import ./scout { Waypoint }
import ./trail { Way }
import ./vector { Vector }

// A leg that leaves the scout's way keeps this many paces from the stroke at most, which allows for
// what's between its paces.
const furthest_from_stroke = 7.8

// A boat may be launched or landed this many paces from where the scout's was.
const boat_slack = 2

// Each waypoint is one of the search's stations. Any station after them counts as the last.
pub data Guide { waypoints: List<Waypoint>, course: Course } where not waypoints.is_empty()

// Whether a leg may take a pace, which brings it abreast of the stations from `first` to `last`.
pub fn Guide.allows(self, from: Point, to: Point, way: Way, first: Int, last: Int) -> Bool {
  (way == :walk or @may_row_to(to, last))
    and @course.fences.allow(from, to)
    and @is_abreast(to, first, last)
}

fn Guide.may_row_to(self, spot: Point, station: Int) -> Bool {
  at = Vector.of(spot)
  @around(station).any(near => {
    near.way == :row
      and (near.at == spot
        or @course.is_ferried(near.last_station, at)
        or @course.is_as_drawn(near.last_station, at))
  })
}

pub fn Guide.may_launch_at(self, station: Int) -> Bool {
  near = @around(station)
  (near.size - 1).any_below(i => near[i].way == :walk and near[i + 1].way == :row)
}

fn Guide.is_abreast(self, spot: Point, first: Int, last: Int) -> Bool {
  for passed in @between(first, last) {
    if passed.at == spot { continue }
    for station in passed.first_station..=passed.last_station {
      if @course.stray(station, Vector.of(spot)) > furthest_from_stroke { return false }
    }
  }

  true
}

fn Guide.around(self, station: Int) -> [Waypoint] {
  @between(station - boat_slack, station + boat_slack)
}

fn Guide.between(self, first: Int, last: Int) -> [Waypoint] {
  end = @waypoints.size - 1
  @waypoints[first.clamp(0, end)..min(last, end) + 1]
}

// Whether the scout came to this very spot, in the same way.
pub fn Guide.passes(self, station: Int, spot: Point, way: Way) -> Bool {
  @waypoints.get(station) is some(waypoint) and waypoint.at == spot and waypoint.way == way
}

pub fn Guide.may_end_at(self, station: Int, spot: Point) -> Bool {
  @is_abreast(spot, station, max(station, @waypoints.size))
    and @course.is_in_sight(@course.stations.size - 1, spot)
}
