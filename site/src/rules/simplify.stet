// Searches for a few long legs that follow a wandering stroke.
//
// The stroke is cut into stations a pace apart. For each station in turn, the search takes the
// cheapest few trails that have got that far, and tries another leg on every heading. A leg costs
// something, and so does straying from the stroke, skirting the shore or taking to a boat.
import ./chart { Cell, Chart }
import ./compass { Compass, Heading }
import ./ground { Ground }
import ./guide { Guide }
import ./point { Point, pace }
import ./shores { crosses_water, is_drawn_as_land }
import ./trail { Move, Way, advance, footing }
import ./vector { Vector, resample, units_per_pace }

// The unit of cost is one pace that's taken a pace away from the stroke.
const leg_cost = 30.0
const short_leg_cost = 24.0
pub const boat_cost = 50.0
const dragged_boat_cost = 12.0
const miss_cost = 15.0

// These are in paces.
const furthest_stray = 6.0
const shore_room = 2.5

const stations_per_pace = 3

// The last station is repeated, which leaves room for a few more legs to close in on it.
const spare_stations = 8

// The end of one trail so far. `previous` is the place in `Search.corners` of the corner before it.
data Corner { at: Point, cost: F64, previous: Int, leg: (Move, Way)? }

// How a leg ends, and how many such trails a station keeps. If they all competed, those that dither
// on the beach, and have yet to pay for a boat, would crowd out every one that crosses the water.
// A place is also kept for a trail that's exactly on a scout's way, since that's sure to get
// through.
table Berth | places: Int {
  on_foot   | 6
  launching | 1
  afloat    | 2
  landing   | 1
  guided    | 1
}

table berth_between(way: Way, way_ahead: Way) -> Berth {
  :walk | :walk => :on_foot
  :walk | :row  => :launching
  :row  | :row  => :afloat
  :row  | :walk => :landing
}

type Search {
  stations: List<Vector>,
  goal: Point,
  guide: Guide?,
  corners: List<Corner> = [],
  // By station, and then by berth.
  waiting: List<List<List<Corner>>>,
  best: Corner? = none,
}

// Whether this spot will do for a chest that's wanted at `goal`. A strait can be narrower than a
// pace, so being near isn't enough.
pub fn can_bury(spot: Point, goal: Point, chart: Chart) -> Bool {
  spot.is_within(pace, goal)
    and is_drawn_as_land(spot, chart)
    and chart.island_at(Cell.under(spot)) == chart.island_at(Cell.under(goal))
}

// Moves from `start`, by way of `stroke`, to where a chest can be buried near `goal`.
pub fn simplify(
  start: Point,
  stroke: [Point],
  goal: Point,
  ground: Ground,
  compass: Compass,
) -> List<Move>? {
  find_legs(start, stations_along(start, stroke, goal), goal, none, ground, compass)
}

// The same, from the start of a scout's way round the Keep out patches, and by way of that.
pub fn straighten(take guide: Guide, goal: Point, ground: Ground, compass: Compass) -> List<Move>? {
  start = copy guide.waypoints[0].at
  stations = guide.waypoints.map(waypoint => Vector.of(waypoint.at)) + [Vector.of(goal)]
  find_legs(start, stations, goal, guide, ground, compass)
}

fn find_legs(
  start: Point,
  take stations: List<Vector>,
  goal: Point,
  take guide: Guide?,
  ground: Ground,
  compass: Compass,
) -> List<Move>? {
  waiting = List.filled(stations.size + spare_stations, Berth.all.map(_ => List<Corner>()))
  var search = Search { stations, goal, guide, waiting }
  search.offer(0, Corner { at: start, cost: 0.0, previous: 0, leg: none }, :on_foot)

  headings = compass.headings()
  for station in 0..search.waiting.size {
    for corner in search.waiting[station].take().flatten() {
      search.corners.push(corner)
      for heading in headings { search.try_legs(station, heading, ground) }
    }
  }

  search.moves_to(try search.best)
}

// If the start was moved up the beach, the way that the stroke goes, the trail doesn't go back for
// the few paces that it skipped.
fn stations_along(start: Point, stroke: [Point], goal: Point) -> List<Vector> {
  line = resample((stroke + [goal]).map(Vector.of), units_per_pace)
  nearest = line[..min(line.size, 4)].find_min_by(at => at.point().squared_distance(start))
    else panic("the goal is on the line")
  [Vector.of(start)] + line[min(nearest + 1, line.size - 1)..]
}

// Tries legs of each length from the newest corner, until they stray or go between land and water.
fn Search.try_legs(edit self, first_station: Int, heading: Heading, ground: Ground) {
  previous = @corners.size - 1
  from = copy @corners[previous]
  way = way_of(from.at, heading, ground)
  if from.leg is some((move, last_way)) and move.heading == heading and last_way == way { return }

  is_launch = way == :row and from.leg is not some((_, :row))
  if is_launch and @guide is some(guide) and not guide.may_launch_at(first_station) { return }

  var cost = from.cost + leg_cost + if way == :row { boat_cost } else { 0.0 }
  var station = first_station, at = from.at, paces = 0, way_ahead = way
  var is_aground = way == :row
  while way_ahead == way {
    is_aground = is_aground and not crosses_water(at, heading, ground.chart)
    at = advance(at, heading, 1)
    way_ahead = way_of(at, heading, ground)
    paces += 1
    reached = @nearest_station(station, at)
    if not at.is_on_sheet() or (paces > 1 and @stray(reached, at) > furthest_stray) { return }

    first_passed = min(station + 1, reached)
    if @guide is some(guide) {
      // A corner always moves on a station, so that one is passed too.
      last_passed = max(reached, first_station + 1)
      if not guide.allows(advance(at, heading, -1), at, way, first_passed, last_passed) { return }
    }

    cost += shore_cost(at, way, ground)
    for passed in first_passed..=reached { cost += @stray(passed, at).powi(2) }
    station = reached

    // The very edge of the land is too wet to walk, but that's no reason to row along it.
    if is_aground { continue }

    leg = (Move { heading, paces }, way)
    corner = Corner { at, cost: cost + short_leg_cost / F64(paces * paces), previous, leg }
    is_guided = station > first_station and @guide is some(guide) and guide.passes(station, at, way)
    berth = if is_guided { Berth.guided } else { berth_between(way, way_ahead) }
    @offer(max(station, first_station + 1), corner, berth)
    if station >= @stations.size - stations_per_pace { @try_finishing(station, corner, ground) }
  }
}

pub fn way_of(from: Point, heading: Heading, ground: Ground) -> Way {
  is_far_inland = ground.inland.at(Cell.under(from)) > 2.0 * units_per_pace
  if is_far_inland or ground.chart.is_dry(footing(from, advance(from, heading, 1))) {
    :walk
  } else {
    :row
  }
}

pub fn shore_cost(at: Point, way: Way, ground: Ground) -> F64 {
  cell = Cell.under(at)
  if way == :row and ground.chart.is_land(cell) { return dragged_boat_cost }
  2.0 * max(shore_room - ground.shore_distance(cell) / units_per_pace, 0.0).powi(2)
}

// How many paces a point is from a station.
fn Search.stray(self, station: Int, at: Point) -> F64 {
  @stations[min(station, @stations.size - 1)].distance(Vector.of(at)) / units_per_pace
}

// This looks only a little way ahead, so that a trail can't skip a loop where the stroke crosses
// itself.
fn Search.nearest_station(self, station: Int, at: Point) -> Int {
  var nearest = station
  for next in station + 1..min(station + 1 + stations_per_pace, @stations.size) {
    if @stray(next, at) < @stray(nearest, at) { nearest = next }
  }

  nearest
}

// Keeps a corner if it's among the cheapest at its station, and the cheapest at its own spot.
fn Search.offer(edit self, station: Int, corner: Corner, berth: Berth) {
  if station >= @waiting.size { return }
  edit rivals = @waiting[station][Int(berth)]
  if rivals.find_where(rival => rival.at.is_within(pace / 2, corner.at)) is some(twin) {
    if rivals[twin].cost <= corner.cost { return }
    rivals.remove(twin)
  }

  rivals.insert(rivals.partition_point(rival => rival.cost <= corner.cost), corner)
  rivals.truncate(berth.places)
}

fn Search.try_finishing(edit self, station: Int, corner: Corner, ground: Ground) {
  if not can_bury(corner.at, @goal, ground.chart) { return }
  if @guide is some(guide) and not guide.may_end_at(station, corner.at) { return }

  cost = corner.cost + miss_cost * @stray(@stations.size, corner.at).powi(2)
  if cost < (@best?.cost else F64.infinity()) { @best = Corner { ..corner, cost } }
}

fn Search.moves_to(self, end: Corner) -> List<Move> {
  var moves = List<Move>(), corner = end
  while corner.leg is some((move, _)) {
    moves.push(move)
    corner = @corners[corner.previous]
  }

  moves.reversed()
}
