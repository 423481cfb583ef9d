// Finds a way round the Keep out patches a pace at a time, without caring how often it turns.
//
// Unlike the search for legs, this drops nothing that might get through. It's Dijkstra's algorithm,
// over where the scout stands and which station of the stroke is abreast of them.
import ./chart { Cell, columns, rows }
import ./compass { Heading }
import ./course { Course, range }
import ./ground { Ground }
import ./point { Point, pace }
import ./shores { crosses_water }
import ./simplify { boat_cost, can_bury, shore_cost, way_of }
import ./trail { Move, Way, advance }
import ./vector { Vector, units_per_pace }

// The unit of cost is that of the search for legs. These two outweigh all else.
const moved_flag_cost = 100_000.0
const new_boat_cost = 100_000_000.0

// One of the scout's paces ended here. It stands for the stroke from one station to another.
pub data Waypoint { at: Point, way: Way, first_station: Int, last_station: Int }

// `starts` are the spots that the flag may have, and the first is where it belongs. With
// `may_add_boats`, the scout may row wherever the stroke keeps away from the patches.
pub data Orders { starts: List<Point>, goal: Point, headings: List<Heading>, may_add_boats: Bool }

data Step {
  at: Point,
  station: Int = 0,
  way: Way = :walk,
  // How many of its ferries' boats the scout has taken.
  boats: Int = 0,
  cost: F64,
  has_moved: Bool = false,
  // How it was reached from `Scout.steps[previous]`. With no move, only the station has changed.
  previous: Int? = none,
  move: Move? = none,
  // Steps with the same key have much the same ways open to them, so only the cheapest is kept.
  key: Int = 0,
}

type Scout { steps: List<Step> = [], waiting: Heap<Step> = Heap(), cheapest: Map<Int, F64> = Map() }

fn is_cheaper(a: Step, b: Step) -> Bool { a.cost < b.cost }

pub fn scout(course: Course, orders: Orders, ground: Ground) -> List<Waypoint>? {
  var search = Scout {}
  for at in orders.starts {
    moved = Vector.of(at).distance(Vector.of(orders.starts[0])) / units_per_pace
    search.offer(Step { at, cost: moved_flag_cost * moved }, course, orders, ground)
  }

  last = course.stations.size - 1
  while search.waiting.pop(is_cheaper) is some(step) {
    if search.cheapest.get(step.key) != step.cost { continue }
    search.steps.push(step)
    if step.station == last
        and step.has_moved
        and can_bury(step.at, orders.goal, ground.chart)
        and course.is_in_sight(last, step.at) {
      return search.waypoints()
    }

    for heading in orders.headings { search.try_move(heading, course, orders, ground) }
    for onward in [1, -1] { search.try_next_bend(onward, course, orders, ground) }
  }

  none
}

// Diagonal paces reach every cell, and can line the scout up with a gap once they're near it. So
// out in the open, a square pace counts as one spot, which saves most of a search that fails.
fn Step.find_key(self, course: Course, orders: Orders, ground: Ground) -> Int {
  var cell = Cell.under(@at)
  if orders.headings.size == Heading.all.size and is_in_the_open(@at, course, orders, ground) {
    cell = Cell { column: cell.column / 4 * 4, row: cell.row / 4 * 4 }
  }

  state = 2 * Int(@way) + if @has_boat_ready(course) { 1 } else { 0 }
  (@station * columns * rows + cell.index()) * 4 + state
}

fn is_in_the_open(at: Point, course: Course, orders: Orders, ground: Ground) -> Bool {
  ground.shore_distance(Cell.under(at)) > 2.0 * units_per_pace
    and not at.is_within(3 * pace, orders.goal)
    and course.fences.are_far_from(at)
}

fn Step.has_boat_ready(self, course: Course) -> Bool {
  course.ferries[@station] is some(ferry) and ferry.boats > @boats
}

fn Scout.offer(edit self, step: Step, course: Course, orders: Orders, ground: Ground) {
  key = step.find_key(course, orders, ground)
  edit cheapest = @cheapest.get_or_insert(key, F64.infinity())
  if step.cost >= cheapest { return }
  cheapest = step.cost
  @waiting.push(Step { ..step, key }, is_cheaper)
}

// A move is one pace. The very edge of the land is too wet to walk, and a leg that's rowed has to
// cross water, so a boat's move goes on over any such paces before and after that.
fn Scout.try_move(edit self, heading: Heading, course: Course, orders: Orders, ground: Ground) {
  var step = Step { ..@steps[@steps.size - 1], previous: @steps.size - 1, has_moved: true }

  way = way_of(step.at, heading, ground)
  var paces = 0, is_aground = way == :row
  loop {
    if way == :row and crosses_water(step.at, heading, ground.chart) {
      if not is_aground { return }
      is_aground = false
    }

    if not step.take_pace(heading, course) { return }
    if way == :row and not step.take_boat(course, orders) { return }
    paces += 1
    step.way = way
    step.move = Move { heading, paces }
    step.cost += 1.0 + shore_cost(step.at, way, ground)
    if not is_aground { @offer(step, course, orders, ground) }
    if way == :walk or way_of(step.at, heading, ground) == :walk { return }
  }
}

// Returns false if the pace is too near a patch, or too far from the stroke.
fn Step.take_pace(edit self, heading: Heading, course: Course) -> Bool {
  (from, left) = (@at, @station)
  @at = advance(from, heading, 1)
  @slide(1, course)
  if @station == left { @slide(-1, course) }
  if @station == left { @keep_up(course) }

  // If both ends of the pace are in range of one station, so is all of it.
  here = Vector.of(@at)
  course.stray(@station, here) <= range
    and (course.stray(left, here) <= range or course.stray(@station, Vector.of(from)) <= range)
    and course.fences.allow(from, @at)
}

// Goes along the stations for as long as they get nearer.
fn Step.slide(edit self, onward: Int, course: Course) {
  here = Vector.of(@at)
  while 0 <= @station + onward < course.stations.size
      and course.stray(@station + onward, here) < course.stray(@station, here) {
    @station += onward
    @keep_up(course)
  }
}

// Each station is paid for as it's reached, so it's dear to leave out part of the stroke.
fn Step.keep_up(edit self, course: Course) {
  stray = course.stray(@station, Vector.of(@at))
  @cost += stray * stray
}

// Returns false if the pace that was just taken would be rowed only to get round a patch.
fn Step.take_boat(edit self, course: Course, orders: Orders) -> Bool {
  here = Vector.of(@at)
  if course.is_ferried(@station, here) and (@way == :row or @has_boat_ready(course)) {
    if @way == :walk {
      @boats += 1
      @cost += boat_cost
    }

    return true
  }

  @cost += new_boat_cost
  orders.may_add_boats and course.is_as_drawn(@station, here)
}

// If the stroke turns away and comes back without getting out of range, the scout may wait for it.
fn Scout.try_next_bend(edit self, onward: Int, course: Course, orders: Orders, ground: Ground) {
  var step = Step { ..@steps[@steps.size - 1], previous: @steps.size - 1, move: none }
  while 0 <= step.station + onward < course.stations.size {
    step.station += onward
    step.keep_up(course)
    if course.stray(step.station, Vector.of(step.at)) > range { return }
    furthest = step.station
    step.slide(onward, course)
    if step.station != furthest { break }
  }

  @offer(step, course, orders, ground)
}

// The way to the newest step.
fn Scout.waypoints(self) -> List<Waypoint> {
  var path: List<Step> = [@steps[@steps.size - 1]]
  while path[path.size - 1].previous is some(previous) { path.push(@steps[previous]) }
  path.reverse()

  var found: List<Waypoint> = [
    Waypoint { at: path[0].at, way: :walk, first_station: 0, last_station: 0 },
  ]
  for i in 1..path.size {
    (from, to) = (path[i - 1], path[i])
    (first_station, last_station) = (min(from.station + 1, to.station), to.station)
    if to.move is some(move) {
      for paces in 1..=move.paces {
        at = advance(from.at, move.heading, paces)
        found.push(Waypoint { at, way: to.way, first_station, last_station })
      }
    } else {
      edit waited = found[found.size - 1]
      waited.first_station = min(waited.first_station, first_station)
      waited.last_station = max(waited.last_station, last_station)
    }
  }

  found
}
