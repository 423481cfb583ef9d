// Keeps the trail out of the Keep out patches, or says why it can't.
import ./chart { Cell, Chart, Rectangle }
import ./compass { Compass }
import ./cordon { Cordon, clearance, is_barred, stays_outside }
import ./course { Course }
import ./ground { Ground }
import ./guide { Guide }
import ./line { Line }
import ./point { Point, pace }
import ./route {
  Snag, goal_of, is_deserved, is_trail_for, plot, plot_uncut, start_of, walks_clear_of_water,
  will_do,
}
import ./scout { Orders, scout }
import ./simplify { straighten }
import ./trail { Move, Trail }

// To line its paces up with a gap, or to get clear of a patch, the flag moves up to this many
// cells.
const shuffle = 5

// No leg, walked or rowed, starts in a patch or comes within half a pace of its outline.
pub spec fn keeps_out(trail: Trail, cordons: [Cordon]) -> Bool {
  every leg in trail.legs {
    every cordon in cordons {
      stays_outside(Line { from: leg.from, to: leg.to() }, pace / 2, cordon)
    }
  }
}

fn is_clear(trail: Trail, cordons: [Cordon]) -> Bool {
  claim if result { keeps_out(trail, cordons) }
  claim if cordons.is_empty() { result }

  for leg in trail.legs {
    for cordon in cordons {
      if not cordon.is_clear_of(clearance, Line { from: leg.from, to: leg.to() }) { return false }
    }
  }

  true
}

// The trail is the first of these that keeps out of the patches:
// 1. The plain trail, which heeds no patch, and follows the stroke cut short if it can.
// 2. A way round the patches. It's guided by the whole stroke, but doesn't go out and back with it.
// 3. The uncut trail, which heeds no patch either, and follows the whole stroke.
pub fn plot_around(cordons: [Cordon], stroke: [Point], ground: Ground, compass: Compass) -> Trail
    fails Snag {
  claim if succeeds { keeps_out(result, cordons) }
  claim if succeeds { is_trail_for(stroke, result, ground, compass) }
  claim if fails snag { is_deserved(snag, stroke, cordons, ground.chart) }
  claim if succeeds {
    walks_clear_of_water(result, ground.chart)
      or result == plot(stroke, ground, compass)
      or result == plot_uncut(stroke, ground, compass)
  }

  // Patches change nothing about a stroke that's refused anyway, and without any, nothing at all.
  claim if fails snag {
    if plot(stroke, ground, compass) fails first { snag == first } else { not cordons.is_empty() }
  }

  claim if succeeds and cordons.is_empty() { result == plot(stroke, ground, compass) }

  plain = plot(stroke, ground, compass)
  if is_clear(plain, cordons) { return plain }

  uncut = plot_uncut(stroke, ground, compass) else plain
  barred = barred_end(stroke, cordons)
  if barred is none and way_round(cordons, stroke, uncut, ground, compass) is some(found) {
    return found
  }

  if is_clear(uncut, cordons) { return uncut }
  fail barred else Snag.blocked
}

// There's no way round for a stroke that starts or ends in a patch.
fn barred_end(stroke: [Point], cordons: [Cordon]) -> Snag? {
  if is_barred(stroke[0], cordons) { return :starts_in_patch }
  if is_barred(stroke[stroke.size - 1], cordons) { :ends_in_patch } else { none }
}

fn way_round(
  cordons: [Cordon],
  stroke: [Point],
  uncut: Trail,
  ground: Ground,
  compass: Compass,
) -> Trail? {
  claim if result is some(trail) { is_trail_for(stroke, trail, ground, compass) }
  claim if result is some(trail) {
    keeps_out(trail, cordons) and walks_clear_of_water(trail, ground.chart)
  }

  goal = goal_of(stroke, ground) else panic("the uncut trail has a chest")
  course = Course(stroke, uncut, cordons, ground.chart)
  (start, moves) = try search_course(course, stroke[0], goal, ground, compass)

  // The searches aren't proved, so what they find is checked.
  found = Trail(start, moves, ground.chart)
  is_sound = may_start(start, stroke[0], ground.chart)
    and will_do(found, goal, ground.chart, compass)
    and is_clear(found, cordons)
  if is_sound { found } else { none }
}

fn may_start(flag: Point, first: Point, chart: Chart) -> Bool {
  (from, to) = (Cell.under(first), Cell.under(flag))
  (flag.x - first.x).abs() <= 2 * pace
    and (flag.y - first.y).abs() <= 2 * pace
    and (not chart.is_land(from) or chart.island_at(to) == chart.island_at(from))
}

// Returns where the flag goes, and the moves from there.
fn search_course(
  take course: Course,
  first: Point,
  goal: Point,
  ground: Ground,
  compass: Compass,
) -> (Point, List<Move>)? {
  wanted = start_of(first, ground)
  nearby = Rectangle.around(Cell.under(wanted), shuffle).cells().map(cell => cell.center())
  starts = ([wanted] + nearby.sorted_by(spot => spot.squared_distance(wanted))).filter(spot => {
    may_start(spot, first, ground.chart)
      and ground.chart.is_land(Cell.under(spot)) == ground.chart.is_land(Cell.under(wanted))
      and course.fences.allow(spot, spot)
      and course.is_in_sight(0, spot)
  })

  // From one spot, four headings reach few others, so the first try is quick. It's nearly always
  // enough.
  quick = Orders {
    starts: [try starts.first()],
    goal,
    headings: Compass.four_points.headings(),
    may_add_boats: false,
  }

  thorough = Orders { starts, goal, headings: compass.headings(), may_add_boats: true }
  waypoints = scout(course, quick, ground) else try scout(course, thorough, ground)
  start = copy waypoints[0].at
  (start, try straighten(Guide { waypoints, course }, goal, ground, compass))
}
