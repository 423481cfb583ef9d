// Makes a trail from the stroke that the parent drew, or says why it can't.
import ./chart { Cell, Chart, Rectangle }
import ./compass { Compass }
import ./cordon { Cordon, is_barred }
import ./ground { Ground }
import ./line { Line }
import ./point { Point, pace }
import ./simplify { can_bury, simplify }
import ./stairs { is_nearest_stop, stairs }
import ./trail { Trail, is_clear_of_water, is_on_land }

pub type Snag =
  | not_drawn
  | too_short
  | ends_at_sea
  | no_way_through
  | starts_in_patch
  | ends_in_patch
  | blocked

// The trail's ends move up to this many cells, to be this far from the sea.
const nudge = 6
const chest_reach = 10
const beach = 15.0

// The trail begins about where the pen went down, and ends about where it lifted. Neither end
// leaves the island that it was put on.
pub spec fn has_ends_of(stroke: [Point], trail: Trail, chart: Chart) -> Bool {
  end = stroke.last() else return false
  not trail.legs.is_empty()
    and is_within_square(2, trail.start, stroke[0])
    and is_within_square(6, trail.chest, end)
    and chart.keeps_to_island(stroke[0], trail.start)
    and chart.keeps_to_island(end, trail.chest)
    and if is_up_the_beach(end, chart) { trail.chest.is_within(pace, end) }
}

spec fn is_within_square(paces: Int, a: Point, b: Point) -> Bool {
  (a.x - b.x).abs() <= paces * pace and (a.y - b.y).abs() <= paces * pace
}

// What's true of every trail, however it was found.
pub spec fn is_trail_for(stroke: [Point], trail: Trail, ground: Ground, compass: Compass) -> Bool {
  opaque
  has_ends_of(stroke, trail, ground.chart)
    and goal_of(stroke, ground) is some(goal)
    and gets_to(goal, trail, ground.chart, compass)
}

// Its legs keep to the compass, are walked just where they're dry, and end on land by the goal.
spec fn gets_to(goal: Point, trail: Trail, chart: Chart, compass: Compass) -> Bool {
  not trail.legs.is_empty()
    and chart.is_land(Cell.under(trail.chest))
    and chart.island_at(Cell.under(trail.chest)) == chart.island_at(Cell.under(goal))
    and trail.chest.is_within(pace, goal)
    and every leg in trail.legs {
      compass.has(leg.heading) and (leg.way == :walk) == is_on_land(leg, chart)
    }
}

// A stroke is refused only for a reason that's true of it.
pub spec fn is_deserved(snag: Snag, stroke: [Point], cordons: [Cordon], chart: Chart) -> Bool {
  end = stroke.last() else return snag == :not_drawn
  match snag {
    :not_drawn => false
    :too_short => every dot in stroke { dot.is_within(3 * pace, stroke[0]) }
    :ends_at_sea => chart.is_all_sea(Rectangle.around(Cell.under(end), 10))
    :no_way_through => not is_up_the_beach(end, chart)
    :starts_in_patch => is_barred(stroke[0], cordons)
    :ends_in_patch => not is_barred(stroke[0], cordons) and is_barred(end, cordons)
    :blocked => not (cordons.is_empty() or is_barred(stroke[0], cordons) or is_barred(end, cordons))
  }
}

// Every walking leg keeps a cell, which is a quarter of a pace, from the water.
pub spec fn walks_clear_of_water(trail: Trail, chart: Chart) -> Bool {
  every leg in trail.legs {
    if leg.way == :walk { is_clear_of_water(leg, chart) }
  }
}

spec fn is_stairs(trail: Trail, stroke: [Point], ground: Ground) -> Bool {
  goal = goal_of(stroke, ground) else return false
  any start: Point {
    by_stairs(start, stroke, goal, ground.chart) == trail
      or by_stairs(start, cut_short(stroke, ground), goal, ground.chart) == trail
  }
}

// There's land for a pace and a quarter all round.
fn is_up_the_beach(spot: Point, chart: Chart) -> Bool {
  claim result == every cell: Cell {
    middle = Cell.under(spot)
    is_near = (cell.column - middle.column).abs() <= 5 and (cell.row - middle.row).abs() <= 5
    if is_near { chart.is_land(cell) }
  }

  chart.is_dry(Rectangle.around(Cell.under(spot), 5))
}

// Where the flag should be. A trail may start at sea, aboard a ship.
pub fn start_of(first: Point, ground: Ground) -> Point {
  ground.firm_spot(first, nudge, beach) else first
}

// Where the chest should be: where the pen lifted, or a little inland if that's on the shore.
pub fn goal_of(stroke: [Point], ground: Ground) -> Point? {
  end = try stroke.last()
  if is_up_the_beach(end, ground.chart) { return end }
  ashore = try ground.firm_spot(end, chest_reach, beach)

  // If that barely reached the land, a second move takes it up the beach.
  ground.firm_spot(ashore, nudge, beach) else ashore
}

// The forms of a stroke that a trail may follow, in the order that they're tried: cut short, and
// then whole, so that the cut is never what gets it refused. Most have nothing to cut, and so have
// one form.
pub fn forms_of(stroke: [Point], ground: Ground) -> List<List<Point>> {
  short = cut_short(stroke, ground)
  if short == stroke { [short] } else { [short, stroke.list()] }
}

// A stroke that ends on the shore has often gone past the chest's spot. This stops it where its
// last few paces come nearest, so that the legs don't follow it out and come back.
fn cut_short(stroke: [Point], ground: Ground) -> List<Point> {
  claim if stroke.last() is some(end) and is_up_the_beach(end, ground.chart) { result == stroke }

  goal = goal_of(stroke, ground) else return stroke.list()
  var nearest = stroke[stroke.size - 1], kept = stroke.size - 1
  if nearest == goal { return stroke.list() }

  reach = nearest.squared_distance(goal).isqrt() + pace
  for i in reverse 1..stroke.size {
    for spot in reverse Line { from: stroke[i - 1], to: stroke[i] }.spots(pace / 4) {
      if not spot.is_within(reach, goal) { return stroke[..kept] + [nearest] }
      if spot.squared_distance(goal) < nearest.squared_distance(goal) {
        (nearest, kept) = (spot, i)
      }
    }
  }

  stroke[..kept] + [nearest]
}

// The trail that there would be with no Keep out patches. It's from a search along each form of the
// stroke in turn, or else it's stairs along the first.
pub fn plot(stroke: [Point], ground: Ground, compass: Compass) -> Trail fails Snag {
  claim if succeeds { is_trail_for(stroke, result, ground, compass) }
  claim if succeeds {
    walks_clear_of_water(result, ground.chart) or is_stairs(result, stroke, ground)
  }

  claim if fails snag { is_deserved(snag, stroke, [], ground.chart) }
  claim if fails snag {
    snag is :not_drawn | :too_short | :ends_at_sea | :no_way_through
  }

  first = stroke.first() else fail Snag.not_drawn
  if stroke.all(dot => dot.is_within(3 * pace, first)) { fail Snag.too_short }
  goal = goal_of(stroke, ground) else fail Snag.ends_at_sea

  start = start_of(first, ground)
  forms = forms_of(stroke, ground)
  for form in forms {
    if by_search(start, form, goal, ground, compass) is some(found) { return found }
  }

  by_stairs(start, forms[0], goal, ground.chart) else fail Snag.no_way_through
}

// The same, along only the whole of a stroke that `plot` would cut short. It's none for any other
// stroke, or if there's no such trail.
pub fn plot_uncut(stroke: [Point], ground: Ground, compass: Compass) -> Trail? {
  claim if result is some(trail) { is_trail_for(stroke, trail, ground, compass) }
  claim if result is some(trail) {
    walks_clear_of_water(trail, ground.chart) or is_stairs(trail, stroke, ground)
  }

  if forms_of(stroke, ground).size == 1 { return none }
  (start, goal) = (start_of(stroke[0], ground), try goal_of(stroke, ground))
  by_search(start, stroke, goal, ground, compass) else by_stairs(start, stroke, goal, ground.chart)
}

// The search isn't proved, so what it finds is checked.
fn by_search(
  start: Point,
  stroke: [Point],
  goal: Point,
  ground: Ground,
  compass: Compass,
) -> Trail? {
  claim if result is some(trail) {
    trail.start == start
      and gets_to(goal, trail, ground.chart, compass)
      and walks_clear_of_water(trail, ground.chart)
  }

  found = Trail(start, try simplify(start, stroke, goal, ground, compass), ground.chart)
  if will_do(found, goal, ground.chart, compass) { found } else { none }
}

pub fn will_do(trail: Trail, goal: Point, chart: Chart, compass: Compass) -> Bool {
  keeps_to_compass = trail.legs.all(leg => compass.has(leg.heading))
  keeps_clear = trail.legs.all(leg => leg.way == :row or leg.has_dry_footing(chart))
  keeps_to_compass and keeps_clear and buries_at(goal, trail, chart)
}

fn by_stairs(start: Point, stroke: [Point], goal: Point, chart: Chart) -> Trail? {
  claim if is_up_the_beach(goal, chart) { result is not none }
  claim if result is some(trail) {
    trail.start == Cell.under(start).center()
      and every compass: Compass { gets_to(goal, trail, chart, compass) }
  }

  // A pace is a whole number of cells, so stairs from the center of one keep in line with the
  // centers. Those are drawn just as they're charted, and the edge of a cell may not be.
  center = Cell.under(start).center()
  trail = Trail(center, stairs(center, stroke, goal, chart).moves, chart)
  proof nearest_stop_is_near(trail.chest, goal)
  proof beach_is_one_island(chart, Cell.under(goal), Cell.under(trail.chest))
  if buries_at(goal, trail, chart) { trail } else { none }
}

fn buries_at(goal: Point, trail: Trail, chart: Chart) -> Bool {
  not trail.legs.is_empty() and can_bury(trail.chest, goal, chart)
}

proof fn nearest_stop_is_near(stop: Point, goal: Point) {
  require is_nearest_stop(stop, goal)
  claim stop.is_within(pace, goal)
  claim (Cell.under(stop).column - Cell.under(goal).column).abs() <= 2
  claim (Cell.under(stop).row - Cell.under(goal).row).abs() <= 2
}

proof fn beach_is_one_island(chart: Chart, middle: Cell, cell: Cell) {
  require Rectangle.around(middle, 2).has(cell)
  claim if chart.is_dry(Rectangle.around(middle, 5)) {
    chart.island_at(cell) == chart.island_at(middle)
  }

  between = Cell { column: (middle.column + cell.column) / 2, row: (middle.row + cell.row) / 2 }
  prove middle.touches(between) and between.touches(cell)
}
