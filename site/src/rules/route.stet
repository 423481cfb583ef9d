// Makes a trail from the stroke that the parent drew, or says why it can't.
import ./chart { Cell }
import ./compass { Compass }
import ./ground { Ground }
import ./point { Point, pace }
import ./simplify { simplify }
import ./trail { Trail }

pub type Snag = not_drawn | too_short | ends_at_sea | no_way_through

// The trail's ends move up to this many cells, to be this far from the sea.
const nudge = 6
const chest_reach = 10
const beach = 15.0

// Where the chest should be: where the pen lifted, or a little inland if that's on the shore.
pub fn goal_of(stroke: [Point], ground: Ground) -> Point? {
  ashore = try ground.firm_spot(try stroke.last(), chest_reach, beach)

  // If that barely reached the land, a second move takes it up the beach.
  ground.firm_spot(ashore, nudge, beach)
}

pub fn plot(stroke: [Point], ground: Ground, compass: Compass) -> Trail fails Snag {
  claim if succeeds {
    every leg in result.legs { (leg.way == :walk) == leg.is_dry(ground.chart) }
  }

  claim if succeeds {
    ground.chart.is_land(Cell.under(result.chest)) and not result.legs.is_empty()
  }

  claim if succeeds {
    goal_of(stroke, ground) is some(wanted) and result.chest.is_within(pace, wanted)
  }

  first = stroke.first() else fail Snag.not_drawn
  if stroke.all(dot => dot.is_within(3 * pace, first)) { fail Snag.too_short }
  goal = goal_of(stroke, ground) else fail Snag.ends_at_sea

  // A trail may start at sea, aboard a ship.
  start = ground.firm_spot(first, nudge, beach) else first
  moves = simplify(start, stroke, goal, ground, compass) else fail Snag.no_way_through

  // The search isn't proved, so what it finds is checked.
  trail = Trail(start, moves, ground.chart)
  is_buried = trail.chest.is_within(pace, goal) and ground.chart.is_land(Cell.under(trail.chest))
  if moves.is_empty() or not is_buried { fail Snag.no_way_through }
  trail
}
