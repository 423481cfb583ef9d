// A plain way to follow a stroke, for when the search finds none. It takes more legs and pays no
// heed to the water, but it always arrives.
import ./chart { Chart }
import ./compass { Heading }
import ./point { Point, pace, sheet_height, sheet_width }
import ./trail { Move, advance, is_pace_dry, leads_to }
import ./vector { Vector, resample, units_per_pace }

const paces_per_stair = 5.0

pub fn stairs(start: Point, stroke: [Point], goal: Point, chart: Chart) -> Stairs {
  claim result.start == start and not result.moves.is_empty()
  claim is_nearest_stop(result.end, goal)

  var built = Stairs { start, moves: [], end: start }
  corners = resample(stroke.map(Vector.of), paces_per_stair * units_per_pace)

  // The start and the goal stand in for the stroke's own ends.
  for i in 1..corners.size - 1 { built.go_to(clear_of_edge(corners[i].point()), chart) }
  built.go_to(goal, chart)

  // A stroke that ends where it began still has to go somewhere.
  if built.moves.is_empty() {
    built.go(:north, 1, chart)
    built.go(:south, 1, chart)
  }

  built
}

// Whole paces can overshoot a corner, and mustn't leave the sheet.
fn clear_of_edge(corner: Point) -> Point {
  Point {
    x: corner.x.clamp(pace, sheet_width - pace),
    y: corner.y.clamp(pace, sheet_height - pace),
  }
}

pub type Stairs {
  pub readonly start: Point,
  pub readonly moves: List<Move>,
  pub readonly end: Point,
}
  claim leads_to(@end, @start, @moves)
  claim every move in @moves { move.heading is :north | :east | :south | :west }

// It's within half a pace, both across and down.
pub spec fn is_nearest_stop(stop: Point, goal: Point) -> Bool {
  (stop.x - goal.x).abs() <= pace / 2 and (stop.y - goal.y).abs() <= pace / 2
}

fn Stairs.go_to(edit self, corner: Point, chart: Chart) {
  claim @start == old @start and @moves.size >= old @moves.size
  claim is_nearest_stop(@end, corner)

  east = (corner.x - @end.x + pace / 2).floor_div(pace)
  south = (corner.y - @end.y + pace / 2).floor_div(pace)
  @go(if east < 0 { :west } else { :east }, east.abs(), chart)
  @go(if south < 0 { :north } else { :south }, south.abs(), chart)
}

// A move ends wherever a walk gives way to a row, or a row to a walk.
fn Stairs.go(edit self, heading: Heading, paces: Int, chart: Chart) {
  require paces >= 0 and heading is :north | :east | :south | :west
  claim @start == old @start and @moves.size >= old @moves.size + min(paces, 1)
  claim @end.x == old @end.x + paces * heading.dx and @end.y == old @end.y + paces * heading.dy

  var left = paces
  while left > 0 {
    invariant @end.x == old @end.x + (paces - left) * heading.dx
    invariant @end.y == old @end.y + (paces - left) * heading.dy

    is_dry = is_dry_ahead(@end, heading, chart)
    var run = 1
    while run < left and is_dry_ahead(advance(@end, heading, run), heading, chart) == is_dry {
      run += 1
    }

    @moves.push(Move { heading, paces: run })
    @end = advance(@end, heading, run)
    left -= run
  }
}

fn is_dry_ahead(from: Point, heading: Heading, chart: Chart) -> Bool {
  is_pace_dry(from, advance(from, heading, 1), chart)
}
