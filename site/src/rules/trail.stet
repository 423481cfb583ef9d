// A trail is what the directions say: a start, and then legs of whole paces along compass headings.
import ./chart { Cell, Chart, Rectangle, cell_size, dry_rectangle_has_land }
import ./compass { Heading }
import ./point { Point }

pub type Paces = Int where it >= 1
pub type Way = walk | row

pub data Move { heading: Heading, paces: Paces }
pub data Leg { from: Point, heading: Heading, paces: Paces, way: Way }

pub fn advance(from: Point, heading: Heading, paces: Int) -> Point {
  Point { x: from.x + paces * heading.dx, y: from.y + paces * heading.dy }
}

pub fn Leg.after(self, paces: Int) -> Point { advance(@from, @heading, paces) }
pub fn Leg.to(self) -> Point { @after(@paces) }

// The cells that one pace passes over.
fn track(from: Point, to: Point) -> Rectangle {
  claim every spot: Point {
    if is_between(spot, from, to) { result.has(Cell.under(spot)) }
  }

  first = Cell.under(Point { x: min(from.x, to.x), y: min(from.y, to.y) })
  last = Cell.under(Point { x: max(from.x, to.x), y: max(from.y, to.y) })
  Rectangle { left: first.column, top: first.row, right: last.column, bottom: last.row }
}

// Those cells and one more all round, which leaves room for the shore's ink.
pub fn footing(from: Point, to: Point) -> Rectangle {
  claim every spot: Point {
    if is_between(spot, from, to) { result.has(Cell.under(spot)) }
  }

  Rectangle { left, top, right, bottom } = track(from, to)
  Rectangle { left: left - 1, top: top - 1, right: right + 1, bottom: bottom + 1 }
}

pub fn is_pace_dry(from: Point, to: Point, chart: Chart) -> Bool {
  claim result == is_land_between(from, to, chart)

  // The track has just the cells that the pace's spots are on, no more and no fewer.
  prove every cell: Cell {
    if track(from, to).has(cell) {
      any spot: Point { is_between(spot, from, to) and Cell.under(spot) == cell }
    }
  } by {
    if track(from, to).has(cell) { track_is_passed_over(cell, from, to) }
  }

  prove every spot: Point {
    if is_between(spot, from, to) and chart.is_dry(track(from, to)) {
      chart.is_land(Cell.under(spot))
    }
  } by {
    dry_rectangle_has_land(chart, track(from, to), Cell.under(spot))
  }

  chart.is_dry(track(from, to))
}

proof fn track_is_passed_over(cell: Cell, from: Point, to: Point) {
  require track(from, to).has(cell)
  claim any spot: Point { is_between(spot, from, to) and Cell.under(spot) == cell }

  x = max(cell.column * cell_size, min(from.x, to.x))
  y = max(cell.row * cell_size, min(from.y, to.y))
  prove is_between(Point { x, y }, from, to) and Cell.under(Point { x, y }) == cell
}

pub spec fn is_land_between(from: Point, to: Point, chart: Chart) -> Bool {
  every spot: Point {
    if is_between(spot, from, to) { chart.is_land(Cell.under(spot)) }
  }
}

pub spec fn is_between(spot: Point, a: Point, b: Point) -> Bool {
  (a.x <= spot.x <= b.x or b.x <= spot.x <= a.x) and (a.y <= spot.y <= b.y or b.y <= spot.y <= a.y)
}

// The footing of the next pace, once this many have been taken.
pub fn Leg.footing(self, taken: Int) -> Rectangle { footing(@after(taken), @after(taken + 1)) }

pub spec fn is_on_land(leg: Leg, chart: Chart) -> Bool {
  every taken in 0..leg.paces {
    is_land_between(leg.after(taken), leg.after(taken + 1), chart)
  }
}

pub fn Leg.is_dry(self, chart: Chart) -> Bool {
  claim result == is_on_land(self, chart)

  @paces.all_below(taken => is_pace_dry(@after(taken), @after(taken + 1), chart))
}

// There's a whole cell of land between any spot on the leg and the water, even across a corner.
pub spec fn is_clear_of_water(leg: Leg, chart: Chart) -> Bool {
  every taken in 0..leg.paces {
    every spot: Point {
      if is_between(spot, leg.after(taken), leg.after(taken + 1)) {
        every cell: Cell {
          if cell.touches(Cell.under(spot)) { chart.is_land(cell) }
        }
      }
    }
  }
}

pub fn Leg.has_dry_footing(self, chart: Chart) -> Bool {
  claim if result { is_clear_of_water(self, chart) }

  @paces.all_below(taken => chart.is_dry(@footing(taken)))
}

// Where someone ends up who does just what the legs say, without looking at the map.
spec fn is_reached(chest: Point, start: Point, legs: [Leg]) -> Bool {
  chest.x == start.x + legs.sum(leg => leg.paces * leg.heading.dx)
    and chest.y == start.y + legs.sum(leg => leg.paces * leg.heading.dy)
}

pub spec fn leads_to(end: Point, start: Point, moves: [Move]) -> Bool {
  end.x == start.x + moves.sum(move => move.paces * move.heading.dx)
    and end.y == start.y + moves.sum(move => move.paces * move.heading.dy)
}

pub type Trail {
  pub readonly start: Point,
  pub readonly legs: List<Leg>,
  pub readonly chest: Point,
}
  claim is_reached(@chest, @start, @legs)
  // The legs that are drawn join up, from the start to the chest.
  claim every i, leg in @legs {
    leg.from == if i == 0 { @start } else { @legs[i - 1].to() }
  }
  claim @chest == if @legs.is_empty() { @start } else { @legs[@legs.size - 1].to() }

// The chest is buried where the moves end. A leg is walked if it's dry all the way, or else rowed.
pub fn Trail.new(start: Point, moves: [Move], chart: Chart) -> Trail {
  claim result.start == start and result.legs.size == moves.size
  claim leads_to(result.chest, start, moves)
  claim every i, leg in result.legs {
    leg.heading == moves[i].heading and leg.paces == moves[i].paces
  }

  claim every leg in result.legs { (leg.way == :walk) == is_on_land(leg, chart) }

  var legs = List<Leg>(), here = start
  for move in moves {
    var leg = Leg { from: here, heading: move.heading, paces: move.paces, way: :walk }
    if not leg.is_dry(chart) { leg.way = :row }
    here = leg.to()
    legs.push(leg)
  }

  Trail { start, legs, chest: here }
}

pub fn Trail.paces(self, way: Way) -> Int {
  @legs.filter(leg => leg.way == way).sum(leg => leg.paces)
}

// Where the hunters take to a boat.
pub fn Trail.launches(self) -> List<Point> {
  var spots = List<Point>()
  for i, leg in @legs {
    if leg.way == :row and (i == 0 or @legs[i - 1].way == :walk) { spots.push(leg.from) }
  }

  spots
}
