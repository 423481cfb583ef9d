// A cordon is a loop that's drawn with the Keep out tool. It bars its own outline, and all that it
// goes round. The page calls cordons that touch "a patch".
import ./line { Line, are_apart, bounds_of }
import ./point { Point, pace }
import ./sketch { Dot }

// It goes on from its last dot to its first, so a straight one is a fence.
pub data Cordon { dots: List<Dot> } where dots.size >= 2

// No leg comes this near to a cordon.
pub const clearance = pace / 2

pub fn Cordon.edge(self, index: Int) -> Line {
  Line { from: @dots[index], to: @dots[(index + 1) % @dots.size] }
}

pub fn Cordon.edges(self) -> List<Line> { List.filled_by(@dots.size, i => @edge(i)) }

// As with an island, going round twice leaves no hole.
pub fn Cordon.bars(self, spot: Point) -> Bool {
  var winding = 0
  for i in 0..@dots.size {
    edge = @edge(i)
    if edge.meets(Line { from: spot, to: spot }) { return true }
    if edge.from.y <= spot.y < edge.to.y and edge.side_of(spot) > 0 { winding += 1 }
    if edge.to.y <= spot.y < edge.from.y and edge.side_of(spot) < 0 { winding -= 1 }
  }

  winding != 0
}

pub fn is_barred(spot: Point, cordons: [Cordon]) -> Bool {
  cordons.any(cordon => cordon.bars(spot))
}

// Whether it bars any spot on the line.
pub fn Cordon.blocks(self, line: Line) -> Bool { @bars(line.from) or @is_crossed_by(line) }

fn Cordon.is_crossed_by(self, line: Line) -> Bool {
  @dots.size.any_below(i => @edge(i).meets(line))
}

pub fn Cordon.touches(self, other: Cordon) -> Bool {
  // Most are far apart, and a hand's loop has hundreds of edges.
  bounds = bounds_of(other.dots)
  if bounds_of(@dots).is_beyond(0, bounds) { return false }
  @bars(other.dots[0])
    or other.bars(@dots[0])
    or @edges().any(edge => not edge.is_beyond(0, bounds) and other.is_crossed_by(edge))
}

// The line starts outside, and every spot on it is over `ticks` from every spot on the outline.
pub spec fn stays_outside(line: Line, ticks: Int, cordon: Cordon) -> Bool {
  not cordon.bars(line.from)
    and every i in 0..cordon.dots.size { are_apart(ticks, line, cordon.edge(i)) }
}

pub fn Cordon.is_clear_of(self, ticks: Int, line: Line) -> Bool {
  require ticks >= 0
  claim if result { stays_outside(line, ticks, self) }

  for i in 0..@dots.size {
    if not line.keeps_from(ticks, @edge(i)) { return false }
  }

  not @bars(line.from)
}
