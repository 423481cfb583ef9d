// A hunter who's following the directions on the screen.
import ./point { Point, pace }
import ./trail { Move, advance }

pub type Warmth = found | hot | warm | cold

pub data Hunter { start: Point, moves: List<Move> = [], holes: List<Point> = [] }

// Everywhere that the hunter has stopped, from the start onward.
pub fn Hunter.corners(self) -> List<Point> {
  var corners: List<Point> = [@start]
  for i, move in @moves { corners.push(advance(corners[i], move.heading, move.paces)) }
  corners
}

pub fn Hunter.position(self) -> Point { @corners()[@moves.size] }

// Returns false, and stays put, if that would be off the edge of the map.
pub fn Hunter.go(edit self, move: Move) -> Bool {
  if not advance(@position(), move.heading, move.paces).is_on_sheet() { return false }
  @moves.push(move)
  true
}

pub fn Hunter.dig(edit self, chest: Point) -> Warmth {
  here = @position()
  if here.is_within(pace / 2, chest) { return :found }
  @holes.push_unique(here)
  if here.is_within(3 * pace, chest) {
    :hot
  } else if here.is_within(12 * pace, chest) {
    :warm
  } else {
    :cold
  }
}
