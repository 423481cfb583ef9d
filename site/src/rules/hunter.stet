// A hunter who's following the directions on the screen.
import ./cordon { Cordon }
import ./line { Line }
import ./point { Point, pace }
import ./trail { Move, advance }

pub type Warmth = found | hot | warm | cold

// Why a move isn't made.
pub type Halt = keep_out | off_the_map

pub data Hunter { start: Point, moves: List<Move> = [], holes: List<Point> = [] }

// Everywhere that the hunter has stopped, from the start onward.
pub fn Hunter.corners(self) -> List<Point> {
  var corners: List<Point> = [@start]
  for i, move in @moves { corners.push(advance(corners[i], move.heading, move.paces)) }
  corners
}

pub fn Hunter.position(self) -> Point { @corners()[@moves.size] }

pub fn Hunter.go(edit self, move: Move, cordons: [Cordon]) fails Halt {
  line = Line { from: @position(), to: advance(@position(), move.heading, move.paces) }
  if cordons.any(cordon => cordon.blocks(line)) { fail Halt.keep_out }
  if not line.to.is_on_sheet() { fail Halt.off_the_map }
  @moves.push(move)
}

pub fn Hunter.dig(edit self, chest: Point) -> Warmth {
  here = @position()
  if here.is_within(pace / 2, chest) { return :found }
  @holes.push_unique(here)
  if here.is_within(3 * pace, chest) {
    :hot
  } else if here.is_within(12 * pace, chest) {
    :warm
  } else {
    :cold
  }
}
