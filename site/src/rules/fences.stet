// The cordons' edges, filed by where they are, so that a search looks only at those nearby.
import ./cordon { Cordon, clearance }
import ./line { Line }
import ./point { Point, pace, sheet_height, sheet_width }

const square = 2 * pace
const across = sheet_width / square
const down = sheet_height / square

// A square lists the edges that come this near to its center, which is 2 paces past its corners.
const reach = 35 * pace / 10

// A search keeps a little more room than it must, so that its trail is sure to pass the check.
const room = clearance + pace / 100

// A hair under the 2 paces at which a stroke is never blocked.
const wide_berth = 19 * pace / 10

pub type Fences { squares: List<List<Line>> }

pub fn Fences.new(cordons: [Cordon]) -> Fences {
  var squares = List.filled(across * down, List<Line>())
  for edge in cordons.flat_map(cordon => cordon.edges()) {
    (top, bottom) = (min(edge.from.y, edge.to.y) - reach, max(edge.from.y, edge.to.y) + reach)
    (left, right) = (min(edge.from.x, edge.to.x) - reach, max(edge.from.x, edge.to.x) + reach)
    for row in max(top / square, 0)..min(bottom / square + 1, down) {
      for column in max(left / square, 0)..min(right / square + 1, across) {
        center = Point { x: column * square + square / 2, y: row * square + square / 2 }
        if not edge.keeps_from(reach, Line { from: center, to: center }) {
          squares[row * across + column].push(edge)
        }
      }
    }
  }

  Fences { squares }
}

fn Fences.keep_from(self, ticks: Int, line: Line) -> Bool {
  require line.from.is_on_sheet()

  @squares[line.from.y / square * across + line.from.x / square].all(
    edge => line.keeps_from(ticks, edge)
  )
}

// Whether someone who's outside every patch may take this one pace.
pub fn Fences.allow(self, from: Point, to: Point) -> Bool {
  to.is_on_sheet() and @keep_from(room, Line { from: to, to: from })
}

pub fn Fences.are_far_from(self, spot: Point) -> Bool {
  @keep_from(wide_berth, Line { from: spot, to: spot })
}
