// What hunters have to be able to see on the map, so that the compass rose can keep off it.
import ../rules/chart { Cell, columns, rows }
import ../rules/ground { Ground }
import ../rules/hunt { Hunt }
import ../rules/point { Point }
import ../rules/vector { Vector }
import ./hatching { Hatching }
import ./ornaments { rose_parts, rose_reach }
import ./parchment { size }
import ./pictures { Picture }
import ./room { Frame }

// How bad it is for the rose to be on one cell. Each of these outweighs all that the one before can
// add up to. Pictures and hatching are drawn on top of the rose, but it hides a shore altogether.
const on_sketched_pond = 1
const under_ink = 10_000
const on_shore = 100_000_000

// This much water shows round a rose that floats in a lake.
const shore_margin = 4.0

// This covers the ink along a patch's outline, from one of its spots to the next.
const outline_margin = 7.0

// In a tight spot, the rose is tried this far apart.
const shuffle = 5.0

// For each corner between cells, the weight of all the cells that are north-west of it.
pub type Obstacles { totals: List<Int> }

pub fn Obstacles.new(
  hunt: Hunt,
  pictures: [Picture],
  hatching: Hatching,
  ground: Ground,
) -> Obstacles {
  var weights = hatching.cells.map(is_hatched => if is_hatched { under_ink } else { 0 })
  for picture in pictures {
    for frame in picture.inked { weigh(edit weights, frame, under_ink) }
  }

  named = hunt.clues.places_named()
  for index, place in hunt.places {
    match place.kind {
      :keep_out => weigh_around(edit weights, place.spots, outline_margin, under_ink)
      :lake => weigh_around(edit weights, place.banks.flatten(), shore_margin, on_shore)
      :bay | :headland if named.has(index) =>
        weigh_around(edit weights, place.spots, shore_margin, on_shore)
      else => {}
    }
  }

  // These may be too small for a name, or be open to the sea once they're roughened.
  for pond in ground.shores.filter(shore => shore.area() < 0.0) {
    weigh_around(edit weights, pond.ring(), 0.0, on_sketched_pond)
  }

  Obstacles { totals: add_up(weights) }
}

fn weigh_around(edit weights: List<Int>, spots: [Point], margin: F64, weight: Int) {
  for spot in spots {
    weigh(edit weights, Frame.square(Vector.of(spot), margin), weight)
  }
}

fn weigh(edit weights: List<Int>, frame: Frame, weight: Int) {
  cells = frame.cells()
  for row in max(cells.top, 0)..min(cells.bottom + 1, rows) {
    for column in max(cells.left, 0)..min(cells.right + 1, columns) {
      index = Cell { column, row }.index()
      weights[index] = max(weights[index], weight)
    }
  }
}

fn corner(column: Int, row: Int) -> Int { row * (columns + 1) + column }

fn add_up(weights: [Int]) -> List<Int> {
  var totals = List.filled(corner(columns, rows) + 1, 0)
  for row in 0..rows {
    var so_far = 0
    for column in 0..columns {
      so_far += weights[row * columns + column]
      totals[corner(column + 1, row + 1)] = totals[corner(column + 1, row)] + so_far
    }
  }

  totals
}

// The frame has to be on the sheet.
fn Obstacles.under(self, frame: Frame) -> Int {
  cells = frame.cells()
  @totals[corner(cells.right + 1, cells.bottom + 1)]
    - @totals[corner(cells.left, cells.bottom + 1)]
    - @totals[corner(cells.right + 1, cells.top)]
    + @totals[corner(cells.left, cells.top)]
}

// Whether there's nothing under a rose at this spot, or even between its needles.
pub fn Obstacles.leave_room_at(self, at: Vector) -> Bool {
  @under(Frame.square(at, rose_reach)) == 0
}

// Where on the whole sheet the rose hides least, and then has least between its needles.
pub fn Obstacles.barest_spot(self) -> Vector {
  var best = Vector {}, least = (Int.max_value(), 0)
  span = (size - 2.0 * rose_reach) / shuffle
  for row in 0..span.y.ceil().to_int_clamped() {
    for column in 0..span.x.ceil().to_int_clamped() {
      at = Vector { x: F64(column), y: F64(row) } * shuffle + rose_reach
      hidden = rose_parts.sum(half => @under(Frame { center: at, half }))
      cost = (hidden, @under(Frame.square(at, rose_reach)))
      if cost < least { (best, least) = (at, cost) }
    }
  }

  best
}
