// Reads islands and trails back from the shores that are drawn, without being told whose each line
// is.
import ./chart { Cell, Chart, Rectangle, columns, rows, sea }
import ./shapes { is_crossed, is_inside }
import ./trail { Trail }
import ./vector { Vector }

// The proofs are about cells. This looks at the line that's drawn.
pub fn check_trail_drawn(lines: [List<Vector>], trail: Trail) {
  expect is_inside(lines, Vector.of(trail.chest))
  for leg in trail.legs {
    (from, to) = (Vector.of(leg.from), Vector.of(leg.to()))
    is_on_land = is_inside(lines, from) and not is_crossed(lines, from, to)
    expect is_on_land == (leg.way == :walk)
  }
}

// Each sketched island is still there to be seen, and no outline goes round land of two.
pub fn check_islands_drawn(lines: [List<Vector>], sketched: Chart) {
  var owners = Map<Int, Int>(), cells_left = Map<Int, Int>()
  pieces = pieces_of_land(lines)
  for index, piece in pieces {
    island = sketched.island_at(Cell.at(index))
    if island == sea { continue }
    cells_left.get_or_insert(island, 0) += if piece is none { 0 } else { 1 }
    if piece is some(line) {
      expect (owners.get(line) else island) == island
      owners[line] = island
    }
  }

  // Sixteen cells are a square pace.
  expect cells_left.size > 1 and (cells_left.values().min() else 0) >= 16
  check_straits(pieces.map(piece => owners.get(try piece)), sketched)
}

// Land that's drawn where there was sea has no other island within a pace.
fn check_straits(drawn: [Int?], sketched: Chart) {
  for index, island in drawn {
    if island is none or sketched.is_land(Cell.at(index)) { continue }
    near = Rectangle.around(Cell.at(index), 4).cells().filter(cell => cell.is_on_sheet())
    expect near.all(cell => drawn[cell.index()] is none or drawn[cell.index()] == island)
  }
}

data Crossing { x: F64, line: Int, is_landfall: Bool }

// For each cell whose center is drawn as land, the innermost line that goes round it.
fn pieces_of_land(lines: [List<Vector>]) -> List<Int?> {
  var pieces = List<Int?>()
  for row in 0..rows {
    crossings = crossings_at(Vector.of(Cell { column: 0, row }.center()).y, lines)
    var around = List<Int>(), passed = 0
    for column in 0..columns {
      x = Vector.of(Cell { column, row }.center()).x
      while crossings.get(passed) is some(crossing) and crossing.x < x {
        // Otherwise a lake would be painted as land, or two shores have crossed.
        expect crossing.is_landfall == (passed % 2 == 0)
        if around.last() == crossing.line { _ = around.pop() } else { around.push(crossing.line) }
        passed += 1
      }

      pieces.push(if passed % 2 == 1 { around.last() } else { none })
    }

    expect around.is_empty()
  }

  pieces
}

// From west to east. A shore has the land on its right, so one that runs north is a landfall.
fn crossings_at(y: F64, lines: [List<Vector>]) -> List<Crossing> {
  var crossings = List<Crossing>()
  for line, points in lines {
    for i, a in points {
      b = points[(i + 1) % points.size]
      if (a.y > y) == (b.y > y) { continue }
      x = a.x + (b.x - a.x) * (y - a.y) / (b.y - a.y)
      crossings.push(Crossing { x, line, is_landfall: b.y < a.y })
    }
  }

  crossings.sort_with((a, b) => a.x < b.x)
  crossings
}
