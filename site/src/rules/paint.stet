// Finds the cells that a loop of the pen goes round.
import ./chart { Cell, cell_size, columns, rows }
import ./point { Point }

// This many cells at the edge of the sheet are never painted, so that every island has a whole
// coast.
const margin = 7

// Sets each cell that's inside the loop to `value`. A cell is inside if the pen went round it at
// all, so going round twice leaves no hole.
pub fn paint(edit cells: List<Bool>, dots: [Point], value: Bool) {
  for row in margin..rows - margin {
    found = crossings(dots, Cell { column: 0, row }.center().y)
    var winding = 0
    for i in 1..found.size {
      winding += found[i - 1].turn
      if winding == 0 { continue }
      for column in max(found[i - 1].column, margin)..min(found[i].column, columns - margin) {
        cells[Cell { column, row }.index()] = value
      }
    }
  }
}

// `column` is the first whose center is past the pen's line, and `turn` is 1 if the pen went south.
data Crossing { column: Int, turn: Int }

fn crossings(dots: [Point], y: Int) -> List<Crossing> {
  var found = List<Crossing>()
  for i, from in dots {
    to = dots[(i + 1) % dots.size]
    if (from.y <= y) == (to.y <= y) { continue }
    x = from.x + (to.x - from.x) * (y - from.y) / (to.y - from.y)
    found.push(Crossing { column: (x + cell_size / 2) / cell_size, turn: (to.y - from.y).sign() })
  }

  found.sorted_by(crossing => crossing.column)
}
