// Turns loose loops into a chart. Loops that overlap make one island, and water can cut one in two.
import ./chart { Cell, Chart, Patch, cell_size, columns, rows }
import ./point { Point }
import ./sketch { Loop }

// Land keeps this many cells from the edge of the sheet, so that every island has a whole coast.
const margin = 7

// A scrap of land with fewer cells is a slip of the pen.
const smallest_island = 60

pub fn chart_islands(loops: [Loop]) -> Chart {
  var uncharted = List.filled(columns * rows, false)
  for outline in loops {
    if outline.fill == :flood {
      flood(edit uncharted, outline.dots)
    } else {
      paint(edit uncharted, outline)
    }
  }

  var chart = Chart(), count = 0
  for index in 0..uncharted.size {
    if not uncharted[index] { continue }
    cells = take_island(edit uncharted, Cell.at(index))
    if cells.size < smallest_island { continue }
    count += 1
    for cell in cells { chart.raise(cell, count) }
  }

  chart
}

fn flood(edit is_land: List<Bool>, dots: [Point]) {
  for cell in dots.map(Cell.under) {
    if is_land[cell.index()] { _ = take_island(edit is_land, cell) }
  }
}

// A cell is inside a loop if the pen went round it at all, so going round twice leaves no hole.
fn paint(edit is_land: List<Bool>, outline: Loop) {
  for row in margin..rows - margin {
    found = crossings(outline.dots, Cell { column: 0, row }.center().y)
    var winding = 0
    for i in 1..found.size {
      winding += found[i - 1].turn
      if winding == 0 { continue }
      for column in max(found[i - 1].column, margin)..min(found[i].column, columns - margin) {
        is_land[Cell { column, row }.index()] = outline.fill == :land
      }
    }
  }
}

// `column` is the first whose center is past the pen's line, and `turn` is 1 if the pen went south.
data Crossing { column: Int, turn: Int }

fn crossings(dots: [Point], y: Int) -> List<Crossing> {
  var found = List<Crossing>()
  for i, from in dots {
    to = dots[(i + 1) % dots.size]
    if (from.y <= y) == (to.y <= y) { continue }
    x = from.x + (to.x - from.x) * (y - from.y) / (to.y - from.y)
    found.push(Crossing { column: (x + cell_size / 2) / cell_size, turn: (to.y - from.y).sign() })
  }

  found.sorted_by(crossing => crossing.column)
}

// Removes all the land that's joined to this cell, and returns it.
fn take_island(edit uncharted: List<Bool>, first: Cell) -> List<Cell> {
  var cells: List<Cell> = [first], done = 0
  uncharted[first.index()] = false
  while done < cells.size {
    near = Patch.around(cells[done], 1)
    done += 1
    for row in near.top..=near.bottom {
      for column in near.left..=near.right {
        cell = Cell { column, row }
        if not uncharted[cell.index()] { continue }
        uncharted[cell.index()] = false
        cells.push(cell)
      }
    }
  }

  cells
}
