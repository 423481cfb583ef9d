// Turns loose loops into a chart. Loops that overlap make one island, and water can cut one in two.
import ./chart { Cell, Chart, columns, rows }
import ./paint { paint }
import ./point { Point }
import ./sketch { Loop }

// A scrap of land with fewer cells is a slip of the pen.
const smallest_island = 60

// Land that has one number is all joined up. So two separate pieces never pass for one island.
pub spec fn has_whole_islands(chart: Chart) -> Bool {
  every cell: Cell {
    if chart.is_land(cell) { is_whole(chart.island_at(cell), chart) }
  }
}

spec fn is_whole(island: Int, chart: Chart) -> Bool {
  any cells: List<Cell> { is_one_piece(cells) and is_all_of(island, cells, chart) }
}

spec fn is_all_of(island: Int, cells: [Cell], chart: Chart) -> Bool {
  every cell: Cell { cells.has(cell) == (chart.island_at(cell) == island) }
}

// Each cell touches an earlier one, so there's a way from any of them to the first.
pub spec fn is_one_piece(cells: [Cell]) -> Bool {
  every later in 1..cells.size {
    any earlier in 0..later { cells[earlier].touches(cells[later]) }
  }
}

pub fn chart_islands(loops: [Loop]) -> Chart {
  claim has_whole_islands(result)

  var is_land = List.filled(columns * rows, false)
  for outline in loops {
    if outline.fill == :flood {
      flood(edit is_land, outline.dots)
    } else {
      paint(edit is_land, outline.dots, outline.fill == :land)
    }
  }

  number_islands(is_land)
}

fn number_islands(take uncharted: List<Bool>) -> Chart {
  require uncharted.size == columns * rows
  claim has_whole_islands(result)

  var chart = Chart(), count = 0
  for index in 0..columns * rows {
    invariant count >= 0 and every cell: Cell { 0 <= chart.island_at(cell) <= count }
    invariant every island in 1..=count { is_whole(island, chart) }
    invariant every cell: Cell {
      if chart.is_land(cell) { is_clear_around(cell, uncharted) }
    }

    if not is_inked(uncharted, Cell.at(index)) { continue }
    cells = take_island(edit uncharted, Cell.at(index))
    if cells.size < smallest_island { continue }
    count += 1
    raise_island(edit chart, cells, count)
  }

  chart
}

fn raise_island(edit chart: Chart, cells: List<Cell>, island: Int) {
  proved require island > 0 and every cell: Cell { chart.island_at(cell) < island }
  proved require is_one_piece(cells) and every cell in cells { cell.is_on_sheet() }
  proved require every cell in cells {
    every near: Cell {
      if near.touches(cell) { not chart.is_land(near) }
    }
  }

  claim every cell: Cell {
    chart.island_at(cell) == if cells.has(cell) { island } else { (old chart).island_at(cell) }
  }

  claim is_whole(island, chart)
  claim every other in 1..island {
    if is_whole(other, old chart) { is_whole(other, chart) }
  }

  for done, cell in cells {
    invariant every other: Cell {
      chart.island_at(other)
        == if cells[..done].has(other) { island } else { (old chart).island_at(other) }
    }

    chart.raise(cell, island)
  }
}

fn flood(edit is_land: List<Bool>, dots: [Point]) {
  for cell in dots.map(Cell.under) {
    if is_inked(is_land, cell) { _ = take_island(edit is_land, cell) }
  }
}

fn is_inked(is_land: [Bool], cell: Cell) -> Bool { cell.is_on_sheet() and is_land[cell.index()] }

spec fn is_clear_around(cell: Cell, is_land: [Bool]) -> Bool {
  every near: Cell {
    if cell.touches(near) { not is_inked(is_land, near) }
  }
}

// Removes all the land that's joined to this cell, and returns it.
fn take_island(edit uncharted: List<Bool>, first: Cell) -> List<Cell> {
  require uncharted.size == columns * rows and is_inked(uncharted, first)
  claim is_one_piece(result)
  claim uncharted.size == columns * rows and only_loses(old uncharted, uncharted)
  claim every cell in result { is_inked(old uncharted, cell) }
  claim every cell in result { is_clear_around(cell, uncharted) }

  var cells: List<Cell> = [first], done = 0
  uncharted[first.index()] = false
  while done < cells.size {
    invariant 0 <= done <= cells.size and is_one_piece(cells)
    invariant uncharted.size == columns * rows and only_loses(old uncharted, uncharted)
    invariant every cell in cells { is_inked(old uncharted, cell) }
    invariant every i in 0..done { is_clear_around(cells[i], uncharted) }

    take_neighbors(edit uncharted, edit cells, copy cells[done])
    done += 1
  }

  cells
}

spec fn only_loses(before: [Bool], after: [Bool]) -> Bool {
  every cell: Cell {
    if is_inked(after, cell) { is_inked(before, cell) }
  }
}

fn take_neighbors(edit uncharted: List<Bool>, edit cells: List<Cell>, middle: Cell) {
  proved require uncharted.size == columns * rows
  claim uncharted.size == columns * rows and only_loses(old uncharted, uncharted)
  claim has_grown_from(middle, old cells, cells, old uncharted)
  claim is_clear_around(middle, uncharted)

  for row in middle.row - 1..middle.row + 2 {
    invariant uncharted.size == columns * rows and only_loses(old uncharted, uncharted)
    invariant every near: Cell {
      if middle.touches(near) and near.row < row { not is_inked(uncharted, near) }
    }

    for column in middle.column - 1..middle.column + 2 {
      invariant has_grown_from(middle, old cells, cells, old uncharted)
      invariant every near: Cell {
        is_done = near.row < row or (near.row == row and near.column < column)
        if middle.touches(near) and is_done { not is_inked(uncharted, near) }
      }

      cell = Cell { column, row }
      if not is_inked(uncharted, cell) { continue }
      uncharted[cell.index()] = false
      cells.push(cell)
    }
  }
}

// The cells that were added are land, and touch the middle one.
spec fn has_grown_from(middle: Cell, before: [Cell], after: [Cell], is_land: [Bool]) -> Bool {
  after.size >= before.size and every i, cell in after {
    if i < before.size {
      cell == before[i]
    } else {
      middle.touches(cell) and is_inked(is_land, cell)
    }
  }
}
