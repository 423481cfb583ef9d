// The chart divides the sheet into small square cells, and says which island each belongs to.
import ./point { Point, pace, sheet_height, sheet_width }

pub const cell_size = pace / 4
pub const columns = sheet_width / cell_size
pub const rows = sheet_height / cell_size

// Islands are numbered from 1.
pub const sea = 0

pub data Cell { column: Int, row: Int }

pub fn Cell.under(point: Point) -> Cell {
  Cell { column: point.x.floor_div(cell_size), row: point.y.floor_div(cell_size) }
}

pub fn Cell.center(self) -> Point {
  Point { x: @column * cell_size + cell_size / 2, y: @row * cell_size + cell_size / 2 }
}

pub fn Cell.is_on_sheet(self) -> Bool { 0 <= @column < columns and 0 <= @row < rows }

// Where the cell is in a list that has an item for each, row by row.
pub fn Cell.index(self) -> Int { @row * columns + @column }

pub fn Cell.at(index: Int) -> Cell { Cell { column: index % columns, row: index / columns } }

pub fn cell_centers() -> List<Point> { List.filled_by(columns * rows, i => Cell.at(i).center()) }

// Cells that meet only at a corner touch too.
pub fn Cell.touches(self, other: Cell) -> Bool {
  -1 <= @column - other.column <= 1 and -1 <= @row - other.row <= 1
}

// A rectangle of cells, which includes all four of its edges.
pub data Rectangle { left: Int, top: Int, right: Int, bottom: Int }

pub fn Rectangle.around(cell: Cell, reach: Int) -> Rectangle {
  Rectangle {
    left: cell.column - reach,
    top: cell.row - reach,
    right: cell.column + reach,
    bottom: cell.row + reach,
  }
}

pub fn Rectangle.has(self, cell: Cell) -> Bool {
  @left <= cell.column <= @right and @top <= cell.row <= @bottom
}

pub fn Rectangle.cells(self) -> List<Cell> {
  claim every cell: Cell { result.has(cell) == @has(cell) }

  var cells = List<Cell>()
  for row in @top..@bottom + 1 {
    for column in @left..@right + 1 { cells.push(Cell { column, row }) }
  }

  cells
}

pub type Chart { islands: List<Int> }
  claim @islands.size == columns * rows
  // There is always water between two islands.
  claim every a: Cell {
    every b: Cell {
      if a.touches(b) { can_touch(look_up(@islands, a), look_up(@islands, b)) }
    }
  }

pub fn can_touch(island: Int, other: Int) -> Bool {
  island == sea or other == sea or island == other
}

fn look_up(islands: [Int], cell: Cell) -> Int {
  if cell.is_on_sheet() { islands[cell.index()] } else { sea }
}

// A chart of open sea.
pub fn Chart.new() -> Chart {
  claim every cell: Cell { not result.is_land(cell) }

  Chart { islands: List.filled(columns * rows, sea) }
}

// Beyond the sheet, it's all sea.
pub fn Chart.island_at(self, cell: Cell) -> Int { look_up(@islands, cell) }

pub fn Chart.is_land(self, cell: Cell) -> Bool { @island_at(cell) != sea }

// What's moved from a spot on an island is still on that island.
pub spec fn Chart.keeps_to_island(self, from: Point, to: Point) -> Bool {
  if @is_land(Cell.under(from)) { @island_at(Cell.under(to)) == @island_at(Cell.under(from)) }
}

pub fn Chart.is_dry(self, rectangle: Rectangle) -> Bool {
  claim result == every cell: Cell {
    if rectangle.has(cell) { @is_land(cell) }
  }

  for row in rectangle.top..=rectangle.bottom {
    for column in rectangle.left..=rectangle.right {
      if not @is_land(Cell { column, row }) { return false }
    }
  }

  true
}

pub proof fn dry_rectangle_has_land(chart: Chart, rectangle: Rectangle, cell: Cell) {
  claim if chart.is_dry(rectangle) and rectangle.has(cell) { chart.is_land(cell) }
}

pub fn Chart.is_all_sea(self, rectangle: Rectangle) -> Bool {
  claim result == every cell: Cell {
    if rectangle.has(cell) { not @is_land(cell) }
  }

  for row in rectangle.top..=rectangle.bottom {
    for column in rectangle.left..=rectangle.right {
      if @is_land(Cell { column, row }) { return false }
    }
  }

  true
}

// Whether the rectangle has no land but this island's.
pub fn Chart.has_only(self, island: Int, rectangle: Rectangle) -> Bool {
  claim result == every cell: Cell {
    if rectangle.has(cell) { can_touch(island, @island_at(cell)) }
  }

  for row in rectangle.top..=rectangle.bottom {
    for column in rectangle.left..=rectangle.right {
      if not can_touch(island, @island_at(Cell { column, row })) { return false }
    }
  }

  true
}

// Makes a cell part of an island, unless it would then touch another.
pub fn Chart.raise(edit self, cell: Cell, island: Int) {
  spec is_free = cell.is_on_sheet() and (old self).has_only(island, Rectangle.around(cell, 1))
  claim @island_at(cell) == if is_free { island } else { (old self).island_at(cell) }
  claim every other: Cell {
    if other != cell { @island_at(other) == (old self).island_at(other) }
  }

  if cell.is_on_sheet() and @has_only(island, Rectangle.around(cell, 1)) {
    @islands[cell.index()] = island
  }
}

pub fn Chart.sink(edit self, cell: Cell) {
  claim not @is_land(cell)
  claim every other: Cell {
    if other != cell { @island_at(other) == (old self).island_at(other) }
  }

  if cell.is_on_sheet() { @islands[cell.index()] = sea }
}
