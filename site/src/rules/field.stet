import ./chart { Cell, cell_size, columns, rows }
import ./point { pace }
import ./vector { units_per_pace }

pub const units_per_cell = units_per_pace * F64(cell_size) / F64(pace)

// This is more than any distance on the sheet.
const far = 10_000.0

// A number for each cell of the sheet.
pub type Field { values: List<F64> }

// Beyond the sheet, each edge's values carry on.
pub fn Field.at(self, cell: Cell) -> F64 {
  @values[cell.row.clamp(0, rows - 1) * columns + cell.column.clamp(0, columns - 1)]
}

// About how far each cell is from the nearest one that's chosen, in a picture's units.
pub fn Field.distances(is_chosen: fn(Cell) -> Bool) -> Field {
  var values = List.filled_by(columns * rows, i => if is_chosen(Cell.at(i)) { 0.0 } else { far })
  level(edit values, units_per_cell)
  Field { values }
}

// The highest value near each cell, where one that's further off counts for `slope` less a unit.
pub fn Field.peaks(self, slope: F64) -> Field {
  var values = @values.map(value => -value)
  level(edit values, slope * units_per_cell)
  Field { values: values.map(value => -value) }
}

// Lowers values until none is more than `step` above its neighbor. A sweep down the sheet and
// another back up are enough.
fn level(edit values: List<F64>, step: F64) {
  diagonal = step * F64(2).sqrt()
  for _ in 0..2 {
    for i in 0..values.size {
      column = i % columns
      var least = values[i]
      if column > 0 { least = min(least, values[i - 1] + step) }
      if i >= columns {
        least = min(least, values[i - columns] + step)
        if column > 0 { least = min(least, values[i - columns - 1] + diagonal) }
        if column < columns - 1 { least = min(least, values[i - columns + 1] + diagonal) }
      }

      values[i] = least
    }

    values.reverse()
  }
}

test "distances grow in every direction" {
  field = Field.distances(cell => cell == Cell { column: 50, row: 50 })
  expect field.at(Cell { column: 40, row: 50 }) == 25.0
  expect field.at(Cell { column: 50, row: 54 }) == 10.0
  expect field.at(Cell { column: 60, row: 40 }).is_near(35.36, 0.01)
}
