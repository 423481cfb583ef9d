// The cells that are inside a Keep out loop. A fence has none, and the ink reaches a little past an
// outline, so whatever has to keep off the hatching looks at the outlines too.
import ../rules/chart { Cell, Rectangle, columns, rows }
import ../rules/cordon { Cordon }
import ../rules/paint { paint }

pub type Hatching { pub readonly cells: List<Bool> }

pub fn Hatching.new(cordons: [Cordon]) -> Hatching {
  var cells = List.filled(columns * rows, false)
  for cordon in cordons { paint(edit cells, cordon.dots, true) }
  Hatching { cells }
}

pub fn Hatching.has_any_of(self, rectangle: Rectangle) -> Bool {
  for row in rectangle.top..=rectangle.bottom {
    for column in rectangle.left..=rectangle.right {
      cell = Cell { column, row }
      if cell.is_on_sheet() and @cells[cell.index()] { return true }
    }
  }

  false
}
