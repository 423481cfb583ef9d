test "land can't be raised against another island, even at a corner" {
  var chart = Chart()
  chart.raise(Cell { column: 5, row: 5 }, 1)
  chart.raise(Cell { column: 6, row: 6 }, 2)
  expect not chart.is_land(Cell { column: 6, row: 6 })
  chart.raise(Cell { column: 7, row: 6 }, 2)
  expect chart.island_at(Cell { column: 7, row: 6 }) == 2
}

test "a cell off the edge isn't taken for one in the next row" {
  var chart = Chart()
  chart.raise(Cell { column: 0, row: 1 }, 1)
  expect not chart.is_land(Cell { column: columns, row: 0 })
  expect Cell.under(Point { x: -1, y: cell_size }) == Cell { column: -1, row: 1 }
}
