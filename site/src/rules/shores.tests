import ./islands { chart_islands }
import ./shapes { box, is_inside }

test "each island and each lake has one shore, of the right size" {
  loops = [box(10, 10, 40, 30), box(20, 15, 30, 20, fill: :water), box(50, 40, 60, 50)]
  shores = trace_shores(chart_islands(loops))
  expect shores.map(shore => shore.island) == [1, 1, 2]
  for i, area in [60_000.0, -5_000.0, 10_000.0] { expect shores[i].area().is_near(area, 50.0) }
}

type Small = Int where 0 <= it < 6

test "the shores enclose the center of every land cell, and of no other" (
  land: [(Small, Small, Bool)],
) {
  var chart = Chart()
  for (column, row, is_first) in land {
    chart.raise(Cell { column, row }, if is_first { 1 } else { 2 })
  }

  lines = trace_shores(chart).map(shore => shore.points)
  for i in 0..49 {
    cell = Cell { column: i % 7, row: i / 7 }
    expect is_inside(lines, Vector.of(cell.center())) == chart.is_land(cell)
  }
}
