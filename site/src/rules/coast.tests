import ./chart { columns, rows }
import ./ground { Ground }
import ./islands { chart_islands }
import ./shapes { at, box, island_at }
import ./tide { suggest_changes }

fn cells_where(is_chosen: fn(Cell) -> Bool) -> List<Cell> {
  List.filled_by(columns * rows, Cell.at).filter(cell => is_chosen(cell))
}

test "a strait can be narrowed, but not to less than a pace" {
  (east_shore, silted) = each((21, 0), (22, 4))
  sketched = chart_islands([box(10, 10, 20, 20), box(east_shore, 10, 30, 20)])
  bridge = List.filled_by(8, i => Change { cell: Cell { column: 80 + i, row: 60 }, island: 1 })
  rough = roughen(sketched, bridge, [])
  expect bridge.filter(change => rough.island_at(change.cell) == 1) == bridge[..silted]
}

test "a flood takes everything but what's spared" {
  sketched = chart_islands([box(10, 10, 20, 20)])
  flood = cells_where(cell => sketched.is_land(cell)).map(cell => Change { cell, island: sea })
  rough = roughen(sketched, flood, [Rectangle.around(Cell.under(at(15, 15)), 1)])
  expect cells_where(cell => rough.is_land(cell)).size == 9 and island_at(rough, 15, 15) == 1
}

test "the tide changes nothing at roughness 0, and more as it rises" {
  ground = Ground([box(10, 10, 60, 50)])
  counts = [0, 3, 10].map(roughness => suggest_changes(ground, roughness, 1, []).size)
  expect counts[0] == 0 and 300 < counts[1] < counts[2]
}

test "the roughest tide leaves the middle of an islet, and of a narrow neck" {
  ground = Ground([box(5, 5, 8, 8), box(20, 20, 40, 50), box(40, 34, 70, 37), box(70, 20, 90, 50)])
  rough = roughen(ground.chart, suggest_changes(ground, 10, each(0, 1, 2), []), [])
  expect rough.is_land(Cell { column: 26, row: 26 })
  expect rough.is_dry(Rectangle { left: 190, top: 142, right: 250, bottom: 142 })
}
