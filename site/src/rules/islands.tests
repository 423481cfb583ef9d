import ./chart { Rectangle }
import ./shapes { box, dots, island_at }

fn area(chart: Chart) -> Int {
  List.filled_by(columns * rows, Cell.at).count(cell => chart.is_land(cell))
}

test "a loop that's left open is closed, and filled to its edges" {
  chart = chart_islands([box(10, 10, 30, 20)])
  expect area(chart) == 80 * 40
  expect chart.is_dry(Rectangle { left: 40, top: 40, right: 119, bottom: 79 })
}

test "loops that overlap are one island, and loops that don't are two" {
  chart = chart_islands([box(10, 10, 30, 20), box(25, 15, 40, 30), box(41, 10, 60, 30)])
  expect [island_at(chart, 11, 11), island_at(chart, 39, 29), island_at(chart, 42, 11)] == [1, 1, 2]
}

test "water cuts an island in two, and later land mends it" {
  loops = [box(10, 10, 50, 20), box(28, 5, 32, 25, fill: :water), box(20, 12, 40, 18)]
  cut = chart_islands(loops[..2])
  expect [island_at(cut, 11, 15), island_at(cut, 30, 15), island_at(cut, 49, 15)] == [1, 0, 2]
  expect island_at(chart_islands(loops), 49, 15) == 1
}

test "loops that meet only at a corner are one island, and an island in a lake is another" {
  chart = chart_islands([
    box(10, 10, 20, 20),
    box(20, 20, 50, 50),
    box(25, 25, 45, 45, fill: :water),
    box(30, 30, 40, 40),
  ])

  expect [island_at(chart, 15, 15), island_at(chart, 22, 22), island_at(chart, 35, 35)] == [1, 1, 2]
}

test "going round twice leaves no hole" {
  twice = dots([(10, 10), (40, 10), (40, 40), (10, 40), (15, 15), (35, 15), (35, 35), (15, 35)])
  expect island_at(chart_islands([Loop { fill: :land, dots: twice }]), 25, 25) == 1
}

test "a dot, a line and a scrap make no island" {
  loops = [dots([]), dots([(9, 9)]), dots([(9, 9), (50, 50)]), box(60, 60, 61, 61).dots]
  expect area(chart_islands(loops.map(line => Loop { fill: :land, dots: line }))) == 0
}

test "land stops short of the sheet's edge" {
  chart = chart_islands([box(0, 0, 99, 69)])
  expect [island_at(chart, 1, 30), island_at(chart, 2, 30), island_at(chart, 30, 69)] == [0, 1, 0]
}
