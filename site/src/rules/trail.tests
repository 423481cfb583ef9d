import ./point { pace }

// Land from 10 to 30 paces east, and from 10 to 30 paces south.
fn square_island() -> Chart {
  var chart = Chart()
  for row in 40..120 {
    for column in 40..120 { chart.raise(Cell { column, row }, 1) }
  }

  chart
}

test "the chest is where the paces end, and a leg that gets wet is rowed" {
  moves = [
    Move { heading: :east, paces: 10 },
    Move { heading: :south_west, paces: 10 },
    Move { heading: :south, paces: 9 },
  ]
  trail = Trail(Point { x: 15 * pace, y: 15 * pace }, moves, square_island())
  expect trail.chest == Point { x: 179_290, y: 310_710 }
  expect trail.legs.map(leg => leg.way) == [Way.walk, Way.walk, Way.row]
  expect trail.paces(:walk) == 20 and trail.paces(:row) == 9
}

test "a leg isn't dry if there's a puddle between two of its footprints" {
  var chart = square_island()
  leg = Leg { from: Point { x: 15 * pace, y: 15 * pace }, heading: :east, paces: 3, way: :walk }
  expect leg.is_dry(chart)
  chart.sink(Cell.under(Point { x: 175_000, y: 15 * pace }))
  expect not leg.is_dry(chart)
}
