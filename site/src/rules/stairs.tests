import ./islands { chart_islands }
import ./shapes { at, box, dots, legs_of }
import ./sketch { Loop }
import ./trail { Trail }

fn stairs_along(corners: [(Int, Int)], loops: [Loop]) -> List<Text> {
  (stroke, chart) = (dots(corners), chart_islands(loops))
  built = stairs(stroke[0], stroke, stroke[stroke.size - 1], chart)
  legs_of(Trail(stroke[0], built.moves, chart))
}

test "stairs follow the stroke, five paces of it at a time" {
  expect stairs_along([(20, 20), (26, 28), (22, 25)], [box(5, 5, 95, 65)])
    == ["walk 3 east", "walk 4 south", "walk 3 east", "walk 4 south", "walk 4 west", "walk 3 north"]
}

test "stairs row only where it's wet" {
  expect stairs_along([(20, 30), (25, 30)], [box(5, 20, 22, 40), box(23, 20, 70, 40)])
    == ["walk 1 east", "row 2 east", "walk 2 east"]
}

test "stairs don't follow a stroke on past the goal" {
  built = stairs(at(10, 30), dots([(10, 30), (18, 30)]), at(15, 30), Chart())
  expect built.moves == [Move { heading: :east, paces: 5 }]
}

test "the smallest round trip still has legs" {
  expect stairs_along([(20, 20), (22, 20), (20, 20)], [box(5, 5, 95, 65)])
    == ["walk 1 north", "walk 1 south"]
}

test "stairs along the edge of the sheet stay on it" {
  stroke: List<Point> = [Point { x: 28_000, y: 100_000 }, at(0, 15), at(0, 30), at(10, 30)]
  trail = Trail(stroke[0], stairs(stroke[0], stroke, stroke[3], Chart()).moves, Chart())
  expect trail.legs.all(leg => leg.to().is_on_sheet())
}
