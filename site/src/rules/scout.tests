import ./compass { Compass }
import ./cordon { Cordon }
import ./route { plot }
import ./shapes { at, bed, box, dots, eastward, gap_to, garden, rope }
import ./sketch { Loop }

fn way_among(
  cordons: [Cordon],
  corners: [(Int, Int)],
  water: [Loop] = [],
  may_add_boats: Bool = false,
) -> List<Waypoint>? {
  (stroke, ground) = (dots(corners), Ground(garden.loops + water))
  plain = plot(stroke, ground, :eight_points) catch _ { panic("it ends on land") }
  headings = Compass.four_points.headings()
  orders = Orders { starts: [stroke[0]], goal: stroke[stroke.size - 1], headings, may_add_boats }
  way = try scout(Course(stroke, plain, cordons, ground.chart), orders, ground)
  for i in 1..way.size {
    (from, to) = (Vector.of(way[i - 1].at), Vector.of(way[i].at))
    expect from.distance(to) == 10.0 and gap_to(cordons, from, to) > 5.0
  }

  way
}

fn boats(way: List<Waypoint>?) -> Int? {
  points = try way
  List
    .filled_by(points.size - 1, i => i)
    .count(i => points[i].way == :walk and points[i + 1].way == :row)
}

test "the scout goes round the end of a fence, if that's within 8 paces of the stroke" {
  expect way_among([rope([(50, 29), (50, 58)])], eastward)?.any(point => point.at == at(50, 28))
    == true
  expect way_among([rope([(50, 27), (50, 58)])], eastward) is none
}

test "the scout backs out of a dead end" {
  pocket = [rope([(30, 31), (60, 31)]), rope([(60, 31), (60, 39)]), rope([(30, 39), (60, 39)])]
  expect way_among(pocket, [(40, 35), (42, 35), (20, 35), (80, 35)]) is not none
}

test "the scout follows a hairpin bend that's inside a patch" {
  way = way_among([bed(45, 30, 55, 40)], [(20, 33), (54, 35), (20, 37)]) else panic("there's a way")
  expect way.any(point => point.at.is_within(80_000, at(54, 35)))
}

test "the scout takes one boat for a lake, and none for a patch on the shore beyond it" {
  lake = [box(30, 2, 40, 30, fill: :water)]
  shoreward = [(20, 13), (80, 13)]
  expect boats(way_among([bed(33, 11, 37, 15)], shoreward, water: lake)) == 1
  expect way_among([bed(60, 9, 64, 30)], shoreward, water: lake, may_add_boats: true) is none
}

test "a boat is added only as a last resort, where the stroke went round the patch by water" {
  inlet = [box(49, 5, 51, 15, fill: :water)]
  stroke = [(20, 14), (80, 14)]
  expect boats(way_among([bed(45, 16, 55, 18)], stroke, water: inlet, may_add_boats: true)) == 0
  expect way_among([bed(45, 15, 55, 40)], stroke, water: inlet, may_add_boats: true) is none
  wall = [bed(45, 16, 55, 40)]
  expect way_among(wall, stroke, water: inlet) is none
  expect boats(way_among(wall, stroke, water: inlet, may_add_boats: true)) == 1
}
