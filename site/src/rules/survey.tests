import math { pi }
import ./shapes { at, bed, box, dots, rope }
import ./shores { trace_shores }
import ./sketch { Dot, Loop, Stamp }

fn found(kind: Kind, loops: [Loop], marks: [Mark] = []) -> List<Place> {
  ground = Ground(loops)
  survey(marks, [], trace_shores(ground.chart), ground.chart, ground)
    .filter(place => place.kind == kind)
}

fn dabs(stamp: Stamp, spots: [(Int, Int)]) -> List<Mark> {
  dots(spots).map(spot => Mark { stamp, at: spot })
}

// A heart, with its notch at the top and its point at the bottom.
const heart = Loop {
  fill: :land,
  dots: dots([
    (50, 25), (57, 14), (64, 11), (71, 12), (77, 17), (79, 25), (76, 34), (50, 62),
    (24, 34), (21, 25), (23, 17), (29, 12), (36, 11), (43, 14),
  ]),
}

test "a notch is a bay, and a point is a headland" {
  [bay] = found(:bay, [heart]) else panic("there's one bay")
  expect bay.is_within(3 * pace, at(50, 23))
  [headland] = found(:headland, [heart]) else panic("there's one headland")
  expect headland.is_within(pace, at(50, 62))
}

test "a round island has no bays or headlands, whatever its size" {
  radius = each(30.0, 60.0, 250.0)
  ring: List<Dot> = List.filled_by(40, i => {
    angle = F64(i) * pi / 20.0
    Vector { x: 500.0 + radius * angle.cos(), y: 350.0 + radius * angle.sin() }.point()
  })

  loops = [Loop { fill: :land, dots: ring }]
  expect found(:bay, loops).is_empty() and found(:headland, loops).is_empty()
  [island] = found(:island, loops) else panic("there's one island")
  expect island.is_within(pace, at(50, 35))
}

test "water inside an island is a lake, unless it's only a puddle" {
  loops = [
    box(10, 10, 60, 50),
    box(20, 20, 30, 30, fill: :water),
    box(45, 30, 47, 32, fill: :water),
  ]
  [lake] = found(:lake, loops) else panic("there's one lake")
  expect lake.is_within(pace, at(20, 25)) and found(:bay, loops).is_empty()
}

test "a chain of dabs is one wood, in whatever order they were made" {
  marks =
    dabs(:woods, [(10, 10), (18, 10), (30, 10), (14, 10)]) + dabs(:rocks, [(22, 10), (26, 10)])
  expect found(:stamped(:woods), [], marks: marks).map(place => place.spots.size) == [3, 1]
}

test "two huts side by side are still two huts" {
  expect found(:stamped(:hut), [], marks: dabs(:hut, [(10, 10), (13, 10)])).size == 2
}

test "loops that cross, touch or nest are one patch, even by way of a later one" {
  groups: List<List<Cordon>> = [
    [bed(10, 10, 20, 20), bed(21, 10, 30, 20)],
    [bed(10, 10, 20, 20), bed(20, 20, 30, 30)],
    [bed(10, 10, 20, 20), bed(12, 12, 14, 14)],
    [bed(12, 12, 14, 14), bed(10, 10, 20, 20)],
    [rope([(10, 15), (20, 15)]), rope([(15, 10), (15, 20)])],
    [rope([(10, 10), (20, 20)]), rope([(11, 10), (21, 20)])],
    [bed(10, 10, 20, 20), bed(30, 10, 40, 20), rope([(15, 15), (35, 15)])],
  ]
  expect groups.map(cordons => keep_outs(cordons).size) == [2, 1, 1, 1, 1, 2, 1]
}
