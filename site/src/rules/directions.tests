import ./cordon { Cordon }
import ./doodles { doodle }
import ./gestures { draw, hunt_for, with_name }
import ./ground { Ground }
import ./hunt { Hunt }
import ./shapes { at, bed, box, dots, eastward, follow, garden, rope }
import ./sketch { Dot, Loop, Mark, Sketch, Stamp }
import ./tags { Tag, retag }
import ./vector { Vector }

fn mark(stamp: Stamp, east: Int, south: Int) -> Mark { Mark { stamp, at: at(east, south) } }

// The directions' lines, with each invented name replaced by the kind of thing that it names.
fn lines_for(sketch: Sketch) -> List<Text> {
  hunt = hunt_for(sketch)
  directions = hunt.directions() else panic("there's a trail")
  var lines = [directions.opening] + directions.steps.map(step => step.order + step.hint)
  for place in hunt.places {
    if place.kind is :stamped(stamp) {
      lines = lines.map(line => line.replace(place.name, stamp.label))
    }
  }

  lines
}

test "each landmark is put on the side, and at the bearing, where it really is" {
  sketch = Sketch {
    loops: [box(2, 2, 98, 68)],
    stroke: dots([(20, 20), (50, 20), (50, 50), (30, 50), (30, 35)]),
    marks: [
      mark(:hut, 16, 24), mark(:well, 35, 17), mark(:tower, 55, 20), mark(:rocks, 47, 35),
      mark(:cave, 50, 55), mark(:woods, 40, 50), mark(:palm, 26, 54), mark(:hills, 31, 34),
    ],
  }

  expect lines_for(sketch) == [
    "Begin at the red flag, with Hut to the south-west.",
    "Walk 30 paces east, passing Well on your left. Stop with Tower to the east.",
    "Walk 30 paces south, passing Rocks on your right. Look south to see Cave.",
    "Walk 20 paces west, through Woods. To the south-west you will spy Palm.",
    "Walk 15 paces north. Stop close by Hills.",
  ]
}

test "left and right are the hunter's own on a diagonal leg" {
  sketch = Sketch {
    loops: [box(2, 2, 98, 68)],
    stroke: dots([(20, 50), (50, 20), (80, 50)]),
    marks: [mark(:well, 37, 37), mark(:tower, 46, 16), mark(:hut, 67, 33), mark(:cave, 84, 54)],
  }

  expect lines_for(sketch) == [
    "Begin at the red flag.",
    "Walk 42 paces north-east, passing Well on your right. Stop with Tower to the north-west.",
    "Walk 42 paces south-east, passing Hut on your left. Look south-east to see Cave.",
  ]
}

test "with four points, a landmark that lies between two gets the nearer" {
  sketch = Sketch {
    loops: [box(2, 2, 98, 68)],
    stroke: dots([(20, 30), (50, 30)]),
    marks: [mark(:hut, 16, 35), mark(:tower, 55, 26)],
    compass: :four_points,
  }

  expect lines_for(sketch) == [
    "Begin at the red flag, with Hut to the south.",
    "Walk 30 paces east. Stop with Tower to the east.",
  ]
}

test "a clue names neither of two coves that are side by side" {
  coves = [box(40, 15, 45, 28, fill: :water), box(50, 15, 55, 28, fill: :water)]
  stroke = dots([(48, 50), (48, 31)])
  expect lines_for(Sketch { loops: [box(10, 20, 90, 60)] + coves, stroke, roughness: 0 })
    == ["Begin at the red flag.", "Walk 19 paces north."]
}

test "a clue doesn't name a lake that has a pond of much the same size beside it" {
  ponds = [box(40, 30, 43, 34, fill: :water), box(48, 30, 51, 33, fill: :water)]
  stroke = dots([(46, 50), (46, 32)])
  expect lines_for(Sketch { ..garden, loops: garden.loops + ponds, stroke })
    == ["Begin at the red flag.", "Walk 18 paces north."]
}

test "a hunt that starts at sea rows ashore" {
  sketch = Sketch { loops: [box(40, 10, 90, 60)], stroke: dots([(10, 35), (60, 35)]), roughness: 0 }
  expect lines_for(sketch)
    == ["Begin aboard the ship.", "Row 31 paces east, and go ashore.", "Walk 19 paces east."]
}

test "following the written words with a real compass ends at the chest" {
  sketch = doodle(u32(each(100..140)))
  hunt = hunt_for(sketch)
  trail = hunt.trail() else panic("every doodle ends on an island")
  directions = hunt.directions() else panic("there's a trail")
  end = follow(Vector.of(trail.start), directions.steps.map(step => step.order))

  // That's a five-hundredth of a pace.
  expect end.distance(Vector.of(trail.chest)) < 0.02
}

test "no name in the written hints has a look-alike near it" {
  sketch = doodle(u32(each(200..220)))
  hunt = hunt_for(sketch)
  directions = hunt.directions() else panic("every doodle ends on an island")
  text = directions.opening + directions.steps.map(step => step.hint).join("")
  named = hunt.places.filter(place => text.contains(" {place.name}"))
  expect named.size == hunt.clues.places_named().size
  for place in named {
    for other in hunt.places.filter(other => other.kind == place.kind and other != place) {
      gaps = place.spots.flat_map(a => other.spots.map(b => Vector.of(a).distance(Vector.of(b))))
      expect gaps.all(gap => gap > 120.0)
    }
  }
}

test "a leg across a hedge goes through it wherever it falls, and one beyond its end passes it" {
  set_time_limit(2m)
  stamp = each(Stamp.woods, Stamp.rocks, Stamp.hills)
  hedged = draw(garden, :stamp(stamp), [(50, 20), (50, 50)])
  sketch = with_name(hedged, :stamped(stamp), at(50, 20), "the hedge")
  ground = Ground(sketch.loops)
  for y in List.filled_by(81, i => 250_000 + i * 2500) + [530_000] {
    stroke: List<Dot> = [Point { x: 200_000, y }, Point { x: 800_000, y }]
    directions =
      Hunt(Sketch { ..sketch, stroke }, ground).directions() else panic("there's a trail")
    hint = if y < 530_000 { "through the hedge" } else { "passing the hedge on your left" }
    expect directions.steps.map(step => step.order + step.hint) == ["Walk 60 paces east, {hint}."]
  }
}

const pond = [box(40, 25, 60, 45, fill: :water)]

// The directions on an island whose first lake is called "the pond".
fn lines_by(lake: [Loop], stroke: [Dot], marks: [Mark] = []) -> List<Text> {
  sketch = Sketch { ..garden, loops: garden.loops + lake, stroke, marks }
  ground = Ground(sketch.loops)
  places = Hunt(sketch, ground).places
  index = places.find_where(place => place.kind == :lake) else panic("there's a lake")
  lines_for(Sketch { ..sketch, tags: retag([], places, index, "the pond", ground) })
}

test "hunters who turn on a lake are told to stop on it" {
  expect lines_by(pond, dots([(20, 30), (45, 30), (45, 55)]))[1..] == [
    "Walk 19 paces east. Stop close by the pond.",
    "Row 6 paces east. Stop on the pond.",
    "Row 16 paces south, and go ashore. Stop close by the pond.",
    "Walk 9 paces south.",
  ]
}

test "a hunt that starts on a lake begins on it" {
  expect lines_by(pond, dots([(45, 30), (45, 55)]))[0] == "Begin aboard the ship, on the pond."
}

test "hunters who are just off a lake's shore are on it, and not close by it" {
  stroke: List<Dot> = [
    Point { x: 200_000, y: 265_000 },
    Point { x: 500_000, y: 265_000 },
    at(50, 55),
  ]
  expect lines_by(pond, stroke)[2] == "Row 11 paces east. Stop on the pond."
}

test "hunters who row past a jetty go across the lake" {
  lake = [box(20, 20, 80, 50, fill: :water), box(48, 15, 52, 29)]
  expect lines_by(lake, dots([(35, 33), (65, 33), (65, 55)]))[1]
    == "Row 30 paces east, across the pond."
}

test "hunters who row from shore to shore go across the lake, even if a pace falls on the beach" {
  stroke: List<Dot> = [Point { x: each(200_000, 201_000, 209_000), y: 350_000 }, at(80, 35)]
  lines = lines_by(pond, stroke, marks: [mark(:hut, 39, 35), mark(:well, 61, 35)])
  expect lines[2].contains(" paces east, across the pond, and go ashore.")
}

test "hunters on land are told where the lake is, even from an islet in it" {
  expect lines_by(pond, dots([(20, 22), (80, 22)]))[1..]
    == ["Walk 60 paces east, passing the pond on your right."]
  expect lines_by(pond + [box(44, 32, 50, 38)], dots([(20, 35), (46, 35)])).last()
    == "Row 6 paces east, and go ashore. Look west to see the pond."
}

// The steps of a walk from (20, 35) to (80, 35), where the first patch is "the flower bed".
fn steps_past(cordons: [Cordon]) -> List<Text> {
  lines_for(Sketch {
    ..garden,
    cordons,
    stroke: dots(eastward),
    tags: [Tag { kind: :keep_out, at: cordons[0].dots[0], name: "the flower bed" }],
  })[1..]
}

test "a patch is passed, seen and mistaken by its edge, however far off its corners are" {
  passing = "Walk 60 paces east, passing the flower bed on your right."
  expect steps_past([rope([(30, 55), (50, 40), (70, 55)])]) == [passing]
  expect steps_past([rope([(30, 55), (50, 41), (70, 55)])]) == ["Walk 60 paces east."]
  expect steps_past([rope([(88, 12), (88, 57)])])
    == ["Walk 60 paces east. Stop with the flower bed to the east."]
  expect steps_past([bed(45, 38, 55, 42), rope([(20, 54), (80, 54)])]) == ["Walk 60 paces east."]
  expect steps_past([bed(45, 38, 55, 42), rope([(20, 55), (80, 55)])]) == [passing]
}

test "hunters go right past a patch, and never through it" {
  expect steps_past([bed(45, 36, 55, 42)]) == ["Walk 60 paces east, right past the flower bed."]
}
