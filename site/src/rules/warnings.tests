import random
import ./cordon { Cordon }
import ./doodles { doodle, near, scrawl }
import ./example { example }
import ./gestures { hunt_for }
import ./shapes { at, bed, box, dots, eastward, follow, gap_to, garden, rope }
import ./sketch { Mark, Sketch }
import ./tags { Tag }
import ./vector { Vector }

// A walk in the garden. The patches are given oldest first, each with its name.
fn walk_past(patches: [(Str, Cordon)], corners: [(Int, Int)] = eastward) -> Sketch {
  Sketch {
    ..garden,
    cordons: patches.map(((_, cordon)) => cordon),
    stroke: dots(corners),
    tags: patches.map(((name, cordon)) => Tag { kind: :keep_out, at: cordon.dots[0], name }),
  }
}

fn written_steps(sketch: Sketch) -> List<Text> {
  directions = hunt_for(sketch).directions() else panic("there's a trail")
  directions.steps.map(step => ([step.order + step.hint] + step.warnings).join(" "))
}

fn warnings(sketch: Sketch) -> List<Text> {
  directions = hunt_for(sketch).directions() else panic("there's a trail")
  directions.steps.map(step => step.warnings.join(" "))
}

test "a step warns of a patch that's a pace off, and not of one that's 3 paces off" {
  expect written_steps(walk_past([("the flower bed", bed(45, 36, 55, 40))]))
    == ["Walk 60 paces east, right past the flower bed. Keep out of the flower bed!"]
  expect written_steps(walk_past([("the flower bed", bed(45, 38, 55, 42))]))
    == ["Walk 60 paces east, passing the flower bed on your right."]
}

test "exactly 2 paces counts, between two paces or from either end, and a tick more doesn't" {
  (east, south, tip) = each(
    (0, 1, Point { x: 505_000, y: 370_000 }),
    (-1, 0, at(18, 35)),
    (1, 0, at(82, 35)),
    (1, 1, Point { x: 812_000, y: 366_000 }),
  )

  for (ticks, expected) in [(0, "Keep out of the wire!"), (1, "")] {
    ends = [ticks, 5 * pace].map(far => Point { x: tip.x + far * east, y: tip.y + far * south })
    expect warnings(walk_past([("the wire", Cordon { dots: [ends[0], ends[1]] })])) == [expected]
  }
}

test "warnings come in the order that the patches are met" {
  patches = [("the shed", bed(66, 30, 70, 34)), ("the flower bed", bed(28, 36, 32, 40))]
  expect written_steps(walk_past(patches)) == [
    "Walk 60 paces east, right past the shed. Keep out of the flower bed! Keep out of the shed!",
  ]

  expect warnings(walk_past(patches, corners: [(80, 35), (20, 35)]))
    == ["Keep out of the shed! Keep out of the flower bed!"]
}

test "every step that's near warns, whatever the last step or its own hint said" {
  corners = [(20, 35), (50, 35), (50, 55), (80, 55)]
  expect written_steps(walk_past([("the shed", bed(51, 32, 55, 36))], corners: corners)) == [
    "Walk 30 paces east. Stop close by the shed. Keep out of the shed!",
    "Walk 20 paces south. Keep out of the shed!",
    "Walk 30 paces east.",
  ]
}

test "a fence is warned of, though both ends of the leg are far from it" {
  sketch = walk_past([("the road", rope([(25, 36), (75, 36)]))])
  expect hunt_for(sketch).directions()?.opening
    == "Begin at the red flag, with the road to the east."
  expect written_steps(sketch)
    == ["Walk 60 paces east. Stop with the road to the west. Keep out of the road!"]
}

test "hunters who row are warned too" {
  dry = walk_past([("the reeds", bed(48, 36, 52, 40))])
  sketch = Sketch {
    ..dry,
    loops: dry.loops + [box(40, 25, 60, 45, fill: :water)],
    tags: dry.tags + [Tag { kind: :lake, at: at(45, 30), name: "the pond" }],
  }

  expect written_steps(sketch)[1]
    == "Row 22 paces east, right past the reeds, and go ashore. Stop close by the pond. Keep out of the reeds!"
  expect warnings(sketch) == ["", "Keep out of the reeds!", ""]
}

test "a patch of several loops is warned of once" {
  sketch = walk_past([("the roses", bed(30, 36, 50, 40))])
  expect warnings(Sketch { ..sketch, cordons: sketch.cordons + [bed(48, 36, 70, 38)] })
    == ["Keep out of the roses!"]
}

test "the example has no warning" {
  expect warnings(example()).all(warning => warning.is_empty())
}

// Which patches the first step warns of, where the oldest is 0.
fn order_met(cordons: [Cordon], corners: [(Int, Int)] = eastward) -> List<Int> {
  hunt = hunt_for(Sketch { ..walk_past([], corners: corners), cordons })
  expect hunt.trail()?.legs.size == 1
  hunt.clues.along[0].warnings.map(warning => Int(warning.patch))
}

test "the order goes by where the hunters first get near, and not by where they're nearest" {
  slanting = rope([(30, 37), (70, 36)])
  expect order_met([bed(45, 30, 50, 34), slanting]) == [1, 0]

  // Both come into range during the same pace.
  expect order_met([bed(45, 37, 50, 40), bed(46, 30, 50, 34)]) == [1, 0]
}

test "the older patch goes first in a tie" {
  (a, b, corners) = each(
    (bed(45, 36, 55, 40), bed(45, 30, 50, 34), eastward),
    (bed(15, 36, 25, 40), bed(15, 30, 25, 33), eastward),
    (
      bed(45, 37, 55, 40),
      Cordon { dots: [Point { x: 466_000, y: 338_000 }, at(50, 30)] },
      eastward,
    ),
    (rope([(36, 34), (45, 34)]), rope([(34, 36), (34, 45)]), [(20, 20), (50, 50)]),
  )

  expect order_met([a, b], corners: corners) == [0, 1]
  expect order_met([b, a], corners: corners) == [0, 1]
}

test "patches that could be confused are each warned of, without their names" {
  expect warnings(walk_past([
    ("the roses", bed(25, 36, 28, 40)),
    ("the shed", bed(50, 30, 54, 34)),
    ("the tulips", bed(32, 36, 35, 40)),
  ]))
    == [
      "Keep out of the hatched ground! Keep out of the next hatched patch, too! Keep out of the shed!",
    ]
}

test "a warning has no name just when a look-alike is within 12 paces, or a namesake is anywhere" {
  roses = ("the roses", bed(45, 36, 55, 40))
  (named, nameless) = ("Keep out of the roses!", "Keep out of the hatched ground!")
  expect warnings(walk_past([roses, ("the shed", bed(45, 52, 55, 56))])) == [nameless]
  expect warnings(walk_past([roses, ("the shed", bed(45, 53, 55, 56))])) == [named]

  // Every spot that's in sight of the roses is within 12 paces of the road.
  expect warnings(walk_past([
    ("the roses", bed(45, 37, 55, 40)),
    ("the road", rope([(20, 24), (80, 24)])),
  ])) == [nameless]

  sketch = walk_past([roses])
  expect warnings(Sketch {
    ..sketch,
    marks: [Mark { stamp: :hut, at: at(80, 55) }],
    tags: sketch.tags + [Tag { kind: :stamped(:hut), at: at(80, 55), name: "The Roses" }],
  }) == [nameless]
}

// How many hundredths of a pace the hunters go before they're within 2 paces of a patch.
fn first_near(patch: Place, from: Vector, to: Vector) -> Int {
  var gone = 0, here = copy from
  while gap_to(patch.cordons, from, here) > 20.0 {
    gone += 1
    here = from + (to - from).unit() * 0.1 * F64(gone)
  }

  gone
}

test "hunters who pace out the orders are warned of just the patches that they come near, in turn" {
  set_time_limit(2m)
  var rng = random.new(1), named = 0, nameless = 0, pairs = 0, quiet = 0
  for seed in 700..780 {
    plain = Sketch { ..doodle(u32(seed)), marks: [] }
    cordons = List.filled_by(rng.between(1, 5), _ => {
      center = near(edit rng, Vector.of(plain.stroke[rng.below(plain.stroke.size)]), 50.0)
      scrawl(edit rng, center, 25.0)
    })

    hunt = hunt_for(Sketch { ..plain, cordons })
    (some(trail), some(directions)) = (hunt.trail(), hunt.directions()) else continue
    patches = hunt.places.filter(place => place.kind == :keep_out)
    var here = Vector.of(trail.start)
    for step in directions.steps {
      stop = follow(here, [step.order])
      met = patches
        .filter(patch => gap_to(patch.cordons, here, stop) <= 20.0)
        .sorted_by(patch => first_near(patch, here, stop))
      expect step.warnings.size == met.size
      for i, patch in met {
        others = patches.filter(other => other != patch).flat_map(other => other.spots)
        if step.warnings[i].contains("hatched") {
          expect others.any(spot => patch.is_within(15 * pace, spot))
          expect not step.hint.contains(patch.name)
          nameless += 1
        } else {
          expect step.warnings[i] == "Keep out of {patch.name}!"
          expect not others.any(spot => patch.is_within(12 * pace, spot))
          named += 1
        }
      }

      if met.is_empty() { quiet += 1 } else if met.size > 1 { pairs += 1 }
      here = stop
    }
  }

  expect named >= 50 and nameless >= 50 and pairs >= 10 and quiet >= 50
}
