import random
import test_tabs { BrowserTab, css }
import ../hands { open_sketch, position }
import ../rules/cordon { is_barred }
import ../rules/doodles { anywhere, dash, near, scrawl }
import ../rules/gestures { laid_out }
import ../rules/hunt { Hunt }
import ../rules/point { Point }
import ../rules/shapes { at, bed, box, disc, dots }
import ../rules/sketch { Mark, Roughness, Sketch, Stamp, nearest_dot }
import ../rules/tags { Tag }
import ../rules/vector { Vector, resample }
import ./room { Frame }

// The island fills the sheet, so there's no room for the rose at sea.
fn with_pond_at(pond: Point, roughness: Roughness) -> Sketch {
  Sketch {
    loops: [box(5, 5, 95, 65), disc(pond, 3, fill: :water)],
    stroke: dots([(15, 33), (30, 33), (30, 55)]),
    tags: [Tag { kind: :lake, at: pond, name: "the pond" }],
    roughness,
  }
}

fn is_off_pond(rose: Vector, pond: Point) -> Bool {
  Frame.square(rose, 67.0).shared_area(Frame.square(Vector.of(pond), 30.0)) == 0.0
}

fn are_apart(tab: BrowserTab, one: Str, other: Str) -> Bool {
  (a, b) = (tab.bounding_box(one), tab.bounding_box(other))
  a.x > b.x + b.width or b.x > a.x + a.width or a.y > b.y + b.height or b.y > a.y + a.height
}

test "on every screen, the rose is off the pond, its name and the trail" with test_tabs {
  set_time_limit(2m)
  tab = open_sketch(with_pond_at(at(30, 25), 0))
  expect tab.texts(css(".notes li"))[0] == "Walk 15 paces east. Stop with the pond to the north."
  for screen in ["Draw", "Map", "Answer", "Play"] {
    tab.click(screen)
    expect is_off_pond(position(tab, "main .rose"), at(30, 25))
    var parts: List<Text> = [css("main .name", text: "the pond"), css("main .start")]
    if screen is "Draw" | "Answer" { parts.push(css("main .trail")) }
    expect parts.all(part => are_apart(tab, css("main .rose"), part))
  }
}

test "the rose is off a pond and its name, wherever that's carved" {
  set_time_limit(2m)
  (roughness, south) = (each(0, 6), each(9, 12, 16, 25, 35, 44, 54, 58, 61))
  for east in [9, 12, 16, 20, 30, 50, 70, 80, 84, 88, 91] {
    (_, layout) = laid_out(with_pond_at(at(east, south), Roughness(roughness)))
    expect is_off_pond(layout.rose, at(east, south))
    for label in layout.labels.filter(label => label.kind == :lake) {
      expect label.frame.shared_area(Frame.square(layout.rose, 67.0)) == 0.0
    }
  }
}

// Spots all over what hunters have to see. Of a lake or a patch, they're along the edge.
fn spots_to_see(sketch: Sketch, hunt: Hunt) -> List<Vector> {
  square = List.filled_by(9, i => Vector { x: F64(i % 3 - 1), y: F64(i / 3 - 1) } * 10.0)
  var spots = sketch.marks.flat_map(mark => square.map(offset => Vector.of(mark.at) + offset))
  for index, place in hunt.places {
    is_in_clue = hunt.clues.places_named().has(index)
    if is_in_clue or place.kind is :lake | :keep_out { spots += place.spots.map(Vector.of) }
  }

  trail = hunt.trail() else return spots
  flag = Vector.of(trail.start) + Vector { x: 12.0, y: -24.0 }
  spots
    + resample(([trail.start] + trail.legs.map(leg => leg.to())).map(Vector.of), 4.0)
    + square.flat_map(offset => [flag + offset, Vector.of(trail.chest) + offset])
}

// The rose is a disc, with a needle and a letter on each of four sides.
fn hides_nothing(rose: Vector, sketch: Sketch, hunt: Hunt) -> Bool {
  not is_barred(rose.point(), sketch.cordons) and spots_to_see(sketch, hunt).all(spot => {
    (across, down) = ((spot.x - rose.x).abs(), (spot.y - rose.y).abs())
    spot.distance(rose) > 37.0 and (min(across, down) > 8.0 or max(across, down) > 67.0)
  })
}

fn has_free_spot(sketch: Sketch, hunt: Hunt) -> Bool {
  spots = spots_to_see(sketch, hunt)
  (87 * 57).any_below(i => {
    middle = Vector { x: F64(7 + i % 87), y: F64(7 + i / 87) } * 10.0
    not is_barred(middle.point(), sketch.cordons)
      and spots.all(spot => max((spot.x - middle.x).abs(), (spot.y - middle.y).abs()) > 75.0)
  })
}

test "on a crowded island, the rose hides nothing so long as there's a free spot" {
  set_time_limit(2m)
  var rng = random.new(each(0..4)), with_room = 0
  for _ in 0..12 {
    ponds = List.filled_by(rng.between(1, 8), _ => {
      middle = anywhere(edit rng)
      disc(middle.point(), rng.between(2, 9), fill: :water)
    })

    sketch = Sketch {
      loops: [box(1, 1, 99, 69)] + ponds,
      marks: List.filled_by(rng.below(50), i => Mark {
        stamp: Stamp.all[i % Stamp.all.size],
        at: nearest_dot(anywhere(edit rng).point()),
      }),
      cordons: List.filled_by(rng.below(4), _ => {
        center = anywhere(edit rng)
        scrawl(edit rng, center, 120.0)
      }),
      stroke: dash(edit rng),
      roughness: rng.between(0, 10),
    }

    (hunt, layout) = laid_out(sketch)
    if not has_free_spot(sketch, hunt) { continue }
    with_room += 1
    expect hides_nothing(layout.rose, sketch, hunt)
  }

  expect with_room >= 6
}

// An island that's all woods, except within `clearing` paces of a spot.
fn forest(middle: Point, clearing: Int) -> Sketch {
  spots = List.filled_by(24 * 17, i => at(4 + i % 24 * 4, 3 + i / 24 * 4))
  wooded = spots.filter(spot => not spot.is_within(clearing * 10_000, middle))
  marks = wooded.map(spot => Mark { stamp: :woods, at: spot })
  Sketch { loops: [box(1, 1, 99, 69)], marks, roughness: 0 }
}

test "the rose finds the one clearing or lake that it fits in, wherever that is" {
  set_time_limit(2m)
  var rng = random.new(each(0..6))
  middle = near(edit rng, Vector { x: 500.0, y: 350.0 }, 230.0).point()
  var sketch = forest(middle, 10)
  if each(false, true) { sketch.loops.push(disc(middle, 8, fill: :water)) }
  (hunt, layout) = laid_out(sketch)
  expect hides_nothing(layout.rose, sketch, hunt)
}

test "with no free spot, the rose goes under woods or hatching, and not over a pond" {
  var sketch = forest(at(30, 25), 4)
  sketch.loops.push(disc(at(30, 25), 3, fill: :water))
  if each(false, true) { (sketch.marks, sketch.cordons) = ([], [bed(1, 1, 99, 69)]) }
  (_, layout) = laid_out(sketch)
  expect is_off_pond(layout.rose, at(30, 25))
}
