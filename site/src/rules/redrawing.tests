// A parent's name stays on its place as that changes, and goes when the pen takes the place away.
import random { Rng }
import ./chart { Cell }
import ./gestures { draw, draw_dots, finish, hunt_for, names, with_name }
import ./ground { Ground }
import ./hunt { Hunt }
import ./pen { Gesture, Tool }
import ./place { Kind, Place }
import ./point { Point, pace }
import ./shapes { at, bed, box, dots, garden, two_islands }
import ./sketch { Mark, Sketch, Stamp }
import ./tags { Tag, retag }

const woods = Kind.stamped(:woods)
const left = box(5, 5, 40, 60)

test "an island keeps its name as it grows, and its neighbor doesn't take it" {
  tags = [Tag { kind: :island, at: at(22, 22), name: "Home" }]
  found = names(Sketch { loops: [box(70, 2, 95, 20), left, box(30, 25, 90, 65)], tags }, :island)
  expect found.size == 2 and found[0] != "Home" and found[1] == "Home"
}

test "a patch keeps its name inside a larger loop, and of two that are joined, the newer name wins" {
  cordons = [bed(10, 10, 14, 14), bed(16, 10, 20, 14)]
  tags = [
    Tag { kind: :keep_out, at: at(16, 10), name: "the shed" },
    Tag { kind: :keep_out, at: at(10, 10), name: "the roses" },
  ]

  expect names(Sketch { cordons, tags }, :keep_out) == ["the roses", "the shed"]
  expect names(Sketch { cordons: [cordons[1], bed(1, 1, 40, 40)], tags: tags[..1] }, :keep_out)
    == ["the shed"]
  joined = cordons[..] + [bed(13, 11, 17, 12)]
  expect names(Sketch { cordons: joined, tags }, :keep_out) == ["the roses"]
  expect names(Sketch { cordons: joined, tags: tags.reversed() }, :keep_out) == ["the shed"]
}

// The kinds of the places that are called "Home".
fn homes(sketch: Sketch) -> List<Kind> {
  hunt_for(sketch).places.filter(place => place.name == "Home").map(place => place.kind)
}

test "an island keeps its name when a lake is carved in the middle of it" {
  named = with_name(two_islands, :island, at(30, 30), "Home")
  carved = draw(named, :water, [(25, 25), (35, 25), (35, 35), (25, 35)])
  expect homes(carved) == [Kind.island]
}

test "a wood keeps its name when its first trees are rubbed out" {
  planted = draw(two_islands, :stamp(:woods), [(15, 20), (45, 20)])
  named = with_name(planted, woods, at(15, 20), "Home")
  expect homes(draw(named, :eraser, [(15, 20), (22, 20)])) == [woods]
}

test "a lake keeps its name when it's made bigger" {
  carved = draw(two_islands, :water, [(27, 27), (33, 27), (33, 33), (27, 33)])
  named = with_name(carved, :lake, at(30, 30), "Home")
  expect homes(draw(named, :water, [(18, 18), (42, 18), (42, 42), (18, 42)])) == [Kind.lake]
}

test "a patch keeps its name as it's enlarged, and takes it along when it's rubbed out" {
  patched = Sketch { ..two_islands, cordons: [bed(20, 20, 25, 25)] }
  named = with_name(patched, :keep_out, at(22, 22), "Home")
  around = [(15, 15), (40, 15), (40, 40), (15, 40)]
  expect homes(draw(named, :keep_out, around)) == [Kind.keep_out]
  expect homes(draw(draw(named, :eraser, [(22, 22)]), :keep_out, around)).is_empty()
}

// A square of up to 20 paces, which stays clear of the island's own shore.
fn scribble(edit rng: Rng) -> List<(Int, Int)> {
  (east, south, half) = (rng.between(38, 62), rng.between(25, 45), rng.between(3, 10))
  [(-1, -1), (1, -1), (1, 1), (-1, 1)].map(((x, y)) => (east + x * half, south + y * half))
}

test "whatever is drawn over a place, it keeps its name so long as it's the only one of its kind" {
  set_time_limit(2m)
  kind = each(Kind.island, Kind.lake, Kind.stamped(:woods))
  var rng = random.new(1), changes = 0
  for _ in 0..15 {
    var sketch = Sketch { loops: [box(15, 3, 85, 67)], roughness: rng.between(0, 10) }
    if kind == :lake {
      sketch = draw(sketch, :water, [(40, 27), (60, 27), (60, 43), (40, 43)])
    }

    if kind is :stamped(stamp) { sketch = draw(sketch, :stamp(stamp), [(45, 35), (75, 35)]) }
    sketch = with_name(sketch, kind, at(50, 35), "Home")

    for _ in 0..5 {
      tool = [Tool.island, Tool.water, Tool.eraser][rng.below(3)]
      sketch = draw(sketch, tool, scribble(edit rng)) catch _ { continue }
      sketch.roughness = rng.between(0, 10)
      places = hunt_for(sketch).places.filter(place => place.kind == kind)

      // If it's been cut in two or has a new neighbor, either might have the name.
      if places.size != 1 { break }
      expect places[0].name == "Home"
      changes += 1
    }
  }

  expect changes >= 10
}

test "a well that's rubbed out doesn't pass its name to the one beside it" {
  tags = [Tag { kind: :stamped(:well), at: at(20, 20), name: "the birdbath" }]
  marks = [Mark { stamp: :well, at: at(23, 20) }, Mark { stamp: :well, at: at(20, 20) }]
  expect names(Sketch { loops: [left], marks, tags }, :stamped(:well)).find("the birdbath") == 1
  expect not names(Sketch { loops: [left], marks: marks[..1], tags }, :stamped(:well))
    .has("the birdbath")
}

test "nor does a wood, on a map that was saved with its name left behind" {
  tags = [
    Tag { kind: :stamped(:woods), at: at(20, 20), name: "the oak" },
    Tag { kind: :stamped(:woods), at: at(24, 22), name: "the apple tree" },
  ]

  marks = [Mark { stamp: :woods, at: at(20, 20) }]
  expect names(Sketch { loops: [left], marks, tags }, :stamped(:woods)) == ["the oak"]
}

test "a wood that's rubbed out doesn't pass its name to the one beside it" {
  beside = Point { x: 348_000, y: 300_000 }
  var sketch = draw_dots(draw(garden, :stamp(:woods), [(30, 30)]), :stamp(:woods), [beside])
  sketch = with_name(sketch, woods, at(30, 30), "the oak")
  sketch = with_name(sketch, woods, beside, "the apple tree")
  expect names(draw_dots(sketch, :eraser, [beside]), woods) == ["the oak"]
}

test "a lake that's filled in doesn't pass its name to one that's carved up to it" {
  var sketch = draw_dots(garden, :water, box(25, 30, 35, 40).dots)
  sketch = draw_dots(sketch, :water, box(50, 30, 60, 40).dots)
  sketch = with_name(sketch, :lake, at(30, 35), "the pond")
  sketch = with_name(sketch, :lake, at(55, 35), "the sandpit")
  sketch = draw_dots(sketch, :island, box(48, 28, 62, 42).dots)
  expect names(draw_dots(sketch, :water, box(30, 30, 52, 40).dots), :lake) == ["the pond"]
}

test "an island that's rubbed out doesn't pass its name to one that grows over it" {
  var sketch = Sketch { ..garden, loops: [box(10, 10, 50, 60), box(60, 25, 80, 45)] }
  sketch = with_name(sketch, :island, at(30, 35), "the lawn")
  sketch = with_name(sketch, :island, at(70, 35), "the patio")
  sketch = draw(sketch, :eraser, [(70, 35)])
  expect names(draw_dots(sketch, :island, box(40, 10, 90, 60).dots), :island) == ["the lawn"]
}

// A place, with all the ground that the map shows it on.
data Holding { kind: Kind, name: Text, spots: Set<Point> }

// Loops here are boxes of whole paces, so the middle of each square pace tells all.
const middles = List.filled_by(100 * 70, i => {
  Point { x: i % 100 * pace + pace / 2, y: i / 100 * pace + pace / 2 }
})

fn holding_of(place: Place, hunt: Hunt) -> Holding {
  island = hunt.coast.island_at(Cell.under(place.spots[0]))
  spots = match place.kind {
    :island => middles.filter(spot => hunt.coast.island_at(Cell.under(spot)) == island)
    :lake => middles.filter(spot => place.has_water_at(spot))
    else => place.spots
  }

  Holding { kind: place.kind, name: place.name, spots: Set.of(spots) }
}

fn holdings(hunt: Hunt) -> List<Holding> {
  hunt.places
    .filter(place => place.kind is not :bay | :headland)
    .map(place => holding_of(place, hunt))
}

fn Holding.overlaps(self, other: Holding) -> Bool {
  @kind == other.kind and @spots.any(spot => other.spots.has(spot))
}

// These keep to a small part of the sheet, so that they often run into each other.
fn any_gesture(edit rng: Rng, sketch: Sketch) -> Gesture {
  (east, south) = (rng.between(25, 60), rng.between(22, 42))
  half = rng.between(2, 7)
  square = box(east - half, south - half, east + half, south + half).dots
  stamp = [Stamp.woods, Stamp.woods, Stamp.hut, Stamp.wreck][rng.below(4)]
  match rng.below(8) {
    0 | 1 => Gesture { tool: :island, dots: square }
    2 | 3 => Gesture { tool: :water, dots: square }
    4 | 5 => Gesture { tool: :stamp(stamp), dots: dots([(east, south), (east + half, south)]) }
    6 if not sketch.marks.is_empty() => Gesture {
      tool: :eraser,
      dots: [sketch.marks[rng.below(sketch.marks.size)].at],
    }
    else => Gesture { tool: :eraser, dots: [at(east + 15, south)] }
  }
}

// Gives a name such as "#3" to each place that has only an invented one.
fn name_all(edit sketch: Sketch, edit typed: Int, hunt: Hunt, ground: Ground) {
  for index, place in hunt.places {
    if place.kind is :bay | :headland or place.name.starts_with("#") { continue }
    typed += 1
    sketch.tags = retag(sketch.tags, hunt.places, index, "#{typed}", ground)
  }
}

test "whatever is drawn, a name stays on what's left of its place, and is never on any other" {
  set_time_limit(2m)
  var rng = random.new(each(0..12)), typed = 0
  var sketch = Sketch {
    loops: [
      box(15, 12, 54, 52), box(58, 20, 64, 26), box(58, 34, 66, 42),
      box(26, 22, 32, 28, fill: :water), box(36, 32, 42, 38, fill: :water),
    ],
    roughness: 0,
  }

  // For each name, all that its place has been cut into or joined to.
  var heirs = Map<Text, List<Holding>>(), before = List<Holding>()
  for _ in 0..30 {
    ground = Ground(sketch.loops)
    hunt = Hunt(sketch, ground)
    after = holdings(hunt)
    for name, edit places in heirs {
      places = after.filter(place => places.any(earlier => earlier.overlaps(place)))
      expect after.all(place => place.name != name or places.has(place))
    }

    // A place that was neither cut in two nor joined to another has the name that it had.
    for place in after {
      [earlier] = before.filter(other => other.overlaps(place)) else continue
      is_whole = after.count(other => other.overlaps(earlier)) == 1
      if is_whole and earlier.name.starts_with("#") { expect place.name == earlier.name }
    }

    name_all(edit sketch, edit typed, hunt, ground)
    named = Hunt(sketch, ground)
    before = holdings(named)
    for place in before.filter(place => place.name.starts_with("#")) {
      _ = heirs.get_or_insert(place.name, [place])
    }

    sketch = finish(any_gesture(edit rng, sketch), sketch, ground, named) catch _ { continue }
  }

  expect heirs.count((_, places) => places.is_empty()) >= 2
}

const pond = box(25, 25, 37, 37, fill: :water)

test "however a lake is taken away, one that's then carved there doesn't get its name" {
  (tool, path) = each(
    (Tool.island, box(23, 23, 39, 39).dots),
    // A puddle is left.
    (Tool.island, dots([(23, 23), (39, 23), (39, 36), (36, 36), (36, 39), (23, 39)])),
    // The sea is let in.
    (Tool.water, box(5, 30, 27, 33).dots),
    (Tool.water, box(5, 5, 95, 65).dots),
    (Tool.eraser, dots([(70, 50)])),
  )

  var sketch = Sketch { loops: garden.loops + [pond], roughness: each(0, 3) }
  sketch = draw_dots(with_name(sketch, :lake, at(31, 31), "the pond"), tool, path)
  expect names(sketch, :lake).is_empty()
  sketch.loops += garden.loops + [pond]
  expect names(sketch, :lake) is [name] and name != "the pond"
}

test "a pond and the lake round its islet don't pass their names to each other" {
  moat = Sketch { ..garden, loops: garden.loops + [box(25, 15, 75, 55, fill: :water)] }
  var sketch = with_name(moat, :lake, at(50, 35), "the moat")
  sketch = draw_dots(sketch, :island, box(40, 25, 60, 45).dots)
  sketch = draw_dots(sketch, :water, box(46, 31, 54, 39).dots)
  expect names(sketch, :lake) is [_, "the moat"]

  // This goes round the islet, and back inside itself.
  ring = box(20, 12, 80, 58).dots + [at(20, 12), at(42, 27)] + box(42, 27, 58, 43).dots.reversed()
  expect names(draw_dots(sketch, :island, ring), :lake) is [name] and name != "the moat"

  sketch = with_name(sketch, :lake, at(50, 35), "the fountain")
  expect names(draw(sketch, :eraser, [(43, 28)]), :lake) == ["the moat"]
}

test "a lake that roughening opens to the sea gets its name back, unless it's filled in meanwhile" {
  lake = box(40, 11, 50, 20, fill: :water)
  smooth = Sketch { ..garden, loops: garden.loops + [lake], coast_seed: 1 }
  open = Sketch { ..with_name(smooth, :lake, at(45, 15), "the pond"), roughness: 10 }
  expect not names(open, :lake).has("the pond")
  for elsewhere in [box(88, 30, 95, 40), box(38, 14, 52, 22)] {
    redrawn = draw(draw_dots(open, :island, elsewhere.dots), :stamp(:hut), [(70, 40)])
    expect names(Sketch { ..redrawn, roughness: 0 }, :lake) == ["the pond"]
  }

  filled = Sketch { ..draw_dots(open, :island, box(38, 10, 52, 22).dots), roughness: 0 }
  expect names(draw_dots(filled, :water, lake.dots), :lake) is [name] and name != "the pond"
}

test "a saved name whose place has gone doesn't go to the next one that's drawn there" {
  square = box(45, 30, 55, 40).dots
  (kind, spot, tool, path) = each(
    (woods, at(50, 35), Tool.stamp(:woods), dots([(50, 35)])),
    (Kind.lake, at(50, 35), Tool.water, square),
    (Kind.island, at(95, 35), Tool.island, box(85, 30, 98, 40).dots),
  )

  saved = Sketch { ..garden, tags: [Tag { kind, at: spot, name: "Gone" }] }
  expect names(draw_dots(saved, tool, path), kind) is [name] and name != "Gone"
}
