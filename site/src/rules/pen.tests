import random { Rng }
import ./doodles { archipelago }
import ./gestures { draw, finish, hunt_for }
import ./islands { chart_islands }
import ./place { Kind }
import ./shapes { at, bed, box, dots, island_at }
import ./tags { retag }

const two_islands = Sketch { loops: [box(10, 10, 50, 50), box(60, 10, 90, 50)], roughness: 0 }

test "a loop that changes nothing is a slip" {
  expect draw(two_islands, :island, [(5, 5)]) fails Slip.no_new_land
  expect draw(two_islands, :island, [(20, 20), (30, 20), (30, 30)]) fails Slip.no_new_land
  expect draw(two_islands, :water, [(20, 55), (30, 55), (30, 65)]) fails Slip.no_land_covered
}

test "a quick drag leaves a row of trees, and none at sea" {
  marks = draw(two_islands, :stamp(:woods), [(40, 20), (58, 20)]).marks
  expect marks.map(mark => mark.at.x) == [400_000, 424_000, 448_000, 472_000]
}

test "a hut goes where the pen lifts, and not on top of another" {
  built = draw(two_islands, :stamp(:hut), [(20, 20), (30, 30)])
  expect built.marks == [Mark { stamp: :hut, at: at(30, 30) }]
  expect draw(built, :stamp(:well), [(31, 31)]) fails Slip.no_room
}

test "each stamp needs its own element, and goes when that does" {
  expect draw(two_islands, :stamp(:hut), [(55, 30)]) fails Slip.needs_land
  expect draw(two_islands, :stamp(:wreck), [(30, 30)]) fails Slip.needs_water

  both = draw(draw(two_islands, :stamp(:hut), [(30, 30)]), :stamp(:wreck), [(55, 30)])
  across = [(20, 25), (70, 25), (70, 35), (20, 35)]
  expect draw(both, :water, across).marks.map(mark => mark.stamp) == [Stamp.wreck]
  expect draw(both, :island, across).marks.map(mark => mark.stamp) == [Stamp.hut]
}

test "a wreck can be sunk in a cove that the roughening made" {
  expect draw(Sketch { ..two_islands, roughness: 10 }, :stamp(:wreck), [(20, 12)]).marks.size == 1
}

test "a stamp is taken wherever the map shows its element, and is then drawn in it close by" {
  set_time_limit(2m)
  seed = u32(each(0..10))
  var rng = random.new(seed)
  sketch = archipelago(seed)
  ground = Ground(sketch.loops)
  hunt = Hunt(sketch, ground)
  var marks = List<Mark>()
  for _ in 0..300 {
    dot = nearest_dot(Point { x: rng.below(100 * pace), y: rng.below(70 * pace) })
    stamp = if hunt.coast.is_land(Cell.under(dot)) { Stamp.hut } else { Stamp.wreck }
    [mark] = finish(Gesture { tool: :stamp(stamp), dots: [dot] }, sketch, ground, hunt).marks
      else panic("a tap makes one mark")
    expect mark.at.is_within(6 * pace, dot)
    marks.push(mark)
  }

  coast = Hunt(Sketch { ..sketch, marks }, ground).coast
  expect marks.all(mark => coast.is_land(Cell.under(mark.at)) == (mark.stamp == :hut))
}

test "a stroke from the X carries the trail on, and one from elsewhere replaces it" {
  first = draw(two_islands, :trail, [(20, 20), (40, 20)])
  expect draw(first, :trail, [(41, 20), (40, 40)]).stroke == dots([(20, 20), (40, 20), (40, 40)])
  expect draw(first, :trail, [(44, 20), (40, 40)]).stroke == dots([(44, 20), (40, 40)])
  expect draw(first, :trail, [(20, 40), (20, 65)]) fails Slip.bad_trail(:ends_at_sea)
}

test "the eraser takes a landmark, then the trail, and then the island" {
  full = draw(draw(two_islands, :trail, [(20, 20), (40, 20)]), :stamp(:hut), [(30, 20)])
  once = draw(full, :eraser, [(30, 20)])
  expect once == Sketch { ..full, marks: [] }
  twice = draw(once, :eraser, [(30, 20)])
  expect twice == two_islands
  expect draw(twice, :eraser, [(30, 20), (35, 20)]) fails Slip.nothing_to_erase
  chart = chart_islands(draw(twice, :eraser, [(30, 20)]).loops)
  expect island_at(chart, 45, 45) == 0 and island_at(chart, 70, 30) == 1
}

test "a Keep out loop goes on land or water and moves no coast, and a tap is a slip" {
  fenced = draw(two_islands, :keep_out, [(45, 20), (55, 20), (55, 30), (45, 30)])
  expect fenced == Sketch { ..two_islands, cordons: [bed(45, 20, 55, 30)] }
  expect draw(fenced, :water, [(40, 15), (56, 15), (56, 35), (40, 35)]).cordons == fenced.cordons
  expect draw(fenced, :eraser, [(20, 20)]).cordons == fenced.cordons
  expect draw(two_islands, :keep_out, [(20, 20)]) fails Slip.only_a_tap
}

test "the eraser takes a whole patch, after a landmark and the trail, and before the island" {
  apart = Sketch { ..two_islands, cordons: [bed(70, 20, 80, 30)] }
  patched = Sketch { ..apart, cordons: apart.cordons + [bed(25, 21, 35, 30), bed(30, 28, 45, 45)] }
  full = draw(draw(patched, :trail, [(20, 20), (40, 20)]), :stamp(:hut), [(30, 21)])
  once = draw(full, :eraser, [(30, 21)])
  expect once == Sketch { ..full, marks: [] }
  expect draw(once, :eraser, [(30, 21)]) == patched
  for tap in [(30, 21), (38, 38), (46, 40)] { expect draw(patched, :eraser, [tap]) == apart }
  expect draw(patched, :eraser, [(15, 25), (48, 25)]) == apart
}

// Calls the first place of this kind "Home".
fn with_home(sketch: Sketch, kind: Kind) -> Sketch {
  ground = Ground(sketch.loops)
  places = Hunt(sketch, ground).places
  index = places.find_where(place => place.kind == kind) else panic("there's one to name")
  Sketch { ..sketch, tags: retag(sketch.tags, places, index, "Home", ground) }
}

fn homes(sketch: Sketch) -> List<Kind> {
  hunt_for(sketch).places.filter(place => place.name == "Home").map(place => place.kind)
}

test "an island keeps its name when a lake is carved in the middle of it" {
  carved = draw(with_home(two_islands, :island), :water, [(25, 25), (35, 25), (35, 35), (25, 35)])
  expect homes(carved) == [Kind.island]
}

test "a wood keeps its name when its first trees are rubbed out" {
  wood = with_home(draw(two_islands, :stamp(:woods), [(15, 20), (45, 20)]), :stamped(:woods))
  expect homes(draw(wood, :eraser, [(15, 20), (22, 20)])) == [Kind.stamped(:woods)]
}

test "a lake keeps its name when it's made bigger" {
  lake = with_home(draw(two_islands, :water, [(27, 27), (33, 27), (33, 33), (27, 33)]), :lake)
  expect homes(draw(lake, :water, [(18, 18), (42, 18), (42, 42), (18, 42)])) == [Kind.lake]
}

test "a patch keeps its name as it's enlarged, and takes it along when it's rubbed out" {
  named = with_home(Sketch { ..two_islands, cordons: [bed(20, 20, 25, 25)] }, :keep_out)
  around = [(15, 15), (40, 15), (40, 40), (15, 40)]
  expect homes(draw(named, :keep_out, around)) == [Kind.keep_out]
  expect homes(draw(draw(named, :eraser, [(22, 22)]), :keep_out, around)).is_empty()
}

// A square of up to 20 paces, which stays clear of the island's own shore.
fn scribble(edit rng: Rng) -> List<(Int, Int)> {
  (east, south, half) = (rng.between(38, 62), rng.between(25, 45), rng.between(3, 10))
  [(-1, -1), (1, -1), (1, 1), (-1, 1)].map(((x, y)) => (east + x * half, south + y * half))
}

test "whatever is drawn over a place, it keeps its name so long as it's the only one of its kind" {
  set_time_limit(2m)
  kind = each(Kind.island, Kind.lake, Kind.stamped(:woods))
  var rng = random.new(1), changes = 0
  for _ in 0..15 {
    var sketch = Sketch { loops: [box(15, 3, 85, 67)], roughness: rng.between(0, 10) }
    if kind == :lake {
      sketch = draw(sketch, :water, [(40, 27), (60, 27), (60, 43), (40, 43)])
    }

    if kind is :stamped(stamp) { sketch = draw(sketch, :stamp(stamp), [(45, 35), (75, 35)]) }
    sketch = with_home(sketch, kind)

    for _ in 0..5 {
      tool = [Tool.island, Tool.water, Tool.eraser][rng.below(3)]
      sketch = draw(sketch, tool, scribble(edit rng)) catch _ { continue }
      sketch.roughness = rng.between(0, 10)
      places = hunt_for(sketch).places.filter(place => place.kind == kind)

      // If it's been cut in two or has a new neighbor, either might have the name.
      if places.size != 1 { break }
      expect places[0].name == "Home"
      changes += 1
    }
  }

  expect changes >= 10
}
