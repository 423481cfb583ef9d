import random
import ./doodles { archipelago }
import ./gestures { draw, finish }
import ./islands { chart_islands }
import ./shapes { at, bed, dots, island_at, two_islands }

test "a loop that changes nothing is a slip" {
  expect draw(two_islands, :island, [(5, 5)]) fails Slip.no_new_land
  expect draw(two_islands, :island, [(20, 20), (30, 20), (30, 30)]) fails Slip.no_new_land
  expect draw(two_islands, :water, [(20, 55), (30, 55), (30, 65)]) fails Slip.no_land_covered
}

test "a quick drag leaves a row of trees, and none at sea" {
  marks = draw(two_islands, :stamp(:woods), [(40, 20), (58, 20)]).marks
  expect marks.map(mark => mark.at.x) == [400_000, 424_000, 448_000, 472_000]
}

test "a hut goes where the pen lifts, and not on top of another" {
  built = draw(two_islands, :stamp(:hut), [(20, 20), (30, 30)])
  expect built.marks == [Mark { stamp: :hut, at: at(30, 30) }]
  expect draw(built, :stamp(:well), [(31, 31)]) fails Slip.no_room
}

test "each stamp needs its own element, and goes when that does" {
  expect draw(two_islands, :stamp(:hut), [(55, 30)]) fails Slip.needs_land
  expect draw(two_islands, :stamp(:wreck), [(30, 30)]) fails Slip.needs_water

  both = draw(draw(two_islands, :stamp(:hut), [(30, 30)]), :stamp(:wreck), [(55, 30)])
  across = [(20, 25), (70, 25), (70, 35), (20, 35)]
  expect draw(both, :water, across).marks.map(mark => mark.stamp) == [Stamp.wreck]
  expect draw(both, :island, across).marks.map(mark => mark.stamp) == [Stamp.hut]
}

test "a wreck can be sunk in a cove that the roughening made" {
  expect draw(Sketch { ..two_islands, roughness: 10 }, :stamp(:wreck), [(20, 12)]).marks.size == 1
}

test "a stamp is taken wherever the map shows its element, and is then drawn in it close by" {
  set_time_limit(2m)
  seed = u32(each(0..10))
  var rng = random.new(seed)
  sketch = archipelago(seed)
  ground = Ground(sketch.loops)
  hunt = Hunt(sketch, ground)
  var marks = List<Mark>()
  for _ in 0..300 {
    dot = nearest_dot(Point { x: rng.below(100 * pace), y: rng.below(70 * pace) })
    stamp = if hunt.coast.is_land(Cell.under(dot)) { Stamp.hut } else { Stamp.wreck }
    [mark] = finish(Gesture { tool: :stamp(stamp), dots: [dot] }, sketch, ground, hunt).marks
      else panic("a tap makes one mark")
    expect mark.at.is_within(6 * pace, dot)
    marks.push(mark)
  }

  coast = Hunt(Sketch { ..sketch, marks }, ground).coast
  expect marks.all(mark => coast.is_land(Cell.under(mark.at)) == (mark.stamp == :hut))
}

test "a stroke from the X carries the trail on, and one from elsewhere replaces it" {
  first = draw(two_islands, :trail, [(20, 20), (40, 20)])
  expect draw(first, :trail, [(41, 20), (40, 40)]).stroke == dots([(20, 20), (40, 20), (40, 40)])
  expect draw(first, :trail, [(44, 20), (40, 40)]).stroke == dots([(44, 20), (40, 40)])
  expect draw(first, :trail, [(20, 40), (20, 65)]) fails Slip.bad_trail(:ends_at_sea)
}

test "the eraser takes a landmark, then the trail, and then the island" {
  full = draw(draw(two_islands, :trail, [(20, 20), (40, 20)]), :stamp(:hut), [(30, 20)])
  once = draw(full, :eraser, [(30, 20)])
  expect once == Sketch { ..full, marks: [] }
  twice = draw(once, :eraser, [(30, 20)])
  expect twice == two_islands
  expect draw(twice, :eraser, [(30, 20), (35, 20)]) fails Slip.nothing_to_erase
  chart = chart_islands(draw(twice, :eraser, [(30, 20)]).loops)
  expect island_at(chart, 45, 45) == 0 and island_at(chart, 70, 30) == 1
}

test "a Keep out loop goes on land or water and moves no coast, and a tap is a slip" {
  fenced = draw(two_islands, :keep_out, [(45, 20), (55, 20), (55, 30), (45, 30)])
  expect fenced == Sketch { ..two_islands, cordons: [bed(45, 20, 55, 30)] }
  expect draw(fenced, :water, [(40, 15), (56, 15), (56, 35), (40, 35)]).cordons == fenced.cordons
  expect draw(fenced, :eraser, [(20, 20)]).cordons == fenced.cordons
  expect draw(two_islands, :keep_out, [(20, 20)]) fails Slip.only_a_tap
}

test "the eraser takes a whole patch, after a landmark and the trail, and before the island" {
  apart = Sketch { ..two_islands, cordons: [bed(70, 20, 80, 30)] }
  patched = Sketch { ..apart, cordons: apart.cordons + [bed(25, 21, 35, 30), bed(30, 28, 45, 45)] }
  full = draw(draw(patched, :trail, [(20, 20), (40, 20)]), :stamp(:hut), [(30, 21)])
  once = draw(full, :eraser, [(30, 21)])
  expect once == Sketch { ..full, marks: [] }
  expect draw(once, :eraser, [(30, 21)]) == patched
  for tap in [(30, 21), (38, 38), (46, 40)] { expect draw(patched, :eraser, [tap]) == apart }
  expect draw(patched, :eraser, [(15, 25), (48, 25)]) == apart
}
