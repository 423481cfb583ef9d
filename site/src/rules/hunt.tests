import random
import ./doodles { archipelago, dash, doodle }
import ./example { example }
import ./gestures { hunt_for }
import ./outlines { check_islands_drawn, check_trail_drawn }
import ./point { Point, pace }
import ./route { goal_of, plot }
import ./shapes { bed, box, dots, eastward, garden }
import ./sketch { Loop, Mark, nearest_dot }
import ./vector { Vector, resample }

fn check_drawn_shores(hunt: Hunt, trail: Trail) {
  check_trail_drawn(hunt.shores.map(shore => shore.points), trail)
}

fn check_follows_stroke(trail: Trail, sketch: Sketch) {
  drawn = resample(sketch.stroke.map(Vector.of), 10.0)
  corners = ([trail.start] + trail.legs.map(leg => leg.to())).map(Vector.of)
  paced = resample(corners, 10.0) + corners
  expect trail.legs.all(leg => sketch.compass.has(leg.heading) and leg.to().is_on_sheet())

  // The trail neither strays from the stroke nor leaves part of it out.
  expect paced.all(spot => drawn.any(dot => dot.distance(spot) <= 80.0))
  expect drawn.all(dot => paced.any(spot => dot.distance(spot) <= 80.0))
}

test "on 60 careless sketches, the trail follows the stroke, and its walks stay on drawn land" {
  sketch = doodle(u32(each(0..60)))
  hunt = hunt_for(sketch)
  :plotted(trail) = hunt.route else panic("every doodle ends on an island")
  check_drawn_shores(hunt, trail)
  check_follows_stroke(trail, sketch)
  expect trail.chest.is_within(5 * pace, sketch.stroke[sketch.stroke.size - 1])
}

test "of 3,000 quick strokes among islands, no trail walks on drawn water or rows only on land" {
  set_time_limit(2m)
  seed = u32(each(0..50))
  var rng = random.new(seed), trails = 0
  islands = Sketch { loops: archipelago(seed).loops, roughness: 0 }
  ground = Ground(islands.loops)
  calm = Hunt(islands, ground)
  for i in 0..60 {
    sketch = Sketch { stroke: dash(edit rng), compass: Compass.all[i % 2] }
    trail = plot(sketch.stroke, ground, sketch.compass) catch _ { continue }
    check_drawn_shores(calm, trail)
    check_follows_stroke(trail, sketch)
    trails += 1

    // From out at sea, the chest has further to go.
    end = sketch.stroke[sketch.stroke.size - 1]
    to_shore = (ground.offshore.at(Cell.under(end)) * 1000.0).to_int_clamped()
    goal = goal_of(sketch.stroke, ground) else panic("there's a chest")
    expect goal.is_within(5 * pace + to_shore, end) and trail.chest.is_within(pace, goal)
  }

  expect trails >= 10
}

// The search finds no way along this one, so the trail is made of stairs.
test "along a narrow causeway, the hunters row only where there's water" {
  corners = [(200_000, 302_027), (700_000, 362_687), (700_000, 374_526), (200_000, 313_866)]
  causeway = Loop { fill: :land, dots: corners.map(((x, y)) => nearest_dot(Point { x, y })) }
  hunt = hunt_for(Sketch {
    loops: [box(10, 10, 30, 60), causeway, box(68, 10, 90, 60)],
    stroke: [Point { x: 228_011, y: 306_095 }, Point { x: 555_000, y: 356_105 }],
    compass: :four_points,
  })

  check_drawn_shores(hunt, hunt.trail() else panic("the stroke ends on land"))
}

test "the roughest sea spares a trail along the very edge of the beach" {
  stroke = dots([(11, 11), (79, 11), (79, 49), (11, 49)])
  hunt = hunt_for(Sketch {
    loops: [box(10, 10, 80, 50)],
    stroke,
    roughness: 10,
    coast_seed: each(0, 1, 2),
  })

  :plotted(trail) = hunt.route else panic("the stroke is all on land")
  expect trail.paces(:row) == 0
  check_drawn_shores(hunt, trail)
}

test "the roughest sea leaves landmarks on the beach standing" {
  marks = dots([(11, 11), (30, 11), (50, 11), (79, 49)]).map(at => Mark { stamp: :hut, at })
  hunt = hunt_for(Sketch { loops: [box(10, 10, 80, 50)], marks, roughness: 10 })
  expect marks.all(mark => hunt.coast.is_land(Cell.under(mark.at)))
}

test "the roughest sea leaves an islet that's just off a large island" {
  loops = [box(10, 5, 70, 65), box(71, 33, 75, 37)]
  hunt = hunt_for(Sketch { loops, roughness: 10, coast_seed: each(1, 7, 16) })
  expect hunt.shores.any(shore => shore.island == 2 and shore.area() > 300.0)
}

test "on a crowded map, every island is still drawn, and apart from the others" {
  sketch = archipelago(u32(each(0..60)))
  ground = Ground(sketch.loops)
  check_islands_drawn(Hunt(sketch, ground).shores.map(shore => shore.points), ground.chart)
}

test "silt from both shores leaves a strait open" {
  sketch = Sketch { loops: [box(10, 5, 40, 65), box(42, 5, 75, 65)], roughness: 10 }
  check_islands_drawn(
    hunt_for(sketch).shores.map(shore => shore.points),
    Ground(sketch.loops).chart,
  )
}

test "roughening changes the coast, and not the trail" {
  calm = hunt_for(Sketch { ..example(), roughness: 0 })
  wild = hunt_for(Sketch { ..example(), roughness: 10, coast_seed: 5 })
  expect calm.route is :plotted(_) and calm.route == wild.route and calm.coast != wild.coast
}

test "a patch across a shore changes no coast, and no other place's name" {
  sketch = Sketch { ..example(), roughness: 10, name_seed: u32(each(0..5)) }
  (before, after) =
    (hunt_for(sketch), hunt_for(Sketch { ..sketch, cordons: [bed(38, 54, 55, 66)] }))
  expect after.coast == before.coast and after.route == before.route
  expect after.places.filter(place => place.kind != :keep_out) == before.places
  expect after.places.size == before.places.size + 1
}

test "roughening changes no pace of a way round a patch" {
  lake = each(List<Loop>(), [box(40, 25, 60, 45, fill: :water)])
  sketch = Sketch {
    ..garden,
    loops: garden.loops + lake,
    cordons: [bed(48, 34, 52, 38)],
    stroke: dots(eastward),
    compass: each(Compass.four_points, Compass.eight_points),
  }

  (calm, wild) = (hunt_for(sketch), hunt_for(Sketch { ..sketch, roughness: 10 }))
  expect calm.route == wild.route
  check_drawn_shores(wild, wild.trail() else panic("there's a way round"))
}
