// Puts patches in the way of careless strokes, and measures the trails by geometry of its own.
import random { Rng }
import ./chart { Cell, Chart, Rectangle }
import ./compass { Compass }
import ./cordon { Cordon }
import ./detour { plot_around }
import ./doodles { anywhere, archipelago, dash, doodle, near, scrawl, wander }
import ./ground { Ground }
import ./outlines { check_trail_drawn }
import ./route { Snag, plot }
import ./shapes { box, distance_to, gap_to }
import ./shores { trace_shores }
import ./sketch { Dot, Loop }
import ./trail { Trail }
import ./vector { Vector, resample }

data Terrain { ground: Ground, shores: List<List<Vector>> }

fn terrain(loops: [Loop]) -> Terrain {
  ground = Ground(loops)
  Terrain { shores: trace_shores(ground.chart).map(shore => shore.points), ground }
}

// Large islands and small, with straits, lakes and causeways.
fn any_terrain(seed: u32) -> Terrain {
  terrain(if seed % 2 == 0 { archipelago(seed).loops } else { doodle(seed).loops })
}

fn any_stroke(edit rng: Rng) -> List<Dot> {
  if rng.chance(0.5) { return dash(edit rng) }
  from = anywhere(edit rng)
  wander(edit rng, from)
}

fn spot_on(stroke: [Dot], edit rng: Rng) -> Vector {
  spots = resample(stroke.map(Vector.of), 5.0)
  spots[rng.below(spots.size)]
}

fn corners_of(trail: Trail) -> List<Vector> {
  ([trail.start] + trail.legs.map(leg => leg.to())).map(Vector.of)
}

// How near a line with corners comes to these cordons. A pace is 10.
fn gap_along(line: [Vector], cordons: [Cordon]) -> F64 {
  var least = gap_to(cordons, line[0], line[0])
  for i in 1..line.size { least = min(least, gap_to(cordons, line[i - 1], line[i])) }
  least
}

fn is_within(reach: F64, spot: Vector, line: [Vector]) -> Bool {
  (line.size - 1).any_below(i => distance_to(spot, line[i], line[i + 1]) <= reach)
}

// Whether there's no shore within this many paces, across or down.
fn is_open(spot: Vector, paces: Int, chart: Chart) -> Bool {
  around = Rectangle.around(Cell.under(spot.point()), 4 * paces)
  chart.is_dry(around) or chart.is_all_sea(around)
}

fn has_open_ends(stroke: [Dot], cordons: [Cordon], chart: Chart) -> Bool {
  [stroke[0], stroke[stroke.size - 1]].map(Vector.of)
    .all(end => { is_open(end, 3, chart) and gap_to(cordons, end, end) >= 30.0 })
}

fn boats(trail: Trail) -> Int {
  ways = trail.legs.map(leg => leg.way)
  List.filled_by(ways.size, i => ways[i] == :row and ways.get(i - 1) != some(:row)).count(it => it)
}

// Checks all that holds of any trail among patches. Returns whether it went round one.
fn check(cordons: [Cordon], stroke: [Dot], plain: Trail, at: Terrain, compass: Compass) -> Bool
    fails Snag {
  trail = plot_around(cordons, stroke, at.ground, compass)
  (paced, drawn) = (corners_of(trail), stroke.map(Vector.of))
  expect gap_along(paced, cordons) > 5.0
  if gap_along(corners_of(plain), cordons) >= 10.0 { expect trail == plain }
  if trail == plain { return false }

  check_trail_drawn(at.shores, trail)
  expect trail.legs.all(leg => compass.has(leg.heading) and leg.to().is_on_sheet())
  expect resample(paced, 2.5).all(spot => is_within(80.0, spot, drawn))
  expect resample(drawn, 2.5).all(spot => is_within(80.0, spot, paced))

  // Each boat is near the stroke's own water, and there's none if the stroke keeps off the beach.
  wet = resample(drawn, 2.5)
    .filter(spot => not at.ground.chart.is_dry(Rectangle.around(Cell.under(spot.point()), 4)))
  for leg in trail.legs.filter(leg => leg.way == :row) {
    expect wet.any(spot => spot.distance(Vector.of(leg.after(leg.paces / 2))) < 90.0)
  }

  true
}

test "a stroke that keeps 2 paces from every patch is never blocked, however they crowd it" {
  set_time_limit(2m)
  seed = u32(each(620..640))
  var rng = random.new(seed), detours = 0
  at = any_terrain(seed)
  while detours < 10 {
    (stroke, compass) = (any_stroke(edit rng), Compass.all[rng.below(2)])
    if not has_open_ends(stroke, [], at.ground.chart) { continue }
    plain = plot(stroke, at.ground, compass) catch _ { continue }
    var cordons = List<Cordon>()
    for _ in 0..300 {
      spot = spot_on(stroke, edit rng)
      center = near(edit rng, spot, 70.0)
      radius = 5.0 + 45.0 * rng.float()
      cordon = scrawl(edit rng, center, radius)
      is_near = 20.0 <= gap_along(stroke.map(Vector.of), [cordon]) < 30.0
      if is_near and has_open_ends(stroke, [cordon], at.ground.chart) { cordons.push(cordon) }
    }

    if check(cordons, stroke, plain, at, compass) { detours += 1 }
  }
}

test "a patch 10 paces across never blocks a stroke, if there's open land or water all round it" {
  set_time_limit(2m)
  seed = u32(each(110..130))
  var rng = random.new(seed), detours = 0
  at = if seed % 3 == 0 { terrain([box(2, 2, 98, 68)]) } else { any_terrain(seed) }
  while detours < 10 {
    (stroke, compass) = (any_stroke(edit rng), Compass.all[rng.below(2)])
    if not has_open_ends(stroke, [], at.ground.chart) { continue }
    plain = plot(stroke, at.ground, compass) catch _ { continue }
    var cordons = List<Cordon>()
    for _ in 0..10 {
      spot = spot_on(stroke, edit rng)
      center = near(edit rng, spot, 20.0)
      cordon = scrawl(edit rng, center, 50.0)
      outline = (cordon.dots + [cordon.dots[0]]).map(Vector.of)
      is_alone = gap_along(outline, cordons) >= 40.0 and resample(outline, 10.0).all(edge => {
        is_open(edge, 4, at.ground.chart) and 40.0 <= edge.x <= 960.0 and 40.0 <= edge.y <= 660.0
      })

      if is_alone and has_open_ends(stroke, [cordon], at.ground.chart) { cordons.push(cordon) }
    }

    if check(cordons, stroke, plain, at, compass) { detours += 1 }
  }
}

test "among patches of any size, anywhere, a trail keeps every rule or there's none" {
  set_time_limit(2m)
  seed = u32(each(450..470))
  var rng = random.new(seed), detours = 0, refusals = 0
  at = any_terrain(seed)
  while detours < 10 or refusals < 3 {
    (stroke, compass) = (any_stroke(edit rng), Compass.all[rng.below(2)])
    plain = plot(stroke, at.ground, compass) catch _ { continue }
    cordons = List.filled_by(rng.between(1, 4), _ => {
      spot = spot_on(stroke, edit rng)
      center = near(edit rng, spot, 50.0)
      radius = 5.0 + 90.0 * rng.float()
      scrawl(edit rng, center, radius)
    })

    went_round = check(cordons, stroke, plain, at, compass) catch snag {
      [first, last] = [stroke[0], stroke[stroke.size - 1]]
          .map(Vector.of)
          .map(end => gap_to(cordons, end, end) == 0.0)
        else panic("a stroke has two ends")
      expect snag
        == if first {
          Snag.starts_in_patch
        } else if last {
          Snag.ends_in_patch
        } else {
          Snag.blocked
        }

      refusals += 1
      continue
    }

    if went_round { detours += 1 }
  }
}

// A boat is added only where the stroke itself goes by water, and there's no other way.
test "going round one patch takes few more legs, and hardly ever another boat" {
  set_time_limit(2m)
  var rng = random.new(1), detours = 0, added_legs = 0, added_boats = 0
  for seed in 60..80 {
    at = any_terrain(u32(seed))
    for _ in 0..40 {
      (stroke, compass) = (any_stroke(edit rng), Compass.all[rng.below(2)])
      plain = plot(stroke, at.ground, compass) catch _ { continue }
      center = spot_on(stroke, edit rng)
      trail = plot_around([scrawl(edit rng, center, 40.0)], stroke, at.ground, compass) catch _ {
        continue
      }

      if trail == plain { continue }
      detours += 1
      added_legs += trail.legs.size - plain.legs.size
      added_boats += max(boats(trail) - boats(plain), 0)
    }
  }

  expect detours >= 200 and added_legs <= 2 * detours and 100 * added_boats <= detours
}
