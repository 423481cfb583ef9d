import random
import ./doodles { archipelago, dash }
import ./outlines { check_trail_drawn }
import ./shapes { at, box, disc, dots, eastward, garden, legs_of }
import ./shores { trace_shores }
import ./sketch { Loop, nearest_dot }
import ./trail { Way, advance }
import ./vector { Vector, resample }

fn plotted(corners: [(Int, Int)], loops: [Loop], compass: Compass = :eight_points) -> List<Text> {
  legs_of(plot(dots(corners), Ground(loops), compass))
}

const mainland = [box(5, 5, 95, 65)]

test "a shaky line is one leg" {
  expect plotted([(10, 30), (14, 31), (19, 29), (24, 31), (30, 30)], mainland) == ["walk 20 east"]
}

test "a diagonal is counted in true paces" {
  // The diagonal of a square of 20 is 28.3.
  expect plotted([(20, 40), (40, 20), (40, 10)], mainland)
    == ["walk 28 north-east", "walk 10 north"]
}

test "with four points, a diagonal becomes a stair" {
  trail = plot(dots([(20, 40), (40, 20)]), Ground(mainland), :four_points)
  expect trail.legs.all(leg => leg.heading is :north | :east) and trail.paces(:walk) == 40
  expect trail.chest == at(40, 20)
}

test "a trail that crosses itself goes round the loop" {
  expect plotted([(10, 30), (40, 30), (40, 15), (25, 15), (25, 50)], mainland)
    == ["walk 30 east", "walk 15 north", "walk 15 west", "walk 35 south"]
}

test "a trail can go out and come back to its start" {
  expect plotted([(10, 30), (30, 30), (10, 30)], mainland) == ["walk 20 east", "walk 20 west"]
}

test "a strait is rowed" {
  expect plotted([(10, 30), (60, 30)], [box(5, 20, 25, 40), box(40, 20, 70, 40)])
    == ["walk 14 east", "row 17 east", "walk 19 east"]
}

test "a strait is crossed in one boat, with no doubling back, however near to it the trail starts" {
  ground = Ground([box(10, 10, 40, 60), box(each(41, 42, 43), 10, 80, 60)])
  for east in 30..=40 {
    for compass in Compass.all {
      trail = plot(dots([(east, 30), (70, 30)]), ground, compass)
      expect trail.legs.count(leg => leg.way == :row) == 1
      expect trail.legs.all(leg => leg.heading.dx > 0)
    }
  }
}

test "a start that's moved up the beach doesn't go back to where the pen went down" {
  expect plotted([(41, 30), (70, 30)], [box(42, 10, 80, 60)]) == ["walk 27 east"]
}

test "a stroke that clips an inlet walks round it" {
  found = plotted([(10, 30), (60, 30)], [box(5, 10, 70, 40), box(33, 29, 36, 50, fill: :water)])
  expect found.size > 1 and found.all(leg => leg.starts_with("walk"))
}

test "a chest just off the beach is brought ashore" {
  chest = plot(dots([(10, 30), (26, 30)]), Ground([box(5, 20, 25, 40)]), :eight_points).chest
  expect chest == at(23, 30)
}

test "a stroke that goes on past its chest is tried cut short and then whole, and any other once" {
  ground = Ground(garden.loops)
  (inland, offshore) = (dots(eastward), dots([(50, 35), (91, 35)]))
  expect forms_of(inland, ground) == [inland] and plot_uncut(inland, ground, :eight_points) is none
  [[start, end], whole] = forms_of(offshore, ground) else panic("it's cut along its one line")
  expect start == offshore[0] and end.is_within(pace, at(88, 35)) and whole == offshore
}

test "a straight stroke that ends on the shore, or just past it, is one leg" {
  expect plotted([(50, 35), (89, 35)], garden.loops) == ["walk 38 east"]
  (east, compass) =
    each((90, Compass.eight_points), (91, Compass.eight_points), (92, Compass.four_points))
  [leg] = plot(dots([(50, 35), (east, 35)]), Ground(garden.loops), compass).legs
    else panic("it's not one leg")
  expect leg.way == :walk and leg.heading == :east and 36 <= leg.paces <= 39
}

test "so is one from the middle of a round island, toward any point of the compass" {
  ground = Ground([disc(at(50, 35), 25)])
  (compass, paces) = (each(Compass.four_points, Compass.eight_points), each(25, 26, 27))
  for heading in compass.headings() {
    trail = plot([at(50, 35), advance(at(50, 35), heading, paces)], ground, compass)
    expect trail.legs.map(leg => (leg.way, leg.heading)) == [(Way.walk, heading)]
  }
}

test "a chest that's dropped almost out of reach still gets clear of the water" {
  stroke = [at(10, 30), Point { x: 274_000, y: 300_000 }]
  expect plot(stroke, Ground([box(5, 20, 25, 40)]), :eight_points).chest.x <= 24 * pace
}

test "a chest that's dropped on a sandbar isn't buried on the island across the strait" {
  ground = Ground([box(10, 10, 50, 60), box(51, 20, 52, 40)])
  stroke = [Point { x: 205_000, y: 300_000 }, Point { x: 515_000, y: 300_000 }]
  expect 51 * pace < plot(stroke, ground, :eight_points).chest.x < 52 * pace
}

test "a chest that's dropped just off a sandbar goes ashore on it" {
  ground = Ground([box(10, 10, 50, 60), box(51, 20, 52, 40)])
  stroke = [Point { x: 205_000, y: 300_000 }, Point { x: 509_000, y: 300_000 }]
  expect 51 * pace < plot(stroke, ground, :eight_points).chest.x < 52 * pace
}

test "a stroke that can't be a trail says why" {
  island = [box(5, 20, 25, 40)]
  expect plotted([], island) fails Snag.not_drawn
  expect plotted([(10, 30), (12, 31)], island) fails Snag.too_short
  expect plotted([(10, 30), (30, 30)], island) fails Snag.ends_at_sea
  expect plotted([(10, 30), (30, 30)], []) fails Snag.ends_at_sea
}

fn spit(west: Int) -> Loop {
  corners = [(west, 100_000), (207_000, 100_000), (207_000, 500_000), (west, 500_000)]
  Loop { fill: :land, dots: corners.map(((x, y)) => nearest_dot(Point { x, y })) }
}

test "a spit that's narrower than a pace is out of reach if the paces miss it" {
  expect plotted(
    [(10, 30), (20, 30)],
    [spit(204_000)],
    compass: :four_points,
  ) fails Snag.no_way_through
}

test "a chest isn't buried on the very shoreline of a spit" {
  chest = plot(dots([(10, 30), (20, 30)]), Ground([spit(200_000)]), :four_points).chest
  expect chest == Point { x: 201_250, y: 301_250 }
}

// The stairs would hide a search that had stopped working.
test "the search itself finds a way for quick strokes that end up the beach" {
  set_time_limit(2m)
  seed = u32(each(100..130))
  var rng = random.new(seed)
  ground = Ground(archipelago(seed).loops)
  for i in 0..100 {
    stroke = dash(edit rng)
    end = stroke[stroke.size - 1]
    if not is_up_the_beach(end, ground.chart) or end.is_within(3 * pace, stroke[0]) { continue }
    start = ground.firm_spot(stroke[0], nudge, beach) else stroke[0]
    expect simplify(start, stroke, end, ground, Compass.all[i % 2]) is not none
  }
}

test "a trail that hugs the shore is walked a quarter of a pace from it" {
  stroke = [
    at(20, 20),
    Point { x: 200_000, y: 101_000 },
    Point { x: 800_000, y: 101_000 },
    at(80, 20),
  ]
  trail = plot(stroke, Ground(garden.loops), :eight_points)
  expect trail.legs.all(leg => leg.way == :walk and min(leg.from.y, leg.to().y) >= 102_500)
  expect trail.legs.any(leg => leg.paces > 50 and leg.from.y < 12 * pace)
}

// Whether there's land this far from a spot, on every side and at every corner.
fn has_land_around(spot: Point, ticks: Int, chart: Chart) -> Bool {
  [-ticks, 0, ticks].all(east => [-ticks, 0, ticks].all(south => {
    chart.is_land(Cell.under(Point { x: spot.x + east, y: spot.y + south }))
  }))
}

// The stairs would hide a search that had started to walk too near.
test "the search itself keeps every walk a quarter of a pace from the water" {
  set_time_limit(2m)
  seed = u32(each(150..170))
  var rng = random.new(seed), close_calls = 0
  ground = Ground(archipelago(seed).loops)
  for i in 0..50 {
    stroke = dash(edit rng)
    goal = goal_of(stroke, ground) else continue
    moves = simplify(stroke[0], stroke, goal, ground, Compass.all[i % 2]) else continue
    for leg in Trail(stroke[0], moves, ground.chart).legs.filter(leg => leg.way == :walk) {
      spots = resample([leg.from, leg.to()].map(Vector.of), 0.5).map(spot => spot.point())
      expect spots.all(spot => has_land_around(spot, pace / 4, ground.chart))
      expect leg.has_dry_footing(ground.chart)
      if not spots.all(spot => has_land_around(spot, pace / 2, ground.chart)) { close_calls += 1 }
    }
  }

  expect close_calls > 0
}

// The search would hide stairs that had stopped working.
test "stairs for quick strokes among islands walk on drawn land, and row only across drawn water" {
  set_time_limit(2m)
  seed = u32(each(130..150))
  var rng = random.new(seed), trails = 0
  ground = Ground(archipelago(seed).loops)
  lines = trace_shores(ground.chart).map(shore => shore.points)
  for _ in 0..50 {
    stroke = dash(edit rng)
    goal = goal_of(stroke, ground) else continue
    check_trail_drawn(lines, by_stairs(stroke[0], stroke, goal, ground.chart) else continue)
    trails += 1
  }

  expect trails >= 10
}
