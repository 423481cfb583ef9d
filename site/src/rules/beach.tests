// Strokes that go on past the spot where the chest is buried, to end on the shore or just off it.
import math { pi }
import random { Rng }
import ./chart { Cell }
import ./compass { Compass }
import ./detour { plot_around }
import ./doodles { near, scrawl }
import ./gestures { draw, draw_dots }
import ./ground { Ground }
import ./route { goal_of, plot }
import ./shapes { at, box, disc, dots, garden }
import ./sketch { Dot, Sketch, nearest_dot }
import ./trail { Trail }
import ./vector { Vector, resample }

const middle = Vector { x: 500.0, y: 350.0 }

// A shaky line from well inland, which stops up to 2 paces past the shore.
fn seaward(edit rng: Rng, ground: Ground) -> List<Dot> {
  from = near(edit rng, middle, 80.0)
  angle = 2.0 * pi * rng.float()
  way = Vector { x: angle.cos(), y: angle.sin() }
  var to = from
  while ground.chart.is_land(Cell.under(to.point())) { to += way }
  to += way * (25.0 * rng.float() - 5.0)
  resample([from, to], 8.0).map(spot => nearest_dot(near(edit rng, spot, 1.5).point()))
}

// Whether the hunters get to the chest's spot, and are then sent on.
fn passes_chest(trail: Trail) -> Bool {
  trail.legs[..trail.legs.size - 1].any(leg => {
    (leg.paces + 1).any_below(paces => leg.after(paces).is_within(5000, trail.chest))
  })
}

test "a straight stroke that runs out to sea is walked as simply as one that ends at the chest" {
  set_time_limit(2m)
  ground = Ground([each(box(20, 10, 80, 60), disc(at(50, 35), 25))])
  compass = each(Compass.four_points, Compass.eight_points)
  var rng = random.new(1), added_legs = 0
  for _ in 0..100 {
    stroke = seaward(edit rng, ground)
    goal = goal_of(stroke, ground) else panic("there's a chest")
    trail = plot(stroke, ground, compass)
    expect trail.paces(:row) == 0 and not passes_chest(trail)
    added_legs += trail.legs.size - plot([stroke[0], goal], ground, compass).legs.size
  }

  // The two strokes differ a little all the way, so one or the other can take another leg.
  expect added_legs <= 0
}

test "nor does it pass the chest and come back if it has to go round a patch" {
  set_time_limit(2m)
  ground = Ground([disc(at(50, 35), 25)])
  compass = each(Compass.four_points, Compass.eight_points)
  var rng = random.new(1)
  for _ in 0..100 {
    stroke = seaward(edit rng, ground)
    cordon = scrawl(edit rng, Vector.of(stroke[stroke.size / 2]), 20.0)
    trail = plot_around([cordon], stroke, ground, compass)
    expect trail.paces(:row) == 0 and not passes_chest(trail)
  }
}

test "a trail that's carried on from a chest on the beach doesn't go out to the shore first" {
  compass = each(Compass.four_points, Compass.eight_points)
  first = draw(Sketch { loops: garden.loops, compass }, :trail, [(50, 35), (each(90, 91, 92), 35)])
  expect draw(first, :trail, [(88, 35)]) == first
  onward = resample([at(88, 35), at(88, 45), at(70, 45)].map(Vector.of), 5.0)
  sketch = draw_dots(first, :trail, onward.map(spot => nearest_dot(spot.point())))
  expect plot(sketch.stroke, Ground(sketch.loops), sketch.compass).legs
      .map(leg => leg.heading.words)
    == ["east", "south", "west"]
}

test "a trail is carried on from the whole of its stroke if the cut would get that refused" {
  // Without its paces out to sea, this never gets more than 3 paces from its start.
  first = draw(Sketch { ..garden, compass: :four_points }, :trail, [(86, 35), (91, 35)])
  expect draw(first, :trail, [(88, 35), (87, 37)]).stroke == dots([(86, 35), (91, 35), (87, 37)])
}
