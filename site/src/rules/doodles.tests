// Careless sketches, for tests that need many. Their islands crowd and overlap, and their trails
// pay no heed to the water.
import math { pi }
import random { Rng }
import ./chart { Cell, columns, rows }
import ./cordon { Cordon }
import ./islands { chart_islands }
import ./shapes { box }
import ./sketch { Dot, Fill, Loop, Mark, Sketch, Stamp }
import ./vector { Vector }

pub fn doodle(seed: u32) -> Sketch {
  var rng = random.new(seed)
  var loops =
    List.filled_by(rng.between(2, 7), _ => blob(edit rng, :land, 50.0 + 150.0 * rng.float()))
  loops += List.filled_by(rng.below(4), _ => blob(edit rng, :water, 15.0 + 50.0 * rng.float()))
  Sketch {
    stroke: wander(edit rng, nearest_land(loops, loops[0].dots[0])).reversed(),
    loops,
    marks: List.filled_by(rng.below(90), _ => Mark {
      stamp: Stamp.all[rng.below(Stamp.all.size)],
      at: dot(anywhere(edit rng)),
    }),
    roughness: rng.between(0, 10),
    coast_seed: seed,
    compass: if rng.chance(0.5) { :four_points } else { :eight_points },
  }
}

// Islands of all sizes, with narrow straits between them. There's no trail or landmark to spare.
pub fn archipelago(seed: u32) -> Sketch {
  var rng = random.new(seed)
  var loops = List.filled_by(3, _ => blob(edit rng, :land, 150.0 + 150.0 * rng.float()))
  loops += List.filled_by(40, _ => blob(edit rng, :land, 12.0 + 30.0 * rng.float()))
  loops += List.filled_by(6, _ => channel(edit rng, 3.0 + 25.0 * rng.float()))
  Sketch { loops, roughness: rng.between(7, 10), coast_seed: seed }
}

// A ragged lake with islets in it, one of which has a pond. The trail criss-crosses it, and there
// are enough landmarks that the lake is often named in passing.
pub fn lakeland(seed: u32) -> Sketch {
  var rng = random.new(seed)
  middle = Vector { x: 500.0, y: 350.0 }
  islet = near(edit rng, middle, 60.0)
  Sketch {
    loops: [
      box(5, 5, 95, 65),
      blob_at(edit rng, :water, middle, 100.0 + 80.0 * rng.float()),
      blob_at(edit rng, :land, near(edit rng, middle, 150.0), 30.0),
      blob_at(edit rng, :land, islet, 60.0),
      blob_at(edit rng, :water, islet, 10.0 + 10.0 * rng.float()),
    ],
    stroke: [near(edit rng, middle, 180.0), islet].map(dot)
      + List.filled_by(3, _ => dot(near(edit rng, middle, 250.0)))
      + [dot(Vector { x: 150.0, y: 350.0 })],
    marks: List.filled_by(30, i => Mark {
      stamp: Stamp.all[i % Stamp.all.size],
      at: dot(near(edit rng, middle, 250.0)),
    }),
    roughness: rng.between(0, 10),
    coast_seed: seed,
    compass: if rng.chance(0.5) { :four_points } else { :eight_points },
  }
}

// Crooked rows of woods, rocks and hills, whose dabs mostly touch. The trail criss-crosses them.
pub fn hedgerows(seed: u32) -> Sketch {
  var rng = random.new(seed), marks = List<Mark>()
  middle = Vector { x: 500.0, y: 350.0 }
  for stamp in [Stamp.woods, Stamp.rocks, Stamp.hills] {
    var at = near(edit rng, middle, 100.0), angle = 2.0 * pi * rng.float()
    for _ in 0..rng.between(4, 14) {
      marks.push(Mark { stamp, at: dot(at) })
      angle += 0.6 * rng.normal()
      at += toward(angle) * (22.0 + 24.0 * rng.float())
    }
  }

  Sketch {
    loops: [box(2, 2, 98, 68)],
    stroke: List.filled_by(12, _ => dot(near(edit rng, middle, 280.0))),
    marks,
    roughness: 0,
    compass: if rng.chance(0.5) { :four_points } else { :eight_points },
  }
}

// A few quick straight lines, from anywhere to anywhere.
pub fn dash(edit rng: Rng) -> List<Dot> {
  var dots: List<Dot> = [dot(anywhere(edit rng))]
  for i in 0..rng.between(1, 4) {
    dots.push(dot(Vector.of(dots[i]) + toward(2.0 * pi * rng.float()) * 250.0 * rng.float()))
  }

  dots
}

// A fence, a triangle or a star, which is within `radius` of its center.
pub fn scrawl(edit rng: Rng, center: Vector, radius: F64) -> Cordon {
  corners = [2, 3, 4, 7, 20][rng.below(5)]
  turn = 2.0 * pi * rng.float()
  Cordon {
    dots: List.filled_by(corners, i => {
      reach = if rng.chance(0.6) { radius } else { radius * (0.3 + 0.7 * rng.float()) }
      dot(center + toward(turn + 2.0 * pi * F64(i) / F64(corners)) * reach)
    }),
  }
}

fn channel(edit rng: Rng, width: F64) -> Loop {
  from = anywhere(edit rng)
  to = anywhere(edit rng)
  aside = Vector { x: from.y - to.y, y: to.x - from.x }.unit() * width
  Loop { fill: :water, dots: [from, to, to + aside, from + aside].map(dot) }
}

// A trail ends here, which is usually right on the shore.
fn nearest_land(loops: [Loop], to: Dot) -> Vector {
  chart = chart_islands(loops)
  land = List.filled_by(columns * rows, Cell.at).filter(cell => chart.is_land(cell))
  nearest = land.min_by(cell => cell.center().squared_distance(to)) else panic("there's land")
  Vector.of(nearest.center())
}

pub fn anywhere(edit rng: Rng) -> Vector {
  Vector { x: 1000.0 * rng.float(), y: 700.0 * rng.float() }
}

fn toward(angle: F64) -> Vector { Vector { x: angle.cos(), y: angle.sin() } }

pub fn near(edit rng: Rng, middle: Vector, reach: F64) -> Vector {
  middle + toward(2.0 * pi * rng.float()) * reach * rng.float().sqrt()
}

fn dot(at: Vector) -> Dot {
  Vector { x: at.x.clamp(0.0, 999.0), y: at.y.clamp(0.0, 699.0) }.point()
}

fn blob(edit rng: Rng, fill: Fill, radius: F64) -> Loop {
  center = anywhere(edit rng)
  blob_at(edit rng, fill, center, radius)
}

fn blob_at(edit rng: Rng, fill: Fill, center: Vector, radius: F64) -> Loop {
  dots =
    List.filled_by(14, i => dot(center + toward(F64(i) * pi / 7.0) * radius * (0.5 + rng.float())))
  Loop { fill, dots }
}

pub fn wander(edit rng: Rng, from: Vector) -> List<Dot> {
  var dots: List<Dot> = [dot(from)], angle = 2.0 * pi * rng.float()
  unsteadiness = 0.1 + rng.float()
  for _ in 0..rng.between(10, 150) {
    angle += unsteadiness * rng.normal()
    dots.push(dot(Vector.of(dots[dots.size - 1]) + toward(angle) * 14.0))
  }

  dots
}
