// The sketch that greets a new visitor.
import ./sketch { Dot, Fill, Loop, Mark, Sketch, Stamp }
import ./vector { Vector }

pub fn example() -> Sketch {
  Sketch {
    loops: [
      ring(:land, [
        (90, 190), (190, 70), (330, 90), (360, 200), (440, 215), (500, 90), (610, 110), (570, 260),
        (600, 380), (500, 440), (520, 580), (400, 600), (370, 440), (260, 430), (230, 540),
        (90, 500), (70, 390), (160, 310),
      ]),
      ring(:water, [(300, 270), (370, 262), (400, 310), (350, 345), (295, 325)]),
      ring(:land, [
        (690, 330), (760, 220), (900, 200), (950, 320), (850, 390), (950, 470), (900, 600),
        (740, 610), (680, 500), (720, 420),
      ]),
      ring(:land, [(730, 90), (810, 55), (880, 90), (840, 145), (760, 150)]),
      ring(:land, [(585, 610), (630, 595), (655, 640), (605, 660)]),
    ],
    marks: [
      dabs(:woods, [
        (150, 205), (172, 180), (178, 212), (160, 238), (186, 152), (205, 128), (190, 245),
      ]),
      dabs(:woods, [
        (790, 520), (818, 505), (845, 520), (805, 548), (835, 550), (868, 500), (775, 560),
      ]),
      dabs(:hills, [(440, 385), (468, 405), (428, 415), (452, 470), (462, 438)]),
      dabs(:rocks, [(540, 170), (522, 190), (548, 200)]),
      dabs(:rocks, [(800, 100), (822, 108)]),
      dabs(:hut, [(195, 440)]),
      dabs(:well, [(272, 140)]),
      dabs(:tower, [(528, 290)]),
      dabs(:palm, [(775, 415)]),
      dabs(:cave, [(812, 252)]),
      dabs(:wreck, [(640, 300)]),
    ].flatten(),
    stroke: [
      (140, 440), (185, 385), (235, 330), (240, 240), (235, 175), (290, 175), (350, 228),
      (450, 262), (500, 320), (545, 385), (640, 385), (735, 385), (790, 325), (852, 290),
    ].map(((x, y)) => dot(x, y)),
  }
}

fn dot(x: Int, y: Int) -> Dot { Vector { x: F64(x), y: F64(y) }.point() }

fn dabs(stamp: Stamp, spots: [(Int, Int)]) -> List<Mark> {
  spots.map(((x, y)) => Mark { stamp, at: dot(x, y) })
}

// A loop through these corners, with each one rounded off as a hand would.
fn ring(fill: Fill, corners: [(Int, Int)]) -> Loop {
  var points = corners.map(((x, y)) => Vector.of(dot(x, y)))
  for _ in 0..2 {
    var rounded = List<Vector>()
    for i, from in points {
      to = points[(i + 1) % points.size]
      rounded.extend([from * 0.75 + to * 0.25, from * 0.25 + to * 0.75])
    }

    points = rounded
  }

  Loop { fill, dots: points.map(point => point.point()) }
}
