// Keeps track of which parts of the sheet have ink on them.
import ../rules/chart { Cell, Rectangle }
import ../rules/vector { Vector }
import ./parchment { size }

// How bad it is to write over a picture, over other ink, and over a name.
pub const over_picture = 2.0
pub const over_ink = 6.0
pub const over_name = 30.0

pub data Frame { center: Vector, half: Vector }

pub fn Frame.square(center: Vector, half: F64) -> Frame {
  Frame { center, half: Vector { x: half, y: half } }
}

// The smallest frame that has all of these points, with a margin.
pub fn Frame.around(points: [Vector], margin: F64) -> Frame {
  var low = points[0], high = points[0]
  for point in points {
    low = Vector { x: min(low.x, point.x), y: min(low.y, point.y) }
    high = Vector { x: max(high.x, point.x), y: max(high.y, point.y) }
  }

  Frame { center: (low + high) / 2.0, half: (high - low) / 2.0 + margin }
}

// The frame of a picture that's drawn from `origin`, given how far it goes from there.
pub fn Frame.reaching(origin: Vector, left: F64, top: F64, right: F64, bottom: F64) -> Frame {
  Frame.around([origin + Vector { x: left, y: top }, origin + Vector { x: right, y: bottom }], 0.0)
}

pub fn Frame.shared_area(self, other: Frame) -> F64 {
  shared_length(@center.x, @half.x, other.center.x, other.half.x)
    * shared_length(@center.y, @half.y, other.center.y, other.half.y)
}

fn shared_length(a: F64, a_half: F64, b: F64, b_half: F64) -> F64 {
  max(min(a + a_half, b + b_half) - max(a - a_half, b - b_half), 0.0)
}

pub fn Frame.has(self, at: Vector) -> Bool {
  (at.x - @center.x).abs() <= @half.x and (at.y - @center.y).abs() <= @half.y
}

pub fn Frame.cells(self) -> Rectangle {
  first = Cell.under((@center - @half).point())
  last = Cell.under((@center + @half).point())
  Rectangle { left: first.column, top: first.row, right: last.column, bottom: last.row }
}

// The nearest frame of the same size that's all on the sheet.
pub fn Frame.on_sheet(self) -> Frame {
  x = max(min(@center.x, size.x - @half.x), @half.x)
  y = max(min(@center.y, size.y - @half.y), @half.y)
  Frame { ..self, center: Vector { x, y } }
}

pub type Room { taken: List<(Frame, F64)> = [] }

pub fn Room.new() -> Room { Room {} }

// `weight` says how bad it is to write over this.
pub fn Room.occupy(edit self, frame: Frame, weight: F64) { @taken.push((frame, weight)) }

pub fn Room.crowding(self, frame: Frame) -> F64 {
  @taken.sum(((other, weight)) => weight * frame.shared_area(other))
}

// Takes the choice that's least crowded, after adding what each costs for other reasons.
pub fn Room.choose(self, choices: [Frame], cost: fn(Frame) -> F64) -> Frame {
  var best = choices[0], least = F64.infinity()
  for choice in choices {
    own_cost = cost(choice)
    if own_cost >= least { continue }
    total = own_cost + @crowding(choice)
    if total < least { (best, least) = (choice, total) }
  }

  best
}
