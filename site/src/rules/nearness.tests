import random
import ./cordon { Cordon }
import ./point { pace, sheet_height, sheet_width }
import ./shapes { at, gap_to, line }
import ./sketch { nearest_dot }
import ./vector { Vector }

test "lines that are exactly some paces apart come within that, and not within a tick less" {
  // Side by side, end to side, end to end, on a slant, and a dot.
  (a, b, paces) = each(
    (line((20, 35), (80, 35)), line((45, 37), (55, 37)), 2),
    (line((20, 35), (80, 35)), line((82, 10), (82, 60)), 2),
    (line((20, 35), (80, 35)), line((83, 39), (90, 50)), 5),
    (line((0, 0), (80, 60)), line((37, 34), (30, 60)), 5),
    (line((20, 35), (80, 35)), line((50, 33), (50, 33)), 2),
  )

  expect come_within(paces * pace, a, b) and come_within(paces * pace, b, a)
  expect not come_within(paces * pace - 1, a, b) and not come_within(paces * pace - 1, b, a)
}

test "lines that cross come within any distance, even from corner to corner of the sheet" {
  (right, bottom) = (sheet_width - 1, sheet_height - 1)
  falling = Line { from: at(0, 0), to: Point { x: right, y: bottom } }
  rising = Line { from: Point { x: 0, y: bottom }, to: Point { x: right, y: 0 } }
  expect come_within(0, falling, rising)
  expect not come_within(2 * pace, falling, Line { from: rising.to, to: rising.to })
}

test "lines come within 2 paces just when a plain measurement says so" {
  var rng = random.new(1), close_calls = 0
  for _ in 0..3000 {
    [a, b, from, to] = List.filled_by(4, _ => {
      nearest_dot(Point { x: rng.below(12 * pace), y: rng.below(12 * pace) })
    }) else panic("there are four")

    gap = gap_to([Cordon { dots: [a, b] }], Vector.of(from), Vector.of(to))
    expect come_within(2 * pace, Line { from, to }, Line { from: a, to: b }) == (gap <= 20.0)
    if 18.0 < gap < 22.0 { close_calls += 1 }
  }

  expect close_calls > 50
}
