import random
import ./shapes { at, bed, gap_to, line, rope }
import ./sketch { nearest_dot }
import ./vector { Vector }

test "a cordon bars its outline and its inside, and not a tick more" {
  square = bed(10, 10, 20, 20)
  expect [at(10, 10), at(15, 10), at(20, 15), at(20, 20), at(15, 15)].all(spot => square.bars(spot))
  expect not square.bars(Point { x: 200_001, y: 150_000 })
  expect not square.bars(at(5, 10)) and not square.bars(at(25, 20))
}

test "going round twice, or in a figure of eight, leaves no hole" {
  corners = [(10, 10), (20, 10), (20, 20), (10, 20)]
  expect rope(corners[..] + corners).bars(at(15, 15))
  eight = rope([(10, 10), (30, 20), (30, 10), (10, 20)])
  expect eight.bars(at(12, 15)) and eight.bars(at(28, 15)) and not eight.bars(at(20, 11))
}

test "a fence blocks what crosses it, touches it or runs along it" {
  fence = rope([(50, 10), (50, 20)])
  expect fence.blocks(line((40, 15), (60, 15))) and fence.blocks(line((40, 15), (50, 15)))
  expect fence.blocks(line((45, 25), (55, 15))) and fence.blocks(line((50, 5), (50, 25)))
  expect not fence.blocks(line((50, 21), (50, 25))) and not fence.blocks(line((46, 25), (56, 15)))
}

test "a line that's all inside a cordon isn't clear of it" {
  expect not bed(10, 10, 40, 40).is_clear_of(clearance, line((20, 20), (30, 30)))
}

test "a line is clear of a cordon just when a plain measurement says so" {
  var rng = random.new(1), close_calls = 0
  for _ in 0..3000 {
    [a, b, c, from, to] = List.filled_by(5, _ => {
      nearest_dot(Point { x: rng.below(8 * pace), y: rng.below(8 * pace) })
    }) else panic("there are five")

    triangle = Cordon { dots: [a, b, c] }
    gap = gap_to([triangle], Vector.of(from), Vector.of(to))
    expect triangle.blocks(Line { from, to }) == (gap == 0.0)
    if (gap - 5.0).abs() < 0.005 { continue }
    expect triangle.is_clear_of(clearance, Line { from, to }) == (gap > 5.0)
    if 4.0 < gap < 6.0 { close_calls += 1 }
  }

  expect close_calls > 50
}
