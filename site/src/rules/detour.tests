import ./shapes { bed, box, dots, rope }
import ./sketch { Loop }

const island = [box(10, 10, 90, 60)]
const eastward = [(20, 35), (80, 35)]

fn legs(
  cordons: [Cordon],
  corners: [(Int, Int)],
  loops: [Loop] = island,
  compass: Compass = :eight_points,
) -> List<Text> {
  plot_around(cordons, dots(corners), Ground(loops), compass).legs
    .map(leg => "{leg.way.name} {leg.paces} {leg.heading.words}")
}

test "a trail that keeps a pace from every patch stays as it is" {
  expect legs([bed(45, 36, 55, 42), rope([(81, 20), (81, 50)])], eastward) == ["walk 60 east"]
}

test "a trail that can't keep out gets the first reason that applies" {
  (first, last, fence) = (bed(15, 30, 25, 40), bed(75, 30, 85, 40), rope([(50, 12), (50, 58)]))
  expect legs([fence, last, first], [(20, 35), (22, 35)]) fails Snag.too_short
  expect legs([fence, last, first], [(20, 35), (99, 35)]) fails Snag.ends_at_sea
  expect legs([fence, last, first], eastward) fails Snag.starts_in_patch
  expect legs([bed(5, 5, 95, 65)], eastward) fails Snag.starts_in_patch
  expect legs([fence, last], eastward) fails Snag.ends_in_patch
  expect legs([fence], eastward) fails Snag.blocked
}
