import ./shapes { at, bed, box, dots, eastward, gap_to, garden, legs_of, rope }
import ./sketch { Loop }
import ./vector { Vector }

fn legs_among(
  cordons: [Cordon],
  corners: [(Int, Int)],
  loops: [Loop] = garden.loops,
  compass: Compass = :eight_points,
) -> List<Text> {
  stroke = dots(corners)
  trail = plot_around(cordons, stroke, Ground(loops), compass)
  expect trail.legs.all(leg => gap_to(cordons, Vector.of(leg.from), Vector.of(leg.to())) > 5.0)
  expect trail.chest.is_within(pace, stroke[stroke.size - 1])
  legs_of(trail)
}

test "a trail that keeps a pace from every patch stays as it is" {
  expect legs_among([bed(45, 36, 55, 42), rope([(81, 20), (81, 50)])], eastward) == ["walk 60 east"]
}

test "a trail that can't keep out gets the first reason that applies" {
  (first, last, fence) = (bed(15, 30, 25, 40), bed(75, 30, 85, 40), rope([(50, 12), (50, 58)]))
  expect legs_among([fence, last, first], [(20, 35), (22, 35)]) fails Snag.too_short
  expect legs_among([fence, last, first], [(20, 35), (99, 35)]) fails Snag.ends_at_sea
  expect legs_among([fence, last, first], eastward) fails Snag.starts_in_patch
  expect legs_among([bed(5, 5, 95, 65)], eastward) fails Snag.starts_in_patch
  expect legs_among([fence, last], eastward) fails Snag.ends_in_patch
  expect legs_among([fence], eastward) fails Snag.blocked
}

fn is_walked(found: [Text]) -> Bool { found.all(leg => leg.starts_with("walk")) }

test "a small bed is walked round in a few legs, whether the stroke crosses it or skirts it" {
  compass = each(Compass.four_points, Compass.eight_points)
  skirting = [(20, 35), (46, 35), (47, 33), (53, 33), (54, 35), (80, 35)]
  expect legs_among([], skirting, compass: compass) == ["walk 60 east"]
  for found in [
    legs_among([bed(48, 34, 52, 38)], eastward, compass: compass),
    legs_among([bed(48, 34, 52, 38)], skirting, compass: compass),
  ] {
    expect is_walked(found) and found.size <= 7
  }
}

test "a patch in a lake is rowed round, in one boat" {
  compass = each(Compass.four_points, Compass.eight_points)
  loops = garden.loops + [box(40, 25, 60, 45, fill: :water)]
  found = legs_among([bed(48, 34, 52, 38)], eastward, loops: loops, compass: compass)
  ways = found.map(leg => "{leg[..1]}").join("")
  expect ways.split_text("wr").list().size == 2 and found.size <= 7
}

test "four points get down a slanting lane in short legs, and eight in one" {
  lane = [rope([(36, 18), (67, 49), (67, 18)]), rope([(33, 21), (64, 52), (33, 52)])]
  found = legs_among(lane, [(30, 15), (70, 55)], compass: :four_points)
  expect is_walked(found) and found.size <= 22
  expect legs_among(lane, [(30, 15), (70, 55)]) == ["walk 57 south-east"]
}

test "a patch on the shore is walked round inland, and never rowed round" {
  compass = each(Compass.four_points, Compass.eight_points)
  shoreward = [(20, 13), (80, 13)]
  found = legs_among([bed(48, 9, 52, 15)], shoreward, compass: compass)
  expect is_walked(found) and found.any(leg => leg.contains("south"))
  expect legs_among([bed(48, 9, 52, 30)], shoreward, compass: compass) fails Snag.blocked
}

test "a square of 10 paces is got round even from corner to corner" {
  compass = each(Compass.four_points, Compass.eight_points)
  expect is_walked(legs_among([bed(45, 30, 55, 40)], [(30, 15), (70, 55)], compass: compass))
}

test "a stroke isn't refused because it was cut short, if following all of it keeps clear" {
  (cordons, stroke) = ([bed(89, 32, 91, 35)], dots([(78, 27), (91, 35)]))
  ground = Ground(garden.loops)
  expect not is_clear(plot(stroke, ground, :eight_points), cordons)
  expect plot_around(cordons, stroke, ground, :eight_points)
    == plot_uncut(stroke, ground, :eight_points)
}

test "the flag moves clear of a fence that the stroke starts beside, and never over it" {
  stroke = [Point { x: 198_000, y: 350_000 }, at(80, 35)]
  trail = plot_around([rope([(20, 32), (20, 38)])], stroke, Ground(garden.loops), :eight_points)
  expect 19 * pace < trail.start.x < 195_000
  expect plot_around(
    [rope([(20, 12), (20, 58)])],
    stroke,
    Ground(garden.loops),
    :eight_points,
  ) fails Snag.blocked
}
