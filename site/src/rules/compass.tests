test "the headings go clockwise from north, 45 degrees apart" {
  for i, heading in Heading.all {
    degrees = F64(heading.dx).atan2(F64(-heading.dy)).to_degrees().floor_mod(360.0)
    expect degrees.is_near(45.0 * F64(i), 0.001)
    expect heading.words == heading.name.replace("_", "-")
  }
}

test "a bearing is the nearest point that the compass has" {
  here = Point { x: 100, y: 100 }
  expect Compass.eight_points.bearing(here, Point { x: 110, y: 96 }) == :east
  expect Compass.eight_points.bearing(here, Point { x: 110, y: 95 }) == :north_east
  expect Compass.four_points.bearing(here, Point { x: 110, y: 91 }) == :east
  expect Compass.four_points.bearing(here, Point { x: 91, y: 110 }) == :south
}
