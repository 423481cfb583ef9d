// The rules measure in ticks, which are whole numbers, so that nothing is lost to rounding as a
// trail is added up. A tick is far too small to see.
pub const pace = 10_000

pub const sheet_width = 100 * pace
pub const sheet_height = 70 * pace

// A place on the map, measured east and south from its top left corner.
pub data Point { x: Int, y: Int }

pub fn Point.is_on_sheet(self) -> Bool { 0 <= @x < sheet_width and 0 <= @y < sheet_height }

pub fn Point.squared_distance(self, other: Point) -> Int {
  (@x - other.x) * (@x - other.x) + (@y - other.y) * (@y - other.y)
}

pub fn Point.is_within(self, ticks: Int, other: Point) -> Bool {
  claim if result and ticks >= 0 {
    (@x - other.x).abs() <= ticks and (@y - other.y).abs() <= ticks
  }

  @squared_distance(other) <= ticks * ticks
}

expect Point { x: 1, y: 1 }.is_within(5, Point { x: 4, y: 5 })
expect not Point { x: 1, y: 1 }.is_within(5, Point { x: 4, y: 6 })
