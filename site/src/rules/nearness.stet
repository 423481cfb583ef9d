// Whether two lines come within some distance of each other, to the last fraction of a tick.
// `Line.keeps_from` may err toward caution, which suits a search but would upset a tie.
import ./line { Line }
import ./point { Point }

// Lines that don't cross are nearest at one of their four ends.
pub fn come_within(ticks: Int, a: Line, b: Line) -> Bool {
  require ticks >= 0

  if a.is_beyond(ticks, b) { return false }
  (has_ends_astride(a, b) and has_ends_astride(b, a))
    or passes_within(ticks, a, b.from)
    or passes_within(ticks, a, b.to)
    or passes_within(ticks, b, a.from)
    or passes_within(ticks, b, a.to)
}

fn has_ends_astride(line: Line, other: Line) -> Bool {
  (first, last) = (other.side_of(line.from), other.side_of(line.to))
  first < 0 < last or last < 0 < first
}

fn passes_within(ticks: Int, line: Line, point: Point) -> Bool {
  (from, to) = (line.from, line.to)
  along = (point.x - from.x) * (to.x - from.x) + (point.y - from.y) * (to.y - from.y)
  squared_length = from.squared_distance(to)
  if along <= 0 { return from.is_within(ticks, point) }
  if along >= squared_length { return to.is_within(ticks, point) }

  aside = i128(line.side_of(point))
  aside * aside <= i128(ticks * ticks) * i128(squared_length)
}
