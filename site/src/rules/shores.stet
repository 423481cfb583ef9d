// Traces the line between land and sea.
import ./chart { Cell, Chart, Rectangle, cell_size, columns, dry_rectangle_has_land, rows }
import ./compass { Heading }
import ./point { Point }
import ./ring { Ring }
import ./vector { Vector }

// A closed line with the land on its right. It goes clockwise round an island, and the other way
// round a lake.
pub data Shore { island: Int, points: List<Vector> }

// The area inside the line, which is negative for a lake.
pub fn Shore.area(self) -> F64 {
  var twice = 0.0
  for i, from in @points {
    to = @points[(i + 1) % @points.size]
    twice += from.x * to.y - to.x * from.y
  }

  twice / 2.0
}

pub fn Shore.ring(self) -> Ring { @points.map(at => at.point()) }

pub fn trace_shores(chart: Chart) -> List<Shore> {
  var shores = List<Shore>(), is_traced = List.filled(columns * rows, false)
  for index in 0..columns * rows {
    // Every shore faces north somewhere.
    first = Edge { land: Cell.at(index), east: 0, south: -1 }
    if is_traced[index] or not chart.is_land(first.land) or chart.is_land(first.water()) {
      continue
    }

    var edges: List<Edge> = [], edge = first
    while edges.is_empty() or edge != first {
      if edge.south == -1 { is_traced[edge.land.index()] = true }
      edges.push(edge)
      edge = edge.next(chart)
    }

    shores.push(Shore { island: chart.island_at(first.land), points: smooth(edges) })
  }

  shores
}

// Whether some of this pace is sure to be drawn as water. No shore comes between the centers of two
// sea cells that are side by side, so this looks wherever the pace is in line with cells' centers.
pub fn crosses_water(from: Point, heading: Heading, chart: Chart) -> Bool {
  (east, south) = (heading.dx.sign(), heading.dy.sign())
  for (start, change) in [(from.x, heading.dx), (from.y, heading.dy)] {
    first = (change.sign() * (cell_size / 2 - start)).floor_mod(cell_size)
    for ticks in first..change.abs() by cell_size {
      spot = Point { x: from.x + ticks * east, y: from.y + ticks * south }
      if chart.is_all_sea(centers_around(spot)) { return true }
    }
  }

  false
}

// The drawn shore cuts the corners of cells, so it's not enough to be on a cell of land.
pub fn is_drawn_as_land(spot: Point, chart: Chart) -> Bool {
  claim if result { chart.is_land(Cell.under(spot)) }
  claim if chart.is_dry(Rectangle.around(Cell.under(spot), 1)) { result }

  proof dry_rectangle_has_land(chart, centers_around(spot), Cell.under(spot))
  chart.is_dry(centers_around(spot))
}

// The one, two or four cells whose centers a spot is among.
fn centers_around(spot: Point) -> Rectangle {
  claim result.has(Cell.under(spot))

  first = Cell.under(Point { x: spot.x - cell_size / 2, y: spot.y - cell_size / 2 })
  last = Cell.under(Point { x: spot.x + cell_size / 2 - 1, y: spot.y + cell_size / 2 - 1 })
  Rectangle { left: first.column, top: first.row, right: last.column, bottom: last.row }
}

// The side of a land cell that faces water, which is `east` and `south` cells away.
data Edge { land: Cell, east: Int, south: Int }

fn Edge.water(self) -> Cell {
  Cell { column: @land.column + @east, row: @land.row + @south }
}

fn Edge.next(self, chart: Chart) -> Edge {
  turned = Edge { land: @land, east: -@south, south: @east }
  straight = Edge { ..self, land: turned.water() }
  if chart.is_land(straight.water()) {
    Edge { land: straight.water(), east: @south, south: -@east }
  } else if chart.is_land(straight.land) {
    straight
  } else {
    turned
  }
}

// The nearest point to `wanted` on the way from the land cell's center to the water cell's. Since
// the shore crosses only there, smoothing can't move it over a center or across another shore.
fn Edge.crossing(self, wanted: Vector) -> Vector {
  from = Vector.of(@land.center())
  across = Vector.of(@water().center()) - from
  part = (wanted - from).dot(across) / across.dot(across)
  from + across * part.clamp(0.15, 0.85)
}

// Evens out the stairs that square cells make.
fn smooth(edges: [Edge]) -> List<Vector> {
  var points =
    edges.map(edge => (Vector.of(edge.land.center()) + Vector.of(edge.water().center())) / 2.0)
  for _ in 0..2 {
    for i, edge in edges {
      between = (points[(i + edges.size - 1) % edges.size] + points[(i + 1) % edges.size]) / 2.0
      points[i] = edge.crossing(between)
    }
  }

  points
}
