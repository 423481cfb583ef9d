// Shapes for other tests to sketch with. They're measured in paces.
import ./chart { Cell, Chart }
import ./point { Point, pace }
import ./sketch { Dot, Fill, Loop }

pub fn at(east: Int, south: Int) -> Dot { Point { x: east * pace, y: south * pace } }

pub fn dots(corners: [(Int, Int)]) -> List<Dot> { corners.map(((east, south)) => at(east, south)) }

pub fn box(left: Int, top: Int, right: Int, bottom: Int, fill: Fill = :land) -> Loop {
  Loop { fill, dots: dots([(left, top), (right, top), (right, bottom), (left, bottom)]) }
}

pub fn island_at(chart: Chart, east: Int, south: Int) -> Int {
  chart.island_at(Cell.under(at(east, south)))
}
