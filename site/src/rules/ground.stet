import ./chart { Cell, Chart, Patch }
import ./field { Field }
import ./islands { chart_islands }
import ./point { Point }
import ./sketch { Loop }

// The islands just as they were sketched, with the measurements that later steps share.
pub data Ground {
  chart: Chart,
  // How far each cell is from the sea, and from the land.
  inland: Field,
  offshore: Field,
  // How thick the land is round about. Along the spine of an islet or a neck, it equals `inland`.
  bulk: Field,
}

pub fn Ground.new(loops: [Loop]) -> Ground {
  chart = chart_islands(loops)
  inland = Field.distances(cell => not chart.is_land(cell))
  offshore = Field.distances(cell => chart.is_land(cell))
  bulk = inland.peaks(0.7)
  Ground { chart, inland, offshore, bulk }
}

// How far a cell is from the other side of the shore.
pub fn Ground.shore_distance(self, cell: Cell) -> F64 { max(@inland.at(cell), @offshore.at(cell)) }

// The best place to stand within `reach` cells of a point. That's the nearest that's `room` from
// the sea, or failing that the furthest inland. It's none if there's only water.
pub fn Ground.firm_spot(self, point: Point, reach: Int, room: F64) -> Point? {
  if @inland.at(Cell.under(point)) >= room { return point }

  near = Patch.around(Cell.under(point), reach).cells().filter(cell => @chart.is_land(cell))
  best = try near.min_by(cell => {
    (-min(@inland.at(cell), room).to_int_clamped(), cell.center().squared_distance(point))
  })

  best.center()
}
