import ./chart { Chart }
import ./field { Field }
import ./islands { chart_islands }
import ./sketch { Loop }

// The islands just as they were sketched, with the measurements that later steps share.
pub data Ground {
  chart: Chart,
  // How far each cell is from the sea, and from the land.
  inland: Field,
  offshore: Field,
  // How thick the land is round about. Along the spine of an islet or a neck, it equals `inland`.
  bulk: Field,
}

pub fn Ground.new(loops: [Loop]) -> Ground {
  chart = chart_islands(loops)
  inland = Field.distances(cell => not chart.is_land(cell))
  offshore = Field.distances(cell => chart.is_land(cell))
  bulk = inland.peaks(0.7)
  Ground { chart, inland, offshore, bulk }
}
