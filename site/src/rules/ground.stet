import ./chart { Cell, Chart, Rectangle, columns, rows, sea }
import ./field { Field }
import ./islands { chart_islands, has_whole_islands }
import ./point { Point }
import ./shores { Shore, trace_shores }
import ./sketch { Dot, Loop, nearest_dot }

// The islands just as they were sketched, with the measurements that later steps share.
pub type Ground {
  pub readonly chart: Chart,
  pub readonly shores: List<Shore>,
  // How far each cell is from the sea, and from the land.
  pub readonly inland: Field,
  pub readonly offshore: Field,
  // How thick the land is round about. Along the spine of an islet or a neck, it equals `inland`,
  // unless there's thicker land close by.
  pub readonly bulk: Field,
  // For each island, the cell that's furthest from the sea.
  pub readonly hearts: Map<Int, Cell>,
}
  claim has_whole_islands(@chart)
  claim every cell: Cell { has_heart(@chart.island_at(cell), @hearts, @chart) }

spec fn has_heart(island: Int, hearts: Map<Int, Cell>, chart: Chart) -> Bool {
  island == sea or (hearts.get(island) is some(heart) and chart.island_at(heart) == island)
}

pub fn Ground.new(loops: [Loop]) -> Ground {
  chart = chart_islands(loops)
  inland = Field.distances(cell => not chart.is_land(cell))
  offshore = Field.distances(cell => chart.is_land(cell))
  bulk = inland.peaks(0.7)
  shores = trace_shores(chart)
  Ground { chart, shores, inland, offshore, bulk, hearts: find_hearts(chart, inland) }
}

fn find_hearts(chart: Chart, inland: Field) -> Map<Int, Cell> {
  claim every cell: Cell { has_heart(chart.island_at(cell), result, chart) }

  var hearts = Map<Int, Cell>()
  for index in 0..columns * rows {
    cell = Cell.at(index)
    island = chart.island_at(cell)
    if island == sea { continue }
    edit heart = hearts.get_or_insert(island, cell)
    if inland.at(cell) > inland.at(heart) { heart = cell }
  }

  hearts
}

// How far a cell is from the other side of the shore.
pub fn Ground.shore_distance(self, cell: Cell) -> F64 { max(@inland.at(cell), @offshore.at(cell)) }

// Of the spots that will do, the one that's furthest from any shore. It's slow to ask whether one
// will, so that's left until it would be the best so far.
pub fn Ground.safest_of(self, spots: [Point], will_do: fn(Point) -> Bool) -> Dot? {
  var best: Dot? = none, most = -1
  for spot in spots {
    room = @shore_distance(Cell.under(spot)).to_int_clamped()
    if room > most and will_do(spot) { (best, most) = (nearest_dot(spot), room) }
  }

  best
}

// The best place to stand within `reach` cells of a point, on the island that's nearest to it.
// That's the nearest spot that's `room` from the sea, or failing that the furthest inland. It's
// none if there's only water.
pub fn Ground.firm_spot(self, point: Point, reach: Int, room: F64) -> Point? {
  require reach >= 0
  spec within_reach = Rectangle.around(Cell.under(point), reach)
  claim if result is some(spot) { within_reach.has(Cell.under(spot)) }
  claim if result is some(spot) { @chart.keeps_to_island(point, spot) }
  claim if result is none { @chart.is_all_sea(within_reach) }

  here = Cell.under(point)
  if @inland.at(here) >= room { return point }

  land = Rectangle.around(here, reach).cells().filter(cell => @chart.is_land(cell))
  landfall = try land.min_by(cell => cell.center().squared_distance(point))
  island = @chart.island_at(if @chart.is_land(here) { here } else { landfall })
  near = land.filter(cell => @chart.island_at(cell) == island)
  best = near.min_by(cell => {
    (-min(@inland.at(cell), room).to_int_clamped(), cell.center().squared_distance(point))
  }) else panic("that island is within reach")

  best.center()
}
