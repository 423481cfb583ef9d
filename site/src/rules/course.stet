// What a way round the Keep out patches has to keep to.
import ./chart { Cell, Chart, Rectangle }
import ./cordon { Cordon }
import ./fences { Fences }
import ./line { Line }
import ./point { Point, pace }
import ./trail { Trail, footing }
import ./vector { Vector, units_per_pace }

// A way round stays just inside the 8 paces that a trail may stray.
pub const range = 7.99

// A rowed leg belongs to the water that the stroke crosses within this distance.
const ferry_reach = 6 * pace

// The nearest station at which the stroke is on the water, and the trail with no patches is rowed.
// `boats` is how many of that trail's boats the stroke has come to by then.
pub data Ferry { station: Int, boats: Int }

// The stroke is cut into stations at most a pace apart. Each of its corners is one.
pub data Course {
  stations: List<Vector>,
  // Whether there's water within a pace. Whole paces can't always keep to land that's so narrow.
  is_by_water: List<Bool>,
  ferries: List<Ferry?>,
  cordons: List<Cordon>,
  fences: Fences,
}

// `uncut` is the trail that would follow the whole stroke if there were no patches.
pub fn Course.new(stroke: [Point], uncut: Trail, cordons: [Cordon], chart: Chart) -> Course {
  pieces = List.filled_by(stroke.size - 1, i => Line { from: stroke[i], to: stroke[i + 1] })
  stations =
    (pieces.flat_map(piece => piece.spots(pace)) + stroke[stroke.size - 1..]).map(Vector.of)
  is_by_water = stations.map(at => not chart.is_dry(Rectangle.around(Cell.under(at.point()), 4)))
  ferries = find_ferries(stations, uncut, chart)
  Course { stations, is_by_water, ferries, cordons: cordons.list(), fences: Fences(cordons) }
}

fn find_ferries(stations: [Vector], uncut: Trail, chart: Chart) -> List<Ferry?> {
  rowed =
    uncut.legs.filter(leg => leg.way == :row).map(leg => Line { from: leg.from, to: leg.to() })
  var wet = List<Ferry>(), launches = uncut.launches()
  all_boats = launches.size
  for station in 1..stations.size {
    step = Line { from: stations[station - 1].point(), to: stations[station].point() }
    if chart.is_dry(footing(step.from, step.to)) { continue }
    if rowed.all(leg => leg.keeps_from(ferry_reach, step)) { continue }
    launches.retain(spot => not spot.is_within(ferry_reach, step.to))
    wet.push(Ferry { station, boats: all_boats - launches.size })
  }

  List.filled_by(stations.size, station => {
    next = wet.partition_point(ferry => ferry.station < station)
    wet[max(next - 1, 0)..min(next + 1, wet.size)].min_by(ferry => (ferry.station - station).abs())
  })
}

// How many paces a point is from a station.
pub fn Course.stray(self, station: Int, at: Vector) -> F64 {
  @stations[station].distance(at) / units_per_pace
}

// Whether a boat at this spot is crossing water that would be rowed anyway.
pub fn Course.is_ferried(self, station: Int, at: Vector) -> Bool {
  @ferries[station] is some(ferry) and @stray(ferry.station, at) <= range
}

// Whether a boat at this spot is following the stroke, where that's by the water and keeps well
// away from every patch.
pub fn Course.is_as_drawn(self, station: Int, at: Vector) -> Bool {
  @stray(station, at) <= 2.0
    and @is_by_water[max(station - 2, 0)..min(station + 3, @stations.size)].has(true)
    and @fences.are_far_from(@stations[station].point())
}

// The flag and the chest aren't moved over a fence from their ends of the stroke.
pub fn Course.is_in_sight(self, station: Int, spot: Point) -> Bool {
  line = Line { from: @stations[station].point(), to: spot }
  not @cordons.any(cordon => cordon.blocks(line))
}
