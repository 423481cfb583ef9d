// What a way round the Keep out patches has to keep to.
import ./chart { Chart }
import ./cordon { Cordon }
import ./fences { Fences }
import ./line { Line }
import ./point { Point, pace }
import ./sketch { nearest_dot }
import ./trail { Trail, footing }
import ./vector { Vector, resample, units_per_pace }

// A way round stays just inside the 8 paces that a trail may stray.
pub const range = 7.99

// A rowed leg belongs to the water that the stroke crosses within this distance.
const ferry_reach = 6 * pace

// The nearest station at which the stroke is on the water, and the trail with no patches is rowed.
// Those that follow one another are one `crossing`, and crossings are numbered from 1.
pub data Ferry { crossing: Int, station: Int }

// The stroke is cut into stations a pace apart.
pub data Course {
  stations: List<Vector>,
  ferries: List<Ferry?>,
  cordons: List<Cordon>,
  fences: Fences,
}

// `plain` is the trail that there would be with no patches.
pub fn Course.new(stroke: [Point], plain: Trail, cordons: [Cordon], chart: Chart) -> Course {
  stations = resample(stroke.map(Vector.of), units_per_pace)
  ferries = find_ferries(stations, plain, chart)
  Course { stations, ferries, cordons: cordons.list(), fences: Fences(cordons) }
}

fn find_ferries(stations: [Vector], plain: Trail, chart: Chart) -> List<Ferry?> {
  rowed = plain.legs.filter(leg => leg.way == :row).map(leg => Line { from: leg.from, to: leg.to() })
  var wet = List<Ferry>()
  for station in 1..stations.size {
    step = Line { from: stations[station - 1].point(), to: stations[station].point() }
    if chart.is_dry(footing(step.from, step.to)) { continue }
    if rowed.all(leg => leg.keeps_from(ferry_reach, step)) { continue }
    last = wet.last() else Ferry { crossing: 0, station: -1 }
    wet.push(Ferry { crossing: last.crossing + if last.station == station - 1 { 0 } else { 1 }, station })
  }

  List.filled_by(stations.size, station => {
    next = wet.partition_point(ferry => ferry.station < station)
    wet[max(next - 1, 0)..min(next + 1, wet.size)].min_by(ferry => (ferry.station - station).abs())
  })
}

// How many paces a point is from a station.
pub fn Course.stray(self, station: Int, at: Vector) -> F64 {
  @stations[station].distance(at) / units_per_pace
}

// Whether the stroke keeps well away from every patch here.
pub fn Course.is_open_at(self, station: Int) -> Bool {
  @fences.are_far_from(nearest_dot(@stations[station].point()))
}

// The flag and the chest aren't moved over a fence from their ends of the stroke.
pub fn Course.is_in_sight(self, station: Int, spot: Point) -> Bool {
  line = Line { from: @stations[station].point(), to: spot }
  not @cordons.any(cordon => cordon.blocks(line))
}
