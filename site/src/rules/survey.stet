// Finds the places on a map, and leaves them to be named.
import ./chart { Cell, Chart }
import ./cordon { Cordon }
import ./ground { Ground }
import ./place { Kind, Place, dab_reach }
import ./point { Point, pace }
import ./ring { Ring, encloses }
import ./shores { Shore }
import ./sketch { Mark }
import ./vector { Vector, resample }

// Clues measure to a Keep out patch from its corners, and from spots this close along its edges.
const edge_spacing = pace / 2

// These are in a picture's units. Anything smaller is a puddle or a skerry.
const smallest_lake = 900.0
const smallest_with_bays = 9000.0

// Bays and headlands are judged by how much of a circle of this many cells is land. On a straight
// shore it's half.
const outlook = 26
const least_for_bay = 0.61
const most_for_headland = 0.33

// A headland also has to stand out from the rest of its shore, or a round island would be all
// headlands.
const least_prominence = 0.05

// Of two that are any closer, only the more striking has a name.
const feature_gap = 150.0

// Two that are closer than this are the same one.
const same_feature = 20.0

// One that has no name is still a double of one that has, if it's this big beside it.
const least_likeness = 2.0 / 3.0

// A lake, a bay or a headland. Its size is only for comparing with others of its kind.
data Feature { kind: Kind, spots: List<Point>, size: F64, has_name: Bool, banks: List<Ring> = [] }

// The parent's own landmarks come first, so that their names don't shift with the coast.
pub fn survey(
  marks: [Mark],
  cordons: [Cordon],
  shores: [Shore],
  coast: Chart,
  ground: Ground,
) -> List<Place> {
  var features = List<Feature>()
  for shore in shores {
    if shore.area() < 0.0 {
      features.push(lake(shore, shores))
    } else {
      features += bays_and_headlands(shore, coast)
    }
  }

  var places = landmarks(marks) + keep_outs(cordons) + islands(ground)
  for feature in features.filter(feature => feature.has_name) {
    doubles = features.filter(other => other.is_double_of(feature)).flat_map(other => other.spots)
    places.push(Place { kind: feature.kind, spots: feature.spots, doubles, banks: feature.banks })
  }

  places
}

// The lakes that the map would show if its coasts weren't roughened.
pub fn sketched_lakes(ground: Ground) -> List<Place> {
  ground.shores
    .filter(shore => shore.area() <= -smallest_lake)
    .map(shore => lake(shore, ground.shores))
    .map(found => Place { kind: :lake, spots: found.spots, banks: found.banks })
}

fn Feature.is_double_of(self, named: Feature) -> Bool {
  not @has_name and @kind == named.kind and @size >= least_likeness * named.size
}

fn lake(shore: Shore, shores: [Shore]) -> Feature {
  has_name = shore.area().abs() >= smallest_lake
  Feature {
    kind: :lake,
    spots: resample(shore.points, 12.0).map(at => at.point()),
    size: shore.area().abs().sqrt(),
    has_name,
    banks: if has_name { banks_of(shore, shores) } else { [] },
  }
}

// A pond on an islet is another water, so its shore is left out.
fn banks_of(lake: Shore, shores: [Shore]) -> List<Ring> {
  own = lake.ring()
  inside = shores
    .filter(shore => shore != lake and encloses(own, shore.points[0].point()))
    .map(shore => shore.ring())
  [own] + inside.filter(ring => inside.all(other => other == ring or not encloses(other, ring[0])))
}

fn landmarks(marks: [Mark]) -> List<Place> {
  groups = gather(marks, (a, b) => {
    a.stamp == b.stamp and a.stamp.spreads and a.at.is_within(dab_reach, b.at)
  })

  groups.map(dabs => Place { kind: :stamped(dabs[0].stamp), spots: dabs.map(dab => dab.at) })
}

fn keep_outs(cordons: [Cordon]) -> List<Place> {
  gather(cordons, (a, b) => a.touches(b)).map(joined => {
    spots = joined.flat_map(each => each.edges()).flat_map(edge => edge.spots(edge_spacing))
    Place { kind: :keep_out, spots, cordons: joined }
  })
}

// Groups the items that touch, even by way of others. A group starts with its oldest item, so that
// its place keeps its row and its invented name as it grows.
fn gather<T: Copy>(items: [T], touches: fn(T, T) -> Bool) -> List<List<T>> {
  var groups = List<List<T>>(), is_taken = List.filled(items.size, false)
  for first, item in items {
    if is_taken[first] { continue }
    var group: List<T> = [item], done = 0
    while done < group.size {
      for i in first + 1..items.size {
        if is_taken[i] or not touches(items[i], group[done]) { continue }
        is_taken[i] = true
        group.push(items[i])
      }

      done += 1
    }

    groups.push(group)
  }

  groups
}

fn islands(ground: Ground) -> List<Place> {
  ground.hearts.values().map(heart => Place { kind: :island, spots: [heart.center()] })
}

// What someone standing on the shore has around them.
data Lookout { at: Vector, land_share: F64, seaward: Vector }

fn look_out(at: Vector, island: Int, coast: Chart) -> Lookout {
  middle = Cell.under(at.point())
  var land = 0, all = 0, seaward = Vector {}
  for south in -outlook..=outlook by 2 {
    for east in -outlook..=outlook by 2 {
      if east * east + south * south > outlook * outlook { continue }
      all += 1
      if coast.island_at(Cell { column: middle.column + east, row: middle.row + south }) == island {
        land += 1
      } else {
        seaward += Vector { x: F64(east), y: F64(south) }
      }
    }
  }

  Lookout { at, land_share: F64(land) / F64(all), seaward: seaward.unit() }
}

fn bays_and_headlands(shore: Shore, coast: Chart) -> List<Feature> {
  lookouts = resample(shore.points, 8.0).map(at => look_out(at, shore.island, coast))
  usual_share = lookouts.sum(lookout => lookout.land_share) / F64(lookouts.size)
  exposed = min(most_for_headland, usual_share - least_prominence)
  bays = most_striking(lookouts.filter(lookout => lookout.land_share >= least_for_bay))
  headlands = most_striking(lookouts.filter(lookout => lookout.land_share <= exposed))
  named = if shore.area() >= smallest_with_bays { bays + headlands } else { [] }

  var features = named.map(lookout => lookout.feature(true))
  for i, lookout in lookouts {
    is_named = named.any(other => other.at.distance(lookout.at) < same_feature)
    if not is_named and is_peak(lookouts, i) { features.push(lookout.feature(false)) }
  }

  features
}

// This is positive in a bay, negative on a headland, and zero on a straight shore.
fn Lookout.bend(self) -> F64 { @land_share - 0.5 }

// A bay's spot is out on its water, and a headland's is at its tip.
fn Lookout.feature(self, has_name: Bool) -> Feature {
  (kind, spot) = if @bend() > 0.0 {
    (Kind.bay, @at + @seaward * 14.0)
  } else {
    (Kind.headland, @at)
  }

  Feature { kind, spots: [spot.point()], size: @bend().abs(), has_name }
}

// Whether this is the head of a cove, or the tip of a cape, in its own right. Going either way, the
// shore has to lose half of its bend before it bends any more.
fn is_peak(lookouts: [Lookout], index: Int) -> Bool {
  bend = lookouts[index].bend()
  bend != 0.0 and [1, -1].all(way => {
    for steps in 1..lookouts.size {
      other = (index + way * steps).floor_mod(lookouts.size)
      part = lookouts[other].bend() / bend
      if part <= 0.5 { return true }

      // In a tie, the first is the peak, as it's the one that would be named.
      if part > 1.0 or (part == 1.0 and other < index) { return false }
    }

    false
  })
}

fn most_striking(take lookouts: List<Lookout>) -> List<Lookout> {
  lookouts.sort_with((a, b) => a.bend().abs() > b.bend().abs())
  var chosen = List<Lookout>()
  for lookout in lookouts {
    if chosen.all(other => other.at.distance(lookout.at) >= feature_gap) { chosen.push(lookout) }
  }

  chosen
}
