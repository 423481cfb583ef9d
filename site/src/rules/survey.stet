// Finds the places on a map, and leaves them to be named.
import ./chart { Cell, Chart }
import ./ground { Ground }
import ./place { Kind, Place }
import ./point { Point, pace }
import ./shores { Shore }
import ./sketch { Mark }
import ./vector { Vector, resample }

// Dabs that are this close are parts of one wood, or one heap of rocks.
const dab_reach = 45 * pace / 10

// These are in a picture's units. Anything smaller is a puddle or a skerry.
const smallest_lake = 900.0
const smallest_with_bays = 9000.0

// Bays and headlands are judged by how much of a circle of this many cells is land. On a straight
// shore it's half.
const outlook = 26
const least_for_bay = 0.61
const most_for_headland = 0.33

// A headland also has to stand out from the rest of its shore, or a round island would be all
// headlands.
const least_prominence = 0.05

// Two that are any closer are ripples in the same bay or headland.
const feature_gap = 150.0

// The parent's own landmarks come first, so that their names don't shift with the coast.
pub fn survey(marks: [Mark], shores: [Shore], coast: Chart, ground: Ground) -> List<Place> {
  var places = gather(marks) + islands(ground)
  for shore in shores {
    if shore.area() <= -smallest_lake {
      places.push(Place { kind: :lake, spots: resample(shore.points, 12.0).map(at => at.point()) })
    } else if shore.area() >= smallest_with_bays {
      places += bays_and_headlands(shore, coast)
    }
  }

  places
}

fn gather(marks: [Mark]) -> List<Place> {
  var places = List<Place>(), is_taken = List.filled(marks.size, false)
  for first, mark in marks {
    if is_taken[first] { continue }
    var spots: List<Point> = [mark.at], done = 0
    while mark.stamp.spreads and done < spots.size {
      for i in first + 1..marks.size {
        if is_taken[i] or marks[i].stamp != mark.stamp { continue }
        if not marks[i].at.is_within(dab_reach, spots[done]) { continue }
        is_taken[i] = true
        spots.push(marks[i].at)
      }

      done += 1
    }

    places.push(Place { kind: :stamped(mark.stamp), spots })
  }

  places
}

fn islands(ground: Ground) -> List<Place> {
  ground.hearts.values().map(heart => Place { kind: :island, spots: [heart.center()] })
}

// What someone standing on the shore has around them.
data Lookout { at: Vector, land_share: F64, seaward: Vector }

fn look_out(at: Vector, island: Int, coast: Chart) -> Lookout {
  middle = Cell.under(at.point())
  var land = 0, all = 0, seaward = Vector {}
  for south in -outlook..=outlook by 2 {
    for east in -outlook..=outlook by 2 {
      if east * east + south * south > outlook * outlook { continue }
      all += 1
      if coast.island_at(Cell { column: middle.column + east, row: middle.row + south }) == island {
        land += 1
      } else {
        seaward += Vector { x: F64(east), y: F64(south) }
      }
    }
  }

  Lookout { at, land_share: F64(land) / F64(all), seaward: seaward.unit() }
}

fn bays_and_headlands(shore: Shore, coast: Chart) -> List<Place> {
  lookouts = resample(shore.points, 8.0).map(at => look_out(at, shore.island, coast))
  usual_share = lookouts.sum(lookout => lookout.land_share) / F64(lookouts.size)
  exposed = min(most_for_headland, usual_share - least_prominence)

  // A bay's spot is out on its water, and a headland's is at its tip.
  bays = most_striking(lookouts.filter(lookout => lookout.land_share >= least_for_bay))
  headlands = most_striking(lookouts.filter(lookout => lookout.land_share <= exposed))
  bays.map(bay => Place { kind: :bay, spots: [(bay.at + bay.seaward * 14.0).point()] })
    + headlands.map(tip => Place { kind: :headland, spots: [tip.at.point()] })
}

fn most_striking(take lookouts: List<Lookout>) -> List<Lookout> {
  lookouts.sort_with((a, b) => (a.land_share - 0.5).abs() > (b.land_share - 0.5).abs())
  var chosen = List<Lookout>()
  for lookout in lookouts {
    if chosen.all(other => other.at.distance(lookout.at) >= feature_gap) { chosen.push(lookout) }
  }

  chosen
}
