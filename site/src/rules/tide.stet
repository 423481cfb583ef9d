// The tide suggests how to make a coast ragged. It only suggests: coast.stet decides.
import extra/perlin
import ./chart { Cell, Patch, columns, rows, sea }
import ./coast { Change }
import ./field { Field, units_per_cell }
import ./ground { Ground }
import ./sketch { Roughness }
import ./vector { Vector }

// At its roughest, the sea bites this far into the land, and leaves silt this far out. There's
// little silt, so that nearly all the land on show is land that a trail can use.
const deepest_bite = 46.0
const furthest_silt = 8.0

// How near the sea may come to something that's standing on the land.
const elbow_room = 9.0

// Silt keeps this many cells from another island, so that the strait can still be seen.
const strait = 5

pub fn suggest_changes(
  ground: Ground,
  roughness: Roughness,
  seed: u32,
  occupied: [Cell],
) -> List<Change> {
  noise = perlin.Noise { grid_spacing: 120.0, seed, octaves: 5, gain: 0.62 }
  clearance = distances_from(occupied)
  strength = F64(roughness) / 10.0

  var changes = List<Change>()
  for index in 0..columns * rows {
    cell = Cell.at(index)
    is_land = ground.chart.is_land(cell)
    depth = if is_land { ground.inland.at(cell) } else { ground.offshore.at(cell) }

    // A bite is always less than the land's bulk, so that it spares the spine of a narrow neck.
    most = if is_land { min(deepest_bite, 0.8 * ground.bulk.at(cell)) } else { furthest_silt }
    if depth > most * strength + units_per_cell { continue }

    // A positive swell takes land, and a negative one adds it.
    at = Vector.of(cell.center())
    swell = (2.0 * noise.sample(at.x, at.y) + 0.2).clamp(-1.0, 1.0)
    reach = strength * most * if is_land { swell } else { -2.0 * swell }
    if depth - units_per_cell / 2.0 >= min(reach, 2.0 * (clearance.at(cell) - elbow_room)) {
      continue
    }

    if is_land {
      changes.push(Change { cell, island: sea })
    } else if only_island_near(ground, cell) is some(island) {
      changes.push(Change { cell, island })
    }
  }

  changes
}

fn distances_from(cells: [Cell]) -> Field {
  var is_listed = List.filled(columns * rows, false)
  for cell in cells {
    if cell.is_on_sheet() { is_listed[cell.index()] = true }
  }

  Field.distances(cell => is_listed[cell.index()])
}

fn only_island_near(ground: Ground, cell: Cell) -> Int? {
  near = Patch.around(cell, strait)
  for row in near.top..=near.bottom {
    for column in near.left..=near.right {
      island = ground.chart.island_at(Cell { column, row })
      if island != sea {
        return if ground.chart.has_only(island, near) { island } else { none }
      }
    }
  }

  none
}
