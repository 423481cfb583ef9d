// The tide suggests how to make a coast ragged. It only suggests: coast.stet decides.
import extra/perlin
import ./chart { Cell, Rectangle, columns, rows, sea }
import ./coast { Change }
import ./field { Field, units_per_cell }
import ./ground { Ground }
import ./sketch { Roughness }
import ./vector { Vector }

// At its roughest, the sea bites this far into the land, and leaves silt this far out. There's
// little silt, so that nearly all the land on show is land that a trail can use.
const deepest_bite = 50.0
const furthest_silt = 12.0

// The tide stops this far short of what's spared, so that the shore has no square corners there.
const elbow_room = 4.0

// Silt goes to the island that's within this many cells, if there's only one.
const silt_reach = 5

// The tide works outward from the shore a cell at a time, so it leaves no stray puddles inland.
pub fn suggest_changes(
  ground: Ground,
  roughness: Roughness,
  seed: u32,
  spared: [Rectangle],
) -> List<Change> {
  tide = Tide {
    noise: perlin.Noise { grid_spacing: 110.0, seed, octaves: 5, gain: 0.6 },
    strength: F64(roughness) / 10.0,
    clearance: distances_from(spared),
  }

  var is_seen =
    List.filled_by(columns * rows, i => ground.shore_distance(Cell.at(i)) <= units_per_cell)
  var waiting = List<Cell>(), changes = List<Change>()
  for i, is_shore in is_seen {
    if is_shore { waiting.push(Cell.at(i)) }
  }

  while waiting.pop() is some(cell) {
    changes.push(tide.change_at(ground, cell) else continue)
    for (east, south) in [(1, 0), (-1, 0), (0, 1), (0, -1)] {
      next = Cell { column: cell.column + east, row: cell.row + south }
      if not next.is_on_sheet() or is_seen[next.index()] { continue }
      is_seen[next.index()] = true
      waiting.push(next)
    }
  }

  changes
}

data Tide { noise: perlin.Noise, strength: F64, clearance: Field }

fn Tide.change_at(self, ground: Ground, cell: Cell) -> Change? {
  // A positive swell takes land, and a negative one adds it.
  at = Vector.of(cell.center())
  swell = (1.25 * @noise.sample(at.x, at.y) + 0.35).clamp(-0.4, 1.0)

  // A bite is always less than the land's bulk, so that it spares the spine of a narrow neck.
  is_land = ground.chart.is_land(cell)
  reach = if is_land {
    min(swell * @strength * deepest_bite, (0.3 + 0.5 * swell) * ground.bulk.at(cell))
  } else {
    -swell * @strength * furthest_silt / 0.4
  }

  room = 2.0 * (@clearance.at(cell) - elbow_room)
  if ground.shore_distance(cell) - units_per_cell / 2.0 >= min(reach, room) { return none }
  Change { cell, island: if is_land { sea } else { try only_island_near(ground, cell) } }
}

fn distances_from(rectangles: [Rectangle]) -> Field {
  var is_covered = List.filled(columns * rows, false)
  for cell in rectangles.flat_map(rectangle => rectangle.cells()) {
    if cell.is_on_sheet() { is_covered[cell.index()] = true }
  }

  Field.distances(cell => is_covered[cell.index()])
}

fn only_island_near(ground: Ground, cell: Cell) -> Int? {
  near = Rectangle.around(cell, silt_reach)
  for row in near.top..=near.bottom {
    for column in near.left..=near.right {
      island = ground.chart.island_at(Cell { column, row })
      if island != sea {
        return if ground.chart.has_only(island, near) { island } else { none }
      }
    }
  }

  none
}
