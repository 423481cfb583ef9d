// Decides which changes to a coast are allowed. Its claims hold whatever changes are suggested.
import ./chart { Cell, Chart, Rectangle, can_touch, cell_size, sea }
import ./ground { Ground }
import ./islands { is_one_piece }
import ./point { pace }

// New land leaves a pace of water before another island, so that the strait can still be seen.
const strait = 4

// Asks for a cell to become part of an island, or of the sea.
pub data Change { cell: Cell, island: Int }

// Land may be lost to the sea, but it never passes from one island to another.
pub spec fn keeps_islands(sketched: Chart, rough: Chart) -> Bool {
  every cell: Cell {
    if sketched.is_land(cell) and rough.is_land(cell) {
      rough.island_at(cell) == sketched.island_at(cell)
    }
  }
}

// Each island that was sketched still has some of its own land.
pub spec fn sinks_no_island(sketched: Chart, rough: Chart) -> Bool {
  every cell: Cell {
    if sketched.is_land(cell) {
      any kept: Cell {
        sketched.island_at(kept) == sketched.island_at(cell) and rough.is_land(kept)
      }
    }
  }
}

// Where two islands have less than a pace of water between them, both shores were sketched so.
pub spec fn keeps_straits(sketched: Chart, rough: Chart) -> Bool {
  every a: Cell {
    every b: Cell {
      if are_within_a_pace(a, b) and not can_touch(rough.island_at(a), rough.island_at(b)) {
        sketched.is_land(a) and sketched.is_land(b)
      }
    }
  }
}

spec fn are_within_a_pace(a: Cell, b: Cell) -> Bool {
  -pace <= (a.column - b.column) * cell_size <= pace
    and -pace <= (a.row - b.row) * cell_size <= pace
}

pub spec fn is_spared(rectangle: Rectangle, sketched: Chart, rough: Chart) -> Bool {
  every cell: Cell {
    if rectangle.has(cell) { rough.island_at(cell) == sketched.island_at(cell) }
  }
}

pub fn roughen(sketched: Chart, changes: [Change], spared: [Rectangle]) -> Chart {
  claim keeps_islands(sketched, result)
  claim keeps_straits(sketched, result)
  claim every rectangle in spared { is_spared(rectangle, sketched, result) }

  var rough = copy sketched
  for change in changes {
    if spared.any(rectangle => rectangle.has(change.cell)) { continue }
    if change.island == sea {
      rough.sink(change.cell)
    } else if not sketched.is_land(change.cell) {
      has_room = rough.has_only(change.island, Rectangle.around(change.cell, strait))
      if has_room { rough.raise(change.cell, change.island) }
    }
  }

  rough
}

pub proof fn spared_hearts_stay_dry(ground: Ground, rough: Chart) {
  require every _, heart in ground.hearts {
    rough.island_at(heart) == ground.chart.island_at(heart)
  }

  claim sinks_no_island(ground.chart, rough)
}

// However far someone wanders on the rough map with dry feet, they can't get from one sketched
// island to another.
pub proof fn islands_stay_apart(sketched: Chart, rough: Chart, walk: [Cell]) {
  require keeps_islands(sketched, rough)
  require walk.size > 0 and every cell in walk { rough.is_land(cell) }
  require every i in 1..walk.size { walk[i - 1].touches(walk[i]) }
  claim rough.island_at(walk[0]) == rough.island_at(walk[walk.size - 1])
  claim if sketched.is_land(walk[0]) and sketched.is_land(walk[walk.size - 1]) {
    sketched.island_at(walk[0]) == sketched.island_at(walk[walk.size - 1])
  }

  if walk.size > 1 { islands_stay_apart(sketched, rough, walk[1..]) }
}

// The same, with no mention of the islands' numbers: if there's a dry way between two spots of
// sketched land, they were on one piece of land in the sketch.
pub proof fn joins_no_separate_land(ground: Ground, rough: Chart, walk: [Cell]) {
  require keeps_islands(ground.chart, rough)
  require walk.size > 0 and every cell in walk { rough.is_land(cell) }
  require every i in 1..walk.size { walk[i - 1].touches(walk[i]) }
  require ground.chart.is_land(walk[0]) and ground.chart.is_land(walk[walk.size - 1])
  claim any piece: List<Cell> {
    is_one_piece(piece)
      and piece.has(walk[0])
      and piece.has(walk[walk.size - 1])
      and every cell in piece { ground.chart.is_land(cell) }
  }

  islands_stay_apart(ground.chart, rough, walk)
}
