// A sketch is all that the parent has put on the paper. Everything else is worked out from it.
import json { Json }
import ./compass { Compass }
import ./cordon { Cordon }
import ./point { Point, sheet_height, sheet_width }
import ./tags { Tag }

// A point that the pen can reach.
pub type Dot = Point where it.is_on_sheet()

pub fn nearest_dot(point: Point) -> Dot {
  Point { x: point.x.clamp(0, sheet_width - 1), y: point.y.clamp(0, sheet_height - 1) }
}

// A flood takes the whole of any island that one of its dots is on.
pub type Fill = land | water | flood

// A loop needn't be closed. Later loops cover earlier ones.
pub data Loop { fill: Fill, dots: List<Dot> }

// What can be dabbed on the map. Dabs of a stamp that spreads run together into one landmark.
pub table Stamp | label: Str | spreads: Bool | is_afloat: Bool {
  woods         | "Woods"    | true          | false
  rocks         | "Rocks"    | true          | false
  hills         | "Hills"    | true          | false
  palm          | "Palm"     | false         | false
  hut           | "Hut"      | false         | false
  tower         | "Tower"    | false         | false
  well          | "Well"     | false         | false
  cave          | "Cave"     | false         | false
  wreck         | "Wreck"    | false         | true
}

pub data Mark { stamp: Stamp, at: Dot }

pub type Roughness = Int where 0 <= it <= 10

pub data Sketch {
  loops: List<Loop> = [],
  marks: List<Mark> = [],
  cordons: List<Cordon> = [],
  // The way to the chest, as it was drawn.
  stroke: List<Dot> = [],
  compass: Compass = :eight_points,
  roughness: Roughness = 6,
  coast_seed: u32 = 0,
  name_seed: u32 = 0,
  tags: List<Tag> = [],
}

pub Sketch is Json
