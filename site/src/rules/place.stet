import ./cordon { Cordon, is_barred }
import ./line { Line }
import ./point { Point, pace }
import ./ring { Ring, encloses, is_crossed }
import ./sketch { Stamp }

// Dabs that are this close touch, and are parts of one wood, or one heap of rocks.
pub const dab_reach = 45 * pace / 10

pub type Kind = stamped(Stamp) | bay | headland | lake | island | keep_out

// Something on the map that has a name. A wood or a lake has many spots, and a hut has one.
pub data Place {
  kind: Kind,
  spots: List<Point>,
  name: Text = "",
  // The spots of the coves, capes or ponds that look like this one, and have no name of their own.
  doubles: List<Point> = [],
  // The edges of a lake's water, as they're drawn: its own shore, and those of its islets.
  banks: List<Ring> = [],
  // The loops that make up a Keep out patch. Its spots are along their outlines.
  cordons: List<Cordon> = [],
} where not spots.is_empty()

pub fn Place.nearest_spot(self, to: Point) -> Point {
  @spots.min_by(spot => spot.squared_distance(to)) else panic("a place has a spot")
}

pub fn Place.is_within(self, ticks: Int, point: Point) -> Bool {
  @spots.any(spot => spot.is_within(ticks, point))
}

// Whether a point is inside the ring that the spots make, as a lake's do.
pub fn Place.surrounds(self, point: Point) -> Bool { encloses(@spots, point) }

pub fn Place.bars(self, spot: Point) -> Bool { is_barred(spot, @cordons) }

// Whether the map shows this lake's water at a spot.
pub fn Place.has_water_at(self, spot: Point) -> Bool {
  @banks.count(bank => encloses(bank, spot)) % 2 == 1
}

pub fn Place.has_water_between(self, from: Point, to: Point) -> Bool {
  @has_water_at(from) or @banks.any(bank => is_crossed(bank, from, to))
}

// Whether the straight way between two points goes between two of a landmark's dabs that touch.
pub fn Place.has_dabs_astride(self, from: Point, to: Point) -> Bool {
  way = Line { from, to }
  @kind is :stamped(_) and @spots.any(dab => {
    not way.is_beyond(dab_reach, Line { from: dab, to: dab }) and @spots.any(other => {
      dab.is_within(dab_reach, other) and dab != other and way.meets(Line { from: dab, to: other })
    })
  })
}
