import ./cordon { Cordon, is_barred }
import ./point { Point }
import ./ring { Ring, encloses, is_crossed }
import ./sketch { Stamp }

pub type Kind = stamped(Stamp) | bay | headland | lake | island | keep_out

// Something on the map that has a name. A wood or a lake has many spots, and a hut has one.
pub data Place {
  kind: Kind,
  spots: List<Point>,
  name: Text = "",
  // The spots of the coves, capes or ponds that look like this one, and have no name of their own.
  doubles: List<Point> = [],
  // The edges of a lake's water, as they're drawn: its own shore, and those of its islets.
  banks: List<Ring> = [],
  // The loops that make up a Keep out patch. Its spots are along their outlines.
  cordons: List<Cordon> = [],
} where not spots.is_empty()

pub fn Place.nearest_spot(self, to: Point) -> Point {
  @spots.min_by(spot => spot.squared_distance(to)) else panic("a place has a spot")
}

pub fn Place.is_within(self, ticks: Int, point: Point) -> Bool {
  @spots.any(spot => spot.is_within(ticks, point))
}

// Whether a point is inside the ring that the spots make, as a lake's do.
pub fn Place.surrounds(self, point: Point) -> Bool { encloses(@spots, point) }

pub fn Place.bars(self, spot: Point) -> Bool { is_barred(spot, @cordons) }

// Whether the map shows this lake's water at a spot.
pub fn Place.has_water_at(self, spot: Point) -> Bool {
  @banks.count(bank => encloses(bank, spot)) % 2 == 1
}

pub fn Place.has_water_between(self, from: Point, to: Point) -> Bool {
  @has_water_at(from) or @banks.any(bank => is_crossed(bank, from, to))
}
