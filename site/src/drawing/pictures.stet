// What's drawn on the map, and how much of the sheet each picture takes.
import ../rules/pen { Subject }
import ../rules/sketch { Mark }
import ../rules/trail { Trail }
import ../rules/vector { Vector, units_per_pace }
import ./keep_out { skull_reach }
import ./ornaments { rose_reach }
import ./room { Frame, Room, over_ink, over_picture }
import ./route { cross_reach, number_radius, start_frames }
import ./stamps { frame_of }

// A picture has two sizes, since they answer different questions. `inked` covers all of its ink,
// which the eraser takes it by, and the rose mustn't touch. `space` is only what names, numbers,
// skulls and ornaments would rather keep off, and `weight` says how much they mind.
pub data Picture {
  subject: Subject?,
  inked: List<Frame>,
  space: List<Frame>,
  weight: F64 = over_ink,
}

// Each of these is half the side of a square of space. All landmarks have the same, though their
// ink goes from 13 to 24 to either side. The flag and the ship share one too, which is above their
// spot.
pub const landmark_space = 17.0
const start_space = 24.0
const start_offset = Vector { x: 4.0, y: -18.0 }

// Nothing should seem to touch the X, or the rose's letters.
const cross_space = cross_reach + 1.0
pub const rose_space = rose_reach + 4.0

// Nothing is lost if a neighbor overlaps a skull's pale rim, or the very edge of a number's disc.
pub const skull_space = skull_reach - 2.0
pub const number_space = number_radius - 0.5

// The serpent is only drawn where nothing else is, so its space is all that matters.
pub const serpent_space = 58.0

// Squares of this size join up, from one pace of the trail to the next.
const dot_reach = units_per_pace / 2.0

pub fn Picture.of_landmark(mark: Mark) -> Picture {
  Picture {
    subject: Subject.landmark(mark),
    inked: [frame_of(mark)],
    space: [Frame.square(Vector.of(mark.at), landmark_space)],
    weight: over_picture,
  }
}

// The flag or the ship, the X, and the dotted line.
pub fn pictures_of_trail(trail: Trail, starts_ashore: Bool) -> List<Picture> {
  start = Vector.of(trail.start)
  paces = trail.legs.flat_map(leg => List.filled_by(leg.paces, taken => leg.after(taken + 1)))
  dots = paces.map(spot => Frame.square(Vector.of(spot), dot_reach))
  [
    Picture {
      subject: Subject.trail,
      inked: start_frames(start, starts_ashore),
      space: [Frame.square(start + start_offset, start_space)],
    },
    square_picture(:trail, Vector.of(trail.chest), cross_reach, cross_space),
    // The line has no subject, since the eraser's own reach from it is more than its ink.
    Picture { subject: none, inked: dots + [Frame.square(start, dot_reach)], space: dots },
  ]
}

pub fn Picture.of_number(at: Vector) -> Picture {
  square_picture(:trail, at, number_radius, number_space)
}

// `patch` is its position in the list of places.
pub fn Picture.of_skull(at: Vector, patch: Int) -> Picture {
  square_picture(:patch(patch), at, skull_reach, skull_space)
}

fn square_picture(subject: Subject, at: Vector, reach: F64, space: F64) -> Picture {
  Picture { subject, inked: [Frame.square(at, reach)], space: [Frame.square(at, space)] }
}

// The pictures so far, and the room that they leave.
pub data Scene { pictures: List<Picture> = [], room: Room = Room() }

pub fn Scene.add(edit self, take picture: Picture) {
  for frame in picture.space { @room.occupy(frame, picture.weight) }
  @pictures.push(picture)
}
