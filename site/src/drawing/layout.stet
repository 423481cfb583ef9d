// Finds room on the map for its names, its numbers and its ornaments.
import ../rules/chart { Cell }
import ../rules/cordon { Cordon, is_barred }
import ../rules/ground { Ground }
import ../rules/hunt { Hunt }
import ../rules/pen { Subject }
import ../rules/place { Place }
import ../rules/point { Point }
import ../rules/sketch { Mark }
import ../rules/trail { Leg, Trail }
import ../rules/vector { Vector }
import ./hatching { Hatching }
import ./keep_out { skull_reach }
import ./labels { Label, label_places }
import ./obstacles { Obstacles }
import ./room { Frame, Room, over_ink, over_picture }
import ./route { frames_of }
import ./skulls { place_skull }
import ./stamps { frame_of }

// A landmark, a skull, or a part of the trail such as its flag. The eraser and the rose go by
// these.
pub data Picture { subject: Subject, frame: Frame }

// `numbers` has a spot for each leg's number, and `skulls` has one for each Keep out patch.
pub data Layout {
  labels: List<Label>,
  numbers: List<Vector>,
  skulls: List<Vector>,
  pictures: List<Picture>,
  rose: Vector,
  serpent: Vector?,
}

pub fn lay_out(hunt: Hunt, marks: [Mark], ground: Ground) -> Layout {
  var room = Room()
  for mark in marks {
    room.occupy(Frame.square(Vector.of(mark.at), 17.0), over_picture)
  }

  if hunt.trail() is some(trail) { occupy_trail(edit room, trail) }
  patches = hunt.places.filter(place => place.kind == :keep_out)
  skulls = patches.map(patch => place_skull(edit room, patch, hunt.places))
  numbers = if hunt.trail() is some(trail) {
    trail.legs.map(leg => number_leg(edit room, leg, hunt.cordons))
  } else {
    []
  }

  pictures = pictures_of(hunt, marks, numbers, skulls)
  hatching = Hatching(hunt.cordons)
  obstacles = Obstacles(hunt, pictures.map(picture => picture.frame), hatching, ground)
  rose = place_rose(room, obstacles, ground, patches)
  room.occupy(rose, over_ink)
  labels = label_places(edit room, hunt, hatching)
  serpent = open_water(all_over(52.0), room, ground, patches)
  has_room = room.crowding(serpent) == 0.0 and sea_room(serpent.center, ground, patches) > 60.0
  Layout {
    labels,
    numbers,
    skulls,
    pictures,
    rose: rose.center,
    serpent: if has_room { serpent.center } else { none },
  }
}

fn pictures_of(hunt: Hunt, marks: [Mark], numbers: [Vector], skulls: [Vector]) -> List<Picture> {
  var pictures = marks.map(mark => Picture { subject: :landmark(mark), frame: frame_of(mark) })
  if hunt.trail() is some(trail) {
    frames = frames_of(trail, numbers, hunt.starts_ashore())
    pictures += frames.map(frame => Picture { subject: :trail, frame })
  }

  patches = List.filled_by(hunt.places.size, i => i).filter(i => hunt.places[i].kind == :keep_out)
  for i, at in skulls {
    pictures.push(Picture { subject: :patch(patches[i]), frame: Frame.square(at, skull_reach) })
  }

  pictures
}

pub fn Layout.subjects_under(self, spots: [Point]) -> List<Subject> {
  path = spots.map(Vector.of)
  @pictures.filter(picture => path.any(at => picture.frame.has(at))).map(picture => picture.subject)
}

fn occupy_trail(edit room: Room, trail: Trail) {
  room.occupy(Frame.square(Vector.of(trail.start) + Vector { x: 4.0, y: -18.0 }, 24.0), over_ink)
  room.occupy(Frame.square(Vector.of(trail.chest), 17.0), over_ink)
  for leg in trail.legs {
    for paces in 1..=leg.paces {
      room.occupy(Frame.square(Vector.of(leg.after(paces)), 5.0), over_ink)
    }
  }
}

fn number_leg(edit room: Room, leg: Leg, cordons: [Cordon]) -> Vector {
  (from, to) = (Vector.of(leg.from), Vector.of(leg.to()))
  aside = Vector { x: from.y - to.y, y: to.x - from.x }.unit()
  var choices = List<Frame>()
  for part in [0.5, 0.35, 0.65] {
    for gap in [17.0, -17.0, 28.0, -28.0] {
      choices.push(Frame.square(from + (to - from) * part + aside * gap, 8.0))
    }
  }

  best = room.choose(choices, choice => {
    is_hatched = is_barred(choice.center.point(), cordons)
    6.0 * choice.center.distance((from + to) / 2.0) + if is_hatched { 150.0 } else { 0.0 }
  })

  room.occupy(best, over_ink)
  best.center
}

fn place_rose(room: Room, obstacles: Obstacles, ground: Ground, patches: [Place]) -> Frame {
  choices = all_over(66.0)
  free = choices.filter(choice => obstacles.leave_room_at(choice.center))
  if free.is_empty() {
    return Frame { ..choices[0], center: obstacles.barest_spot() }
  }

  open_water(free, room, ground, patches)
}

// Frames for an ornament, one for each square of the grid.
fn all_over(radius: F64) -> List<Frame> {
  List.filled_by(21 * 15, i => {
    Frame.square(Vector { x: F64(i % 21), y: F64(i / 21) } * 50.0, radius + 6.0).on_sheet()
  })
}

// Somewhere clear of the land if that can be had, and the nearer to a corner the better.
fn open_water(choices: [Frame], room: Room, ground: Ground, patches: [Place]) -> Frame {
  room.choose(choices, choice => {
    aground = max(choice.half.x + 4.0 - sea_room(choice.center, ground, patches), 0.0)
    60.0 * aground - choice.center.distance(Vector { x: 480.0, y: 330.0 })
  })
}

// How far a spot is from the nearest land or Keep out patch.
fn sea_room(at: Vector, ground: Ground, patches: [Place]) -> F64 {
  spot = at.point()
  var least = ground.offshore.at(Cell.under(spot))
  for patch in patches {
    if least == 0.0 or patch.bars(spot) { return 0.0 }
    least = min(least, Vector.of(patch.nearest_spot(spot)).distance(at))
  }

  least
}
