// Finds room on the map for its names, its numbers and its ornaments.
import ../rules/chart { Cell }
import ../rules/cordon { Cordon, is_barred }
import ../rules/ground { Ground }
import ../rules/hunt { Hunt }
import ../rules/pen { Subject }
import ../rules/place { Place }
import ../rules/point { Point }
import ../rules/sketch { Mark }
import ../rules/trail { Leg }
import ../rules/vector { Vector }
import ./hatching { Hatching }
import ./labels { Label, label_places }
import ./obstacles { Obstacles }
import ./pictures { Picture, Scene, number_space, pictures_of_trail, rose_space, serpent_space }
import ./room { Frame, Room, over_ink }
import ./skulls { place_skull }

// `numbers` has a spot for each leg's number, and `skulls` has one for each Keep out patch.
pub data Layout {
  labels: List<Label>,
  numbers: List<Vector>,
  skulls: List<Vector>,
  pictures: List<Picture>,
  rose: Vector,
  serpent: Vector?,
}

pub fn lay_out(hunt: Hunt, marks: [Mark], ground: Ground) -> Layout {
  var scene = Scene {}, skulls = List<Vector>(), numbers = List<Vector>()
  for mark in marks { scene.add(Picture.of_landmark(mark)) }
  if hunt.trail() is some(trail) {
    for picture in take pictures_of_trail(trail, hunt.starts_ashore()) { scene.add(picture) }
  }

  // From here on, each thing goes in the room that's left by those before it.
  for index, place in hunt.places {
    if place.kind != :keep_out { continue }
    at = place_skull(scene.room, place, hunt.places)
    scene.add(Picture.of_skull(at, index))
    skulls.push(at)
  }

  if hunt.trail() is some(trail) {
    for leg in trail.legs {
      at = place_number(scene.room, leg, hunt.cordons)
      scene.add(Picture.of_number(at))
      numbers.push(at)
    }
  }

  patches = hunt.places.filter(place => place.kind == :keep_out)
  hatching = Hatching(hunt.cordons)
  rose = place_rose(scene.room, Obstacles(hunt, scene.pictures, hatching, ground), ground, patches)
  scene.room.occupy(rose, over_ink)
  labels = label_places(edit scene.room, hunt, hatching)
  serpent = place_serpent(scene.room, ground, patches)
  Layout { labels, numbers, skulls, pictures: scene.pictures, rose: rose.center, serpent }
}

pub fn Layout.subjects_under(self, spots: [Point]) -> List<Subject> {
  path = spots.map(Vector.of)
  @pictures.filter_map(picture => {
    subject = try picture.subject
    if picture.inked.any(frame => path.any(at => frame.has(at))) { subject } else { none }
  })
}

fn place_number(room: Room, leg: Leg, cordons: [Cordon]) -> Vector {
  (from, to) = (Vector.of(leg.from), Vector.of(leg.to()))
  aside = Vector { x: from.y - to.y, y: to.x - from.x }.unit()
  var choices = List<Frame>()
  for part in [0.5, 0.35, 0.65] {
    for gap in [17.0, -17.0, 28.0, -28.0] {
      choices.push(Frame.square(from + (to - from) * part + aside * gap, number_space))
    }
  }

  best = room.choose(choices, choice => {
    is_hatched = is_barred(choice.center.point(), cordons)
    6.0 * choice.center.distance((from + to) / 2.0) + if is_hatched { 150.0 } else { 0.0 }
  })

  best.center
}

fn place_rose(room: Room, obstacles: Obstacles, ground: Ground, patches: [Place]) -> Frame {
  choices = all_over(rose_space)
  free = choices.filter(choice => obstacles.leave_room_at(choice.center))
  if free.is_empty() {
    return Frame { ..choices[0], center: obstacles.barest_spot() }
  }

  open_water(free, room, ground, patches)
}

fn place_serpent(room: Room, ground: Ground, patches: [Place]) -> Vector? {
  best = open_water(all_over(serpent_space), room, ground, patches)
  has_room = room.crowding(best) == 0.0 and sea_room(best.center, ground, patches) > 60.0
  if has_room { best.center } else { none }
}

// Frames for an ornament, one for each square of the grid.
fn all_over(space: F64) -> List<Frame> {
  List.filled_by(21 * 15, i => {
    Frame.square(Vector { x: F64(i % 21), y: F64(i / 21) } * 50.0, space).on_sheet()
  })
}

// Somewhere clear of the land if that can be had, and the nearer to a corner the better.
fn open_water(choices: [Frame], room: Room, ground: Ground, patches: [Place]) -> Frame {
  room.choose(choices, choice => {
    aground = max(choice.half.x + 4.0 - sea_room(choice.center, ground, patches), 0.0)
    60.0 * aground - choice.center.distance(Vector { x: 480.0, y: 330.0 })
  })
}

// How far a spot is from the nearest land or Keep out patch.
fn sea_room(at: Vector, ground: Ground, patches: [Place]) -> F64 {
  spot = at.point()
  var least = ground.offshore.at(Cell.under(spot))
  for patch in patches {
    if least == 0.0 or patch.bars(spot) { return 0.0 }
    least = min(least, Vector.of(patch.nearest_spot(spot)).distance(at))
  }

  least
}
