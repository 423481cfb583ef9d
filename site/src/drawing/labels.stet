// Decides where each place's name is written.
import math { pi }
import ../rules/chart { Cell, Chart, Rectangle }
import ../rules/cordon { Cordon }
import ../rules/hunt { Hunt }
import ../rules/place { Kind, Place }
import ../rules/point { Point, pace, sheet_height, sheet_width }
import ../rules/sketch { nearest_dot }
import ../rules/vector { Vector }
import ./hatching { Hatching }
import ./ink { ems }
import ./pictures { landmark_space }
import ./room { Frame, Room, over_name }

pub const line_height = 16.0

// A name that's more crowded than this is left out, unless a clue needs it.
const too_crowded = 1500.0
const second_line_cost = 25.0

// An island's name minds its distance this many times less than other names do.
const island_freedom = 4.0

// The hatching reaches past a patch's outline, and a name's width is only a guess.
const hatching_margin = Vector { x: 9.0, y: 5.0 }

// A name that's moved only just off a patch still looks like its caption.
const caption_gap = 45.0
const caption_cost = 100.0

pub data Label { lines: List<Text>, kind: Kind, frame: Frame, is_ashore: Bool }

pub fn font_size(kind: Kind) -> F64 {
  if kind == :island { 16.0 } else { 15.0 }
}

// The names that clues use get first pick, and islands, which have most room, go last.
pub fn label_places(edit room: Room, hunt: Hunt, hatching: Hatching) -> List<Label> {
  named = hunt.clues.places_named()
  order = List
    .filled_by(hunt.places.size, i => i)
    .sorted_by(i => (not named.has(i), hunt.places[i].kind == :island))
  var labels = List<Label>()
  for i in order {
    place = hunt.places[i]
    var label = best_label(room, place, hunt.coast)
    if place.kind == :island and is_on_hatching(label.frame, hunt.cordons) {
      if label_off_hatching(room, place, hunt, hatching) is some(moved) { label = moved }
    }

    if room.crowding(label.frame) > too_crowded and not named.has(i) { continue }
    room.occupy(label.frame, over_name)
    labels.push(label)
  }

  labels
}

fn best_label(room: Room, place: Place, coast: Chart) -> Label {
  labels = ways_to_write(place.name).map(lines => {
    frame = room.choose(frames_around(place, lines), choice => cost(choice, place, coast))
    label_in(frame, lines, place.kind, coast)
  })

  labels.min_by(label => total_cost(label, room, place, coast).to_int_clamped())
    else panic("a name can be written on one line")
}

fn label_in(frame: Frame, lines: [Text], kind: Kind, coast: Chart) -> Label {
  Label { lines, kind, frame, is_ashore: coast.is_land(Cell.under(frame.center.point())) }
}

fn total_cost(label: Label, room: Room, place: Place, coast: Chart) -> F64 {
  extra = second_line_cost * F64(label.lines.size)
  room.crowding(label.frame) + cost(label.frame, place, coast) + extra
}

// A patch may cover all the usual spots for an island's name, so this tries the whole island too.
fn label_off_hatching(room: Room, island: Place, hunt: Hunt, hatching: Hatching) -> Label? {
  number = hunt.coast.island_at(Cell.under(island.spots[0]))
  var best: Label? = none, least = F64.infinity()
  for lines in ways_to_write(island.name) {
    usual = frames_around(island, lines)
    frames = usual + frames_on_island(number, usual[0].half, hunt.coast)
    for frame in frames.sorted_by(choice => distance_cost(choice, island).to_int_clamped()) {
      if distance_cost(frame, island) / island_freedom >= least { break }

      // The cells rule out most frames far sooner than the outlines would.
      if hatching.has_any_of(frame.cells()) or room.crowding(frame) > too_crowded { continue }
      if is_on_hatching(frame, hunt.cordons) { continue }
      if not hunt.coast.has_only(number, frame.cells()) { continue }
      label = label_in(frame, lines, :island, hunt.coast)
      is_caption = is_on_hatching(Frame { ..frame, half: frame.half + caption_gap }, hunt.cordons)
      total = total_cost(label, room, island, hunt.coast)
        + if is_caption { caption_cost } else { 0.0 }
      if total < least { (best, least) = (label, total) }
    }
  }

  best
}

// One for each pace of an island, across and down.
fn frames_on_island(number: Int, half: Vector, coast: Chart) -> List<Frame> {
  var frames = List<Frame>()
  for south in 0..sheet_height by pace {
    for east in 0..sheet_width by pace {
      spot = Point { x: east, y: south }
      if coast.island_at(Cell.under(spot)) != number { continue }
      frames.push(Frame { center: Vector.of(spot), half }.on_sheet())
    }
  }

  frames
}

fn is_on_hatching(frame: Frame, cordons: [Cordon]) -> Bool {
  half = frame.half + hatching_margin
  corners = [half, Vector { ..half, x: -half.x }, half * -1.0, Vector { ..half, y: -half.y }]
  outline = Cordon { dots: corners.map(corner => nearest_dot((frame.center + corner).point())) }
  cordons.any(cordon => outline.touches(cordon))
}

// On one line, or on two that are as even as they can be.
fn ways_to_write(name: Str) -> List<List<Text>> {
  spaces = List.filled_by(name.size, i => i).filter(i => name[i] == ' ')
  middle = spaces.min_by(i => (2 * i - name.size).abs()) else return [[name]]
  [[name], [name[..middle], name[middle + 1..]]]
}

// An island's name is in spaced capitals.
fn width_of(line: Str, kind: Kind) -> F64 {
  font_size(kind) * if kind == :island { 1.12 * ems(line.upper_ascii()) } else { ems(line) }
}

fn frames_around(place: Place, lines: [Text]) -> List<Frame> {
  widest = lines.map(line => width_of(line, place.kind).to_int_clamped()).max() else 0
  half = Vector { x: F64(widest), y: F64(lines.size) * line_height } / 2.0 + 2.5
  margin = if place.kind is :stamped(_) { landmark_space + 1.0 } else { 3.0 }
  body = Frame.around(place.spots.map(Vector.of), margin)
  (rings, gap) = if place.kind == :island { (8, 16.0) } else { (4, 6.0) }

  var frames: List<Frame> = [Frame { center: body.center, half }.on_sheet()]
  for ring in 0..rings {
    for i in 0..16 {
      // Stretching a circle out to a square puts the two frames side by side.
      (east, south) = ((F64(i) * pi / 8.0).sin(), (F64(i) * pi / 8.0).cos())
      reach = (body.half + half + gap * F64(ring)) / max(east.abs(), south.abs())
      offset = Vector { x: east * reach.x, y: south * reach.y }
      frames.push(Frame { center: body.center + offset, half }.on_sheet())
    }
  }

  frames
}

fn cost(frame: Frame, place: Place, coast: Chart) -> F64 {
  terrain = terrain_cost(frame, place.kind, coast)
  if place.kind != :island { return distance_cost(frame, place) + terrain }

  // An island's name can wander, so long as it doesn't seem to belong to another.
  island = coast.island_at(Cell.under(place.spots[0]))
  is_clear = coast.has_only(island, Rectangle.around(Cell.under(frame.center.point()), 20))
  distance_cost(frame, place) / island_freedom + 2.0 * terrain + if is_clear { 0.0 } else { 300.0 }
}

// A name should be near to some part of its place, and centered on it if it can be.
fn distance_cost(frame: Frame, place: Place) -> F64 {
  spot = Vector.of(place.nearest_spot(frame.center.point()))
  beyond = Vector {
    x: max((spot.x - frame.center.x).abs() - frame.half.x, 0.0),
    y: max((spot.y - frame.center.y).abs() - frame.half.y, 0.0),
  }

  6.0 * beyond.length() + 0.6 * spot.distance(frame.center)
}

// A name shouldn't straddle the shore, and belongs on the water if it names part of the coast. A
// Keep out patch may be on either.
fn terrain_cost(frame: Frame, kind: Kind, coast: Chart) -> F64 {
  var on_land = 0
  for south in [-0.9, 0.9] {
    for east in -3..=3 {
      spot = frame.center + Vector { x: frame.half.x * F64(east) / 3.0, y: frame.half.y * south }
      if coast.is_land(Cell.under(spot.point())) { on_land += 1 }
    }
  }

  at_sea = 14 - on_land
  is_watery = kind is :bay | :headland | :lake | :stamped(:wreck)
  misplaced = if kind == :keep_out { 0 } else if is_watery { on_land } else { at_sea }
  F64(40 * min(on_land, at_sea) + 14 * misplaced)
}
