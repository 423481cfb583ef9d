// A parent's own names for places. Places are found afresh at each change, so a name is tied to a
// spot on the map, and goes to whatever of the right kind is there.
import unicode
import ./chart { Cell, Chart, columns, rows }
import ./ground { Ground }
import ./place { Kind, Place }
import ./point { Point, pace }
import ./sketch { Dot, Mark, nearest_dot }

// A bay or a headland can shift this far as its coast is roughened, and keep its name.
const drift = 5 * pace

pub data Tag { kind: Kind, at: Dot, name: Text }

// Which of the places a tag is on.
fn Tag.owner(self, places: [Place], sketched: Chart) -> Int? {
  candidates = List.filled_by(places.size, i => i).filter(i => @fits(places[i], sketched))
  candidates.min_by(i => {
    (not @is_afloat_on(places[i]), places[i].nearest_spot(@at).squared_distance(@at))
  })
}

fn Tag.is_afloat_on(self, place: Place) -> Bool { place.kind == :lake and place.surrounds(@at) }

fn Tag.fits(self, place: Place, sketched: Chart) -> Bool {
  place.kind == @kind and match @kind {
    :island => is_on_island(place, @at, sketched)
    :stamped(stamp) => place.is_within(if stamp.spreads { drift } else { pace }, @at)
    else => place.is_within(drift, @at) or @is_afloat_on(place)
  }
}

// If two places have grown into one, the newer name wins.
pub fn apply_tags(edit places: List<Place>, tags: [Tag], sketched: Chart) {
  for tag in tags {
    if tag.owner(places, sketched) is some(i) { places[i].name = tag.name }
  }
}

// A blank name gives the place its invented one back.
pub fn retag(tags: [Tag], places: [Place], index: Int, name: Str, ground: Ground) -> List<Tag> {
  kept = tags.filter(tag => tag.owner(places, ground.chart) != index)
  tidy = unicode.trim(name).words().list().map(word => "{word}").join(" ")
  if tidy.is_empty() { return kept }

  kept + [Tag { kind: places[index].kind, at: tag_spot(places[index], ground), name: tidy }]
}

// A lake's own spots are on its shore, which moves as it's roughened.
fn tag_spot(place: Place, ground: Ground) -> Dot {
  if place.kind == :lake {
    water = cell_centers().filter(spot => is_water_of(place, spot, ground.chart))
    if safest(water, ground) is some(middle) { return middle }
  }

  nearest_dot(place.spots[0])
}

// When the pen takes away the spot that a name is tied to, the name moves to what's left of its
// place. `places` and `before` are from before the change, and `after` and `marks` from after it.
pub fn move_tags(
  tags: [Tag],
  places: [Place],
  before: Chart,
  after: Ground,
  marks: [Mark],
) -> List<Tag> {
  tags.map(tag => {
    place = places[tag.owner(places, before) else return tag]
    if remains(place, tag.at, before, after.chart, marks) { return tag }

    spots = if place.kind is :stamped(_) { place.spots } else { cell_centers() }
    left = spots.filter(spot => remains(place, spot, before, after.chart, marks))
    Tag { ..tag, at: safest(left, after) else tag.at }
  })
}

fn remains(place: Place, spot: Point, before: Chart, after: Chart, marks: [Mark]) -> Bool {
  match place.kind {
    :island => is_on_island(place, spot, before) and after.is_land(Cell.under(spot))
    :lake => is_water_of(place, spot, after)
    :stamped(_) => marks.any(mark => mark.at == spot)
    // These have no body to follow, so their names stay where they were put.
    :bay | :headland => true
  }
}

fn is_on_island(island: Place, spot: Point, chart: Chart) -> Bool {
  chart.island_at(Cell.under(spot)) == chart.island_at(Cell.under(island.spots[0]))
}

fn is_water_of(lake: Place, spot: Point, chart: Chart) -> Bool {
  not chart.is_land(Cell.under(spot)) and lake.surrounds(spot)
}

fn cell_centers() -> List<Point> { List.filled_by(columns * rows, i => Cell.at(i).center()) }

// The spot that's furthest from any shore.
fn safest(spots: [Point], ground: Ground) -> Dot? {
  nearest_dot(try spots.max_by(spot => ground.shore_distance(Cell.under(spot)).to_int_clamped()))
}
