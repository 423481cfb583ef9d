// A parent's own names for places. Places are found afresh at each change, so a name is tied to a
// spot on the map, and goes to whatever of the right kind is there. redrawing.stet moves that spot
// when the pen changes the place.
import unicode
import ./chart { Cell, Chart, cell_centers }
import ./ground { Ground }
import ./place { Kind, Place }
import ./point { Point, pace }
import ./sketch { Dot, nearest_dot }

// A bay or a headland can shift this far as its coast is roughened, and keep its name.
const drift = 5 * pace

// A lake's name is tied to a spot in its water, which roughening may silt up, or to one on its
// shore. So the name also fits a lake whose shore is this near.
const lake_reach = 5 * pace

pub data Tag { kind: Kind, at: Dot, name: Text }

// Which of the places a tag is on.
pub fn Tag.owner(self, places: [Place], sketched: Chart) -> Int? {
  candidates = List.filled_by(places.size, i => i).filter(i => @fits(places[i], sketched))
  candidates.min_by(i => {
    (not @is_afloat_on(places[i]), places[i].nearest_spot(@at).squared_distance(@at))
  })
}

fn Tag.is_afloat_on(self, place: Place) -> Bool { place.kind == :lake and place.surrounds(@at) }

fn Tag.fits(self, place: Place, sketched: Chart) -> Bool {
  place.kind == @kind and match @kind {
    :island => is_on_island(place, @at, sketched)
    :stamped(_) => place.spots.has(@at)
    :keep_out => place.bars(@at)
    :bay | :headland => place.is_within(drift, @at)
    :lake => place.is_within(lake_reach, @at) or @is_afloat_on(place)
  }
}

// Bays and headlands come and go with the coast, so their names are listed while they're gone.
fn Tag.can_wait(self) -> Bool { @kind is :bay | :headland }

// A name that no place bears just now. `index` is its position among the sketch's tags.
pub data Waiting { key index: Int, tag: Tag }

// If two names fall on one place, the newer wins.
spec fn is_borne(tag: Int, place: Int, tags: [Tag], places: [Place], sketched: Chart) -> Bool {
  tags[tag].owner(places, sketched) == place
    and every newer in tag + 1..tags.size { tags[newer].owner(places, sketched) != place }
}

// For each tag, the place that bears its name.
fn bearers(tags: [Tag], places: [Place], sketched: Chart) -> List<Int?> {
  claim result.size == tags.size
  claim every i, bearer in result {
    every place in 0..places.size {
      (bearer == place) == is_borne(i, place, tags, places, sketched)
    }
  }

  claim every i, bearer in result {
    if bearer is some(place) {
      0 <= place < places.size and every newer in i + 1..result.size { result[newer] != bearer }
    }
  }

  owners = tags.map(tag => tag.owner(places, sketched))
  List.filled_by(tags.size, i => if owners[i + 1..].has(owners[i]) { none } else { owners[i] })
}

// Puts the names on their places, and returns those that have to wait, oldest first.
pub fn apply_tags(edit places: List<Place>, tags: [Tag], sketched: Chart) -> List<Waiting> {
  // No name that was given to a bay or a headland is lost.
  claim every index, tag in tags {
    if tag.can_wait() {
      result.has(Waiting { index, tag }) or any place in places { place.name == tag.name }
    }
  }

  // Only those wait, and only if no place bears them.
  claim every row in result {
    tags.get(row.index) == row.tag and row.tag.can_wait() and every place in 0..places.size {
      not is_borne(row.index, place, tags, old places, sketched)
    }
  }

  claim every i in 1..result.size { result[i - 1].index < result[i].index }

  borne_by = bearers(tags, places, sketched)
  var waiting = List<Waiting>()
  for index, tag in tags {
    invariant every i in 0..index {
      match borne_by[i] {
        some(place) => places[place].name == tags[i].name
        none => if tags[i].can_wait() { waiting.has(Waiting { index: i, tag: tags[i] }) }
      }
    }

    invariant every row in waiting {
      0 <= row.index < index
        and tags[row.index] == row.tag
        and row.tag.can_wait()
        and borne_by[row.index] is none
    }

    if borne_by[index] is some(place) {
      places[place].name = tag.name
    } else if tag.can_wait() {
      waiting.push(Waiting { index, tag })
    }
  }

  waiting
}

// Types over a place's name. Once that's blank, an older name that was waiting for the place has
// it, or else the invented one. If the field `was_blank`, that older name isn't in it, and stays.
pub fn retag(
  tags: [Tag],
  places: [Place],
  index: Int,
  name: Str,
  ground: Ground,
  was_blank: Bool = false,
) -> List<Tag> {
  claim every i, tag in tags {
    is_typed_over = not was_blank and is_borne(i, index, tags, places, ground.chart)
    if tag.can_wait() and not is_typed_over { result.has(tag) }
  }

  var kept = tags.list()
  if not was_blank
      and tags.find_last_where(tag => tag.owner(places, ground.chart) == index) is some(borne) {
    kept.remove(borne)
  }

  kept.retain(tag => tag.can_wait() or tag.owner(places, ground.chart) != index)
  tidy = unicode.trim(name).words().list().map(word => "{word}").join(" ")
  if tidy.is_empty() { return kept }

  kept + [Tag { kind: places[index].kind, at: tag_spot(places[index], ground), name: tidy }]
}

// A lake's own spots are on its shore, which moves as it's roughened.
fn tag_spot(place: Place, ground: Ground) -> Dot {
  if place.kind == :lake {
    middle = ground.safest_of(cell_centers(), spot => is_water_of(place, spot, ground.chart))
    if middle is some(spot) { return spot }
  }

  nearest_dot(place.spots[0])
}

pub fn is_on_island(island: Place, spot: Point, chart: Chart) -> Bool {
  chart.island_at(Cell.under(spot)) == chart.island_at(Cell.under(island.spots[0]))
}

fn is_water_of(lake: Place, spot: Point, chart: Chart) -> Bool {
  not chart.is_land(Cell.under(spot)) and lake.surrounds(spot)
}
