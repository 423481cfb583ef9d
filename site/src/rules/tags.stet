// A parent's own names for places. Places are found afresh at each change, so a name is tied to a
// spot on the map, and goes to whatever of the right kind is there.
import unicode
import ./chart { Cell, Chart, columns, rows }
import ./ground { Ground }
import ./line { Line, bounds_of }
import ./place { Kind, Place }
import ./point { Point, pace }
import ./ring { encloses }
import ./sketch { Dot, Mark, nearest_dot }
import ./survey { sketched_lakes }

// A bay or a headland can shift this far as its coast is roughened, and keep its name.
const drift = 5 * pace

pub data Tag { kind: Kind, at: Dot, name: Text }

// Which of the places a tag is on.
fn Tag.owner(self, places: [Place], sketched: Chart) -> Int? {
  candidates = List.filled_by(places.size, i => i).filter(i => @fits(places[i], sketched))
  candidates.min_by(i => {
    (not @is_afloat_on(places[i]), places[i].nearest_spot(@at).squared_distance(@at))
  })
}

fn Tag.is_afloat_on(self, place: Place) -> Bool { place.kind == :lake and place.surrounds(@at) }

fn Tag.fits(self, place: Place, sketched: Chart) -> Bool {
  place.kind == @kind and match @kind {
    :island => is_on_island(place, @at, sketched)
    :stamped(_) => place.spots.has(@at)
    :keep_out => place.bars(@at)
    else => place.is_within(drift, @at) or @is_afloat_on(place)
  }
}

// Bays and headlands come and go with the coast, so their names are listed while they're gone.
fn Tag.can_wait(self) -> Bool { @kind is :bay | :headland }

// A name that no place bears just now. `index` is its position among the sketch's tags.
pub data Waiting { key index: Int, tag: Tag }

// If two names fall on one place, the newer wins.
spec fn is_borne(tag: Int, place: Int, tags: [Tag], places: [Place], sketched: Chart) -> Bool {
  tags[tag].owner(places, sketched) == place
    and every newer in tag + 1..tags.size { tags[newer].owner(places, sketched) != place }
}

// For each tag, the place that bears its name.
fn bearers(tags: [Tag], places: [Place], sketched: Chart) -> List<Int?> {
  claim result.size == tags.size
  claim every i, bearer in result {
    every place in 0..places.size {
      (bearer == place) == is_borne(i, place, tags, places, sketched)
    }
  }

  claim every i, bearer in result {
    if bearer is some(place) {
      0 <= place < places.size and every newer in i + 1..result.size { result[newer] != bearer }
    }
  }

  owners = tags.map(tag => tag.owner(places, sketched))
  List.filled_by(tags.size, i => if owners[i + 1..].has(owners[i]) { none } else { owners[i] })
}

// Puts the names on their places, and returns those that have to wait, oldest first.
pub fn apply_tags(edit places: List<Place>, tags: [Tag], sketched: Chart) -> List<Waiting> {
  // No name that was given to a bay or a headland is lost.
  claim every index, tag in tags {
    if tag.can_wait() {
      result.has(Waiting { index, tag }) or any place in places { place.name == tag.name }
    }
  }

  // Only those wait, and only if no place bears them.
  claim every row in result {
    tags.get(row.index) == row.tag and row.tag.can_wait() and every place in 0..places.size {
      not is_borne(row.index, place, tags, old places, sketched)
    }
  }

  claim every i in 1..result.size { result[i - 1].index < result[i].index }

  borne_by = bearers(tags, places, sketched)
  var waiting = List<Waiting>()
  for index, tag in tags {
    invariant every i in 0..index {
      match borne_by[i] {
        some(place) => places[place].name == tags[i].name
        none => if tags[i].can_wait() { waiting.has(Waiting { index: i, tag: tags[i] }) }
      }
    }

    invariant every row in waiting {
      0 <= row.index < index
        and tags[row.index] == row.tag
        and row.tag.can_wait()
        and borne_by[row.index] is none
    }

    if borne_by[index] is some(place) {
      places[place].name = tag.name
    } else if tag.can_wait() {
      waiting.push(Waiting { index, tag })
    }
  }

  waiting
}

// Types over a place's name. Once that's blank, an older name that was waiting for the place has
// it, or else the invented one. If the field `was_blank`, that older name isn't in it, and stays.
pub fn retag(
  tags: [Tag],
  places: [Place],
  index: Int,
  name: Str,
  ground: Ground,
  was_blank: Bool = false,
) -> List<Tag> {
  claim every i, tag in tags {
    is_typed_over = not was_blank and is_borne(i, index, tags, places, ground.chart)
    if tag.can_wait() and not is_typed_over { result.has(tag) }
  }

  var kept = tags.list()
  if not was_blank
      and tags.find_last_where(tag => tag.owner(places, ground.chart) == index) is some(borne) {
    kept.remove(borne)
  }

  kept.retain(tag => tag.can_wait() or tag.owner(places, ground.chart) != index)
  tidy = unicode.trim(name).words().list().map(word => "{word}").join(" ")
  if tidy.is_empty() { return kept }

  kept + [Tag { kind: places[index].kind, at: tag_spot(places[index], ground), name: tidy }]
}

// A lake's own spots are on its shore, which moves as it's roughened.
fn tag_spot(place: Place, ground: Ground) -> Dot {
  if place.kind == :lake {
    middle = safest(cell_centers(), ground, spot => is_water_of(place, spot, ground.chart))
    if middle is some(spot) { return spot }
  }

  nearest_dot(place.spots[0])
}

// When the pen takes away the spot that a name is tied to, the name moves to what's left of its
// place, and goes if there's nothing left. `places` and `before` are from before the change, and
// the rest from after it. `new_places` is slow, and is seldom called.
pub fn move_tags(
  tags: [Tag],
  places: [Place],
  before: Ground,
  after: Ground,
  marks: [Mark],
  new_places: fn() -> List<Place>,
) -> List<Tag> {
  owners = tags.map(tag => tag.owner(places, before.chart))
  var kept = List<Tag>()
  for i, tag in tags {
    owner = owners[i].map(index => places[index])
    spot = match tag.kind {
      :stamped(_) => tag.follow_landmark(owner else continue, marks, after)
      :island => tag.follow_island(owner else continue, before.chart, after)
      :lake => tag.follow_lake(owner, before, after, new_places)
      // A patch takes its name when it's erased, and the others' names wait.
      :keep_out | :bay | :headland => some(tag.at)
    }

    at = spot else continue

    // A name that gave way when two places were joined belongs only to its own part.
    has_given_way = owner is not none and owners[i + 1..].has(owners[i])
    if at == tag.at or not has_given_way { kept.push(Tag { ..tag, at }) }
  }

  kept
}

fn Tag.follow_landmark(self, landmark: Place, marks: [Mark], after: Ground) -> Dot? {
  if marks.any(mark => mark.at == @at) { return @at }
  safest(landmark.spots, after, spot => marks.any(mark => mark.at == spot))
}

fn Tag.follow_island(self, island: Place, before: Chart, after: Ground) -> Dot? {
  @stay_or_move(after, spot => {
    is_on_island(island, spot, before) and after.chart.is_land(Cell.under(spot))
  })
}

// Roughening can make a lake or open one to the sea, so one counts if it's on the map or in the
// sketch.
fn Tag.follow_lake(
  self,
  owner: Place?,
  before: Ground,
  after: Ground,
  new_places: fn() -> List<Place>,
) -> Dot? {
  if after.chart == before.chart { return @at }
  if is_island_gone(@at, before, after.chart) { return none }

  sketched = sketched_lakes(after)
  lake = @lake_in(before, owner) else {
    // Other coasts may bring its lake back, but it mustn't have one that the pen has just made.
    is_taken = after.chart.is_land(Cell.under(@at)) or @owner(sketched, after.chart) is not none
    return if is_taken { none } else { @at }
  }

  @follow_water(lake, sketched, after) else @follow_water(lake, new_places(), after)
}

// The place that bears the name may only be near to its own lake, which is open to the sea.
fn Tag.lake_in(self, ground: Ground, owner: Place?) -> Place? {
  if owner is some(lake) and lake.has_water_at(@at) { return lake }
  sketched_lakes(ground).first_where(lake => lake.has_water_at(@at)) else owner
}

// Looks for water of the lake that's in a lake still.
fn Tag.follow_water(self, lake: Place, places: [Place], after: Ground) -> Dot? {
  bounds = bounds_of(lake.spots)
  @stay_or_move(after, spot => {
    not bounds.is_beyond(pace, Line { from: spot, to: spot })
      and not after.chart.is_land(Cell.under(spot))
      and places.any(place => place.has_water_at(spot))
      and lake.has_water_at(spot)
  })
}

fn Tag.stay_or_move(self, after: Ground, remains: fn(Point) -> Bool) -> Dot? {
  if remains(@at) { @at } else { safest(cell_centers(), after, remains) }
}

// Whether there's nothing left of the island that this water was in. A pond goes with its islet,
// though there's still a lake all round.
fn is_island_gone(water: Point, before: Ground, after: Chart) -> Bool {
  around = before.shores.filter(shore => encloses(shore.ring(), water))
  bank = around.min_by(shore => shore.area().abs().to_int_clamped()) else return false
  (columns * rows).all_below(i => {
    before.chart.island_at(Cell.at(i)) != bank.island or not after.is_land(Cell.at(i))
  })
}

fn is_on_island(island: Place, spot: Point, chart: Chart) -> Bool {
  chart.island_at(Cell.under(spot)) == chart.island_at(Cell.under(island.spots[0]))
}

fn is_water_of(lake: Place, spot: Point, chart: Chart) -> Bool {
  not chart.is_land(Cell.under(spot)) and lake.surrounds(spot)
}

fn cell_centers() -> List<Point> { List.filled_by(columns * rows, i => Cell.at(i).center()) }

// Of the spots that will do, the one that's furthest from any shore. It's slow to ask whether one
// will, so that's left until it would be the best so far.
fn safest(spots: [Point], ground: Ground, will_do: fn(Point) -> Bool) -> Dot? {
  var best: Dot? = none, most = -1
  for spot in spots {
    room = ground.shore_distance(Cell.under(spot)).to_int_clamped()
    if room > most and will_do(spot) { (best, most) = (nearest_dot(spot), room) }
  }

  best
}
