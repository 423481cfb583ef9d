// What becomes of a parent's names when the pen changes their places. A name stays on what's left
// of its place, and goes if there's nothing left.
import ./chart { Cell, Chart, cell_centers, columns, rows }
import ./ground { Ground }
import ./hunt { Hunt }
import ./line { Line, bounds_of }
import ./place { Place }
import ./point { Point, pace }
import ./ring { encloses }
import ./sketch { Dot, Sketch }
import ./survey { sketched_lakes }
import ./tags { Tag, is_on_island }

// The map when the pen went down.
pub data Before { ground: read Ground, places: [Place] }

// The map once the pen has changed its land or its landmarks.
pub data After { ground: read Ground, sketch: read Sketch }

// This is slow, so it's worked out only for a lake that can't be found any other way.
fn After.places(self) -> List<Place> { Hunt(@sketch, @ground).places }

// The new sketch still has its names where they were tied before.
pub fn with_tags_moved(before: Before, after: After) -> Sketch {
  tags = after.sketch.tags
  owners = tags.map(tag => tag.owner(before.places, before.ground.chart))
  var kept = List<Tag>()
  for i, tag in tags {
    owner = owners[i].map(index => before.places[index])
    spot = match tag.kind {
      :stamped(_) => follow_landmark(tag, owner else continue, after)
      :island => follow_island(tag, owner else continue, before, after)
      :lake => follow_lake(tag, owner, before, after)
      // Land and landmarks change no patch, and the others' names wait while their places are gone.
      :keep_out | :bay | :headland => some(tag.at)
    }

    at = spot else continue

    // A name that gave way when two places were joined belongs only to its own part.
    has_given_way = owner is not none and owners[i + 1..].has(owners[i])
    if at == tag.at or not has_given_way { kept.push(Tag { ..tag, at }) }
  }

  Sketch { ..after.sketch, tags: kept }
}

// A patch is only ever erased whole, so its name has nowhere to move to. If it stayed, it would
// turn up on whatever patch was next drawn there.
pub fn drop_patch_tags(tags: [Tag], erased: [Place]) -> List<Tag> {
  tags.filter(tag => tag.kind != :keep_out or not erased.any(patch => patch.bars(tag.at)))
}

// Each `follow_` function returns the spot that a name is tied to now, or none if the name goes.

fn follow_landmark(tag: Tag, landmark: Place, after: After) -> Dot? {
  marks = after.sketch.marks
  if marks.any(mark => mark.at == tag.at) { return tag.at }
  after.ground.safest_of(landmark.spots, spot => marks.any(mark => mark.at == spot))
}

fn follow_island(tag: Tag, island: Place, before: Before, after: After) -> Dot? {
  stay_or_move(tag, after, spot => {
    is_on_island(island, spot, before.ground.chart) and after.ground.chart.is_land(Cell.under(spot))
  })
}

// Roughening can make a lake or open one to the sea, so one counts if it's on the map or in the
// sketch.
fn follow_lake(tag: Tag, owner: Place?, before: Before, after: After) -> Dot? {
  if after.ground.chart == before.ground.chart { return tag.at }
  if is_island_gone(tag.at, before.ground, after.ground.chart) { return none }

  old_lake = lake_named_by(tag, owner, before) else return stay_unless_taken(tag, after)
  water_left(tag, old_lake, sketched_lakes(after.ground), after)
    else water_left(tag, old_lake, after.places(), after)
}

// The lake whose water a name was in, on the map or else in the sketch. Its owner comes last if it
// was only near, since the name's own lake may have been open to the sea.
fn lake_named_by(tag: Tag, owner: Place?, before: Before) -> Place? {
  if owner is some(lake) and lake.has_water_at(tag.at) { return lake }
  sketched_lakes(before.ground).first_where(lake => lake.has_water_at(tag.at)) else owner
}

// A name that had no lake stays, since other coasts may bring its own back. But it goes if its spot
// is now land, or if a lake that the pen has just made would have it.
fn stay_unless_taken(tag: Tag, after: After) -> Dot? {
  chart = after.ground.chart
  is_taken =
    chart.is_land(Cell.under(tag.at)) or tag.owner(sketched_lakes(after.ground), chart) is not none
  if is_taken { none } else { tag.at }
}

// A spot that was in the old lake, and is now water in one of the new places.
fn water_left(tag: Tag, old_lake: Place, new_places: [Place], after: After) -> Dot? {
  bounds = bounds_of(old_lake.spots)
  stay_or_move(tag, after, spot => {
    not bounds.is_beyond(pace, Line { from: spot, to: spot })
      and not after.ground.chart.is_land(Cell.under(spot))
      and new_places.any(place => place.has_water_at(spot))
      and old_lake.has_water_at(spot)
  })
}

fn stay_or_move(tag: Tag, after: After, remains: fn(Point) -> Bool) -> Dot? {
  if remains(tag.at) { tag.at } else { after.ground.safest_of(cell_centers(), remains) }
}

// Whether there's nothing left of the island that this water was in. A pond goes with its islet,
// though there's still a lake all round.
fn is_island_gone(water: Point, before: Ground, after: Chart) -> Bool {
  around = before.shores.filter(shore => encloses(shore.ring(), water))
  bank = around.min_by(shore => shore.area().abs().to_int_clamped()) else return false
  (columns * rows).all_below(i => {
    before.chart.island_at(Cell.at(i)) != bank.island or not after.is_land(Cell.at(i))
  })
}
