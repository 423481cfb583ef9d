// A parent's own names for places. Places are found afresh at each change, so a name is tied to a
// spot on the map, and goes to whatever of the right kind is there.
import unicode
import ./chart { Cell, Chart }
import ./place { Kind, Place }
import ./point { pace }
import ./sketch { Dot, nearest_dot }

// A bay or a headland can shift this far as its coast is roughened, and keep its name.
const drift = 5 * pace

pub data Tag { kind: Kind, at: Dot, name: Text }

// Which of the places a tag is on.
fn Tag.owner(self, places: [Place], sketched: Chart) -> Int? {
  candidates = List.filled_by(places.size, i => i).filter(i => @fits(places[i], sketched))
  candidates.min_by(i => places[i].nearest_spot(@at).squared_distance(@at))
}

fn Tag.fits(self, place: Place, sketched: Chart) -> Bool {
  place.kind == @kind and match @kind {
    :island => sketched.island_at(Cell.under(@at)) == sketched.island_at(Cell.under(place.spots[0]))
    :stamped(stamp) => place.is_within(if stamp.spreads { drift } else { pace }, @at)
    else => place.is_within(drift, @at)
  }
}

// If two places have grown into one, the newer name wins.
pub fn apply_tags(edit places: List<Place>, tags: [Tag], sketched: Chart) {
  for tag in tags {
    if tag.owner(places, sketched) is some(i) { places[i].name = tag.name }
  }
}

// A blank name gives the place its invented one back.
pub fn retag(tags: [Tag], places: [Place], index: Int, name: Str, sketched: Chart) -> List<Tag> {
  var kept = tags.filter(tag => tag.owner(places, sketched) != index)
  tidy = unicode.trim(name).words().list().map(word => "{word}").join(" ")
  if not tidy.is_empty() {
    kept.push(Tag { kind: places[index].kind, at: nearest_dot(places[index].spots[0]), name: tidy })
  }

  kept
}
