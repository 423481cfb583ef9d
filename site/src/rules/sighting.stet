// Decides which landmarks a clue may name.
import unicode
import ./line { Line, bounds_of }
import ./place { Place }
import ./point { Point, pace }

// A clue names only what's this near, and only if nothing like it is within the wider range.
pub const sight = 8 * pace
pub const doubt = 12 * pace

// A landmark, by its position in the map's list of places, and where it's seen from.
pub data Sighting { place: Size, from: Point }

// The rule, as a hunter would put it: it's in plain sight, nothing else on the map has its name,
// and nothing else of its kind, with a name or without, is near either me or it.
pub spec fn is_unmistakable(sighting: Sighting, places: [Place]) -> Bool {
  named = places.get(sighting.place) else return false
  named.kind != :island
    and (any spot in named.spots { is_within_paces(8, spot, sighting.from) })
    and is_well_clear(named.doubles, named, sighting.from)
    and every i, other in places {
      if i != sighting.place {
        unicode.name_key(other.name) != unicode.name_key(named.name)
          and if other.kind == named.kind { is_well_clear(other.spots, named, sighting.from) }
      }
    }
}

spec fn is_well_clear(spots: [Point], named: Place, hunter: Point) -> Bool {
  every spot in spots {
    not is_within_paces(12, spot, hunter)
      and every own in named.spots { not is_within_paces(12, spot, own) }
  }
}

spec fn is_within_paces(paces: Int, a: Point, b: Point) -> Bool {
  squared_gap(a, b) <= paces * pace * paces * pace
}

spec fn squared_gap(a: Point, b: Point) -> Int {
  (a.x - b.x) * (a.x - b.x) + (a.y - b.y) * (a.y - b.y)
}

pub fn are_lookalikes(a: Place, b: Place) -> Bool {
  claim result
    == (a.kind == b.kind and any own in a.spots {
      any spot in b.spots { is_within_paces(12, spot, own) }
    })

  if a.kind != b.kind { return false }

  // A scribbled patch has thousands of spots, and most pairs of patches are far apart.
  bounds = bounds_of(b.spots)
  a.spots.any(spot => {
    not bounds.is_beyond(doubt, Line { from: spot, to: spot }) and b.is_within(doubt, spot)
  })
}

pub fn has_double_nearby(place: Place) -> Bool {
  place.doubles.any(spot => place.is_within(doubt, spot))
}

pub fn are_namesakes(a: Place, b: Place) -> Bool {
  unicode.name_key(a.name) == unicode.name_key(b.name)
}

pub fn may_name(sighting: Sighting, places: [Place]) -> Bool {
  require sighting.place < places.size
  claim result == is_unmistakable(sighting, places)

  named = places[sighting.place]
  if named.kind == :island or not named.is_within(sight, sighting.from) { return false }
  if has_double_nearby(named) or named.doubles.any(spot => spot.is_within(doubt, sighting.from)) {
    return false
  }

  for i, other in places {
    invariant every j in 0..i {
      if j != sighting.place {
        unicode.name_key(places[j].name) != unicode.name_key(named.name)
          and if places[j].kind == named.kind {
            is_well_clear(places[j].spots, named, sighting.from)
          }
      }
    }

    if i == sighting.place { continue }
    if other.kind == named.kind and other.is_within(doubt, sighting.from) { return false }
    if are_lookalikes(named, other) or are_namesakes(named, other) { return false }
  }

  true
}

// Everything that may be named from here.
pub fn look_around(from: Point, places: [Place]) -> List<Sighting> {
  claim every sighting in result { sighting.from == from and is_unmistakable(sighting, places) }
  claim every place in 0..places.size {
    if is_unmistakable(Sighting { place, from }, places) { not result.is_empty() }
  }

  var seen = List<Sighting>()
  for place in 0..places.size {
    if may_name(Sighting { place, from }, places) { seen.push(Sighting { place, from }) }
  }

  seen
}

// The harm to avoid: a hunter who goes to the nearest thing of the kind that the clue names never
// ends up at the wrong one.
pub proof fn nearest_is_the_one_named(
  sighting: Sighting,
  places: [Place],
  other: Size,
  spot: Point,
) {
  require is_unmistakable(sighting, places) and other < places.size and other != sighting.place
  require places[other].kind == places[sighting.place].kind and places[other].spots.has(spot)
  claim any own in places[sighting.place].spots {
    2 * squared_gap(own, sighting.from) < squared_gap(spot, sighting.from)
  }
}
