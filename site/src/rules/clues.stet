// Chooses the landmarks that the directions mention.
import ./place { Place }
import ./point { Point, pace }
import ./sighting { Sighting, is_unmistakable, look_around, may_name }
import ./trail { Leg, Trail }
import ./warnings { Warning, are_due, warnings_for }

// A landmark is passed if the leg comes this near to it.
const passing_range = 5 * pace

pub data Clue { passed: Sighting?, reached: Sighting?, warnings: List<Warning> = [] }

// There's a clue for each leg, after what's seen from the start.
pub data Clues { at_start: Sighting? = none, along: List<Clue> = [] }

pub fn Clues.places_named(self) -> Set<Int> {
  sightings = [@at_start] + @along.flat_map(clue => [clue.passed, clue.reached])
  warnings = @along.flat_map(clue => clue.warnings.filter(warning => warning.is_named))
  Set.of(
    sightings.filter_map(sighting => sighting.map(seen => Int(seen.place)))
      + warnings.map(warning => Int(warning.patch))
  )
}

pub spec fn are_sound(clues: Clues, trail: Trail, places: [Place]) -> Bool {
  is_seen_from(trail.start, clues.at_start, places)
    and clues.along.size == trail.legs.size
    and every i in 0..trail.legs.size { is_sound(clues.along[i], trail.legs[i], places) }
}

spec fn is_sound(clue: Clue, leg: Leg, places: [Place]) -> Bool {
  opaque
  is_seen_from(leg.to(), clue.reached, places)
    and is_seen_along(leg, clue.passed, places)
    and are_due(clue.warnings, leg, places)
}

// A stop goes without a landmark only if there's none that could be named.
spec fn is_seen_from(stop: Point, sighting: Sighting?, places: [Place]) -> Bool {
  match sighting {
    some(seen) => seen.from == stop and is_unmistakable(seen, places)
    none => every place in 0..places.size {
      not is_unmistakable(Sighting { place, from: stop }, places)
    }
  }
}

spec fn is_seen_along(leg: Leg, sighting: Sighting?, places: [Place]) -> Bool {
  if sighting is some(seen) {
    is_unmistakable(seen, places) and any paces in 1..leg.paces { seen.from == leg.after(paces) }
  }
}

pub fn choose_clues(trail: Trail, places: [Place]) -> Clues {
  claim are_sound(result, trail, places)

  at_start = landmark_at(trail.start, places, none)
  var along = List<Clue>(), last_named = at_start?.place
  for done, leg in trail.legs {
    invariant along.size == done
      and every i in 0..done { is_sound(along[i], trail.legs[i], places) }

    clue = clue_for(leg, places, last_named)
    last_named = clue.reached?.place
    along.push(clue)
    prove is_sound(along[done], trail.legs[done], places)
  }

  Clues { at_start, along }
}

fn clue_for(leg: Leg, places: [Place], last_named: Size?) -> Clue {
  claim is_sound(result, leg, places)

  reached = landmark_at(leg.to(), places, last_named)
  passed = landmark_along(leg, places, [last_named, reached?.place])
  Clue { passed, reached, warnings: warnings_for(leg, places) }
}

fn squared_distance(sighting: Sighting, places: [Place]) -> Int {
  places[sighting.place].nearest_spot(sighting.from).squared_distance(sighting.from)
}

// The nearest landmark, though any other is better than the one that was just named.
fn landmark_at(stop: Point, places: [Place], last_named: Size?) -> Sighting? {
  claim is_seen_from(stop, result, places)

  look_around(stop, places)
    .min_by(seen => (seen.place == last_named, squared_distance(seen, places)))
}

fn landmark_along(leg: Leg, places: [Place], already_named: [Size?]) -> Sighting? {
  claim is_seen_along(leg, result, places)

  var best: Sighting? = none
  for place in 0..places.size {
    invariant is_seen_along(leg, best, places)

    if already_named.has(place) { continue }
    seen = in_passing(leg, place, places) else continue
    if best is some(other) and squared_distance(other, places) <= squared_distance(seen, places) {
      continue
    }

    best = seen
  }

  best
}

fn in_passing(leg: Leg, place: Size, places: [Place]) -> Sighting? {
  require place < places.size
  claim is_seen_along(leg, result, places)

  paces = closest_approach(leg, places[place])
  seen = Sighting { place, from: leg.after(paces) }
  is_passed = 0 < paces < leg.paces and places[place].is_within(passing_range, seen.from)
  if is_passed and may_name(seen, places) { seen } else { none }
}

// After how many paces a leg is nearest to a place.
fn closest_approach(leg: Leg, place: Place) -> Int {
  steps = List.filled_by(leg.paces + 1, paces => leg.after(paces))
  steps.find_min_by(step => place.nearest_spot(step).squared_distance(step))
    else panic("a leg has a start")
}
