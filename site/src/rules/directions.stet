// Puts a trail and its clues into words.
import ./clues { Clue, Clues }
import ./compass { Compass, Heading }
import ./place { Place }
import ./point { Point, pace }
import ./sighting { Sighting }
import ./trail { Leg, Trail, Way }
import ./warnings { Warning }

// A landmark that's this close has no direction worth giving.
const arms_reach = 2 * pace

// The order is all that a hunter needs. The hint lets them see that they haven't gone wrong.
pub data Step { way: Way, order: Text, hint: Text, warnings: List<Text> }
pub data Directions { opening: Text, steps: List<Step> }

// A parent's name for a place may be plural or in lower case, so no sentence starts with one or
// has a verb that must agree with it.
pub fn write_directions(
  trail: Trail,
  clues: Clues,
  places: [Place],
  compass: Compass,
  starts_ashore: Bool,
) -> Directions {
  claim result.steps.size == trail.legs.size
  claim every i, step in result.steps { step.order == order_for(trail.legs[i]) }
  claim every i, step in result.steps { step.warnings.size == clues.along[i].warnings.size }

  var steps = List<Step>()
  for i, leg in trail.legs {
    var hint = passing(leg, clues.along[i], places)
    if leg.way == :row and trail.legs.get(i + 1)?.way != some(:row) { hint.add(", and go ashore") }
    hint.add(".")
    if clues.along[i].reached is some(seen) { hint.add(" {arrival(seen, places, compass, i)}") }
    warnings = word_warnings(clues.along[i].warnings, places)
    steps.push(Step { way: leg.way, order: order_for(leg), hint, warnings })
  }

  start = if starts_ashore { "Begin at the red flag" } else { "Begin aboard the ship" }
  nearby = clues.at_start.map(seen => ", {whereabouts(seen, places, compass)}") else ""
  Directions { opening: "{start}{nearby}.", steps }
}

fn order_for(leg: Leg) -> Text {
  verb = if leg.way == :walk { "Walk" } else { "Row" }
  "{verb} {leg.paces.with_noun("pace")} {leg.heading.words}"
}

fn word_warnings(warnings: [Warning], places: [Place]) -> List<Text> {
  List.filled_by(warnings.size, i => {
    if warnings[i].is_named { return "Keep out of {places[warnings[i].patch].name}!" }
    is_first = warnings[..i].all(earlier => earlier.is_named)
    if is_first {
      "Keep out of the hatched ground!"
    } else {
      "Keep out of the next hatched patch, too!"
    }
  })
}

fn spot_seen(seen: Sighting, places: [Place]) -> Point {
  places[seen.place].nearest_spot(seen.from)
}

fn passing(leg: Leg, clue: Clue, places: [Place]) -> Text {
  seen = clue.passed else return ""
  place = places[seen.place]

  // This hint is read for the whole leg, though its nearest pace to a lake may be on the beach.
  if place.has_water_between(leg.from, leg.to()) { return ", across {place.name}" }

  spot = spot_seen(seen, places)
  is_underfoot = spot.is_within(arms_reach / 2, seen.from)
  is_spread = place.kind is :stamped(stamp) and stamp.spreads
  if is_spread and (is_underfoot or place.has_dabs_astride(leg.from, leg.to())) {
    return ", through {place.name}"
  }

  if is_underfoot { return ", right past {place.name}" }
  ", passing {place.name} on your {side_of(spot, seen.from, leg.heading).name}"
}

type Side = left | right

fn side_of(spot: Point, hunter: Point, facing: Heading) -> Side {
  // The right hand points two of the compass's eight points clockwise.
  claim (result == :right) == (Heading.all[(Int(facing) + 2) % 8].agreement(hunter, spot) > 0)

  // South is down the sheet, so this is positive for what's on the right.
  turn = facing.dx * (spot.y - hunter.y) - facing.dy * (spot.x - hunter.x)
  if turn > 0 { :right } else { :left }
}

// Where a landmark lies, for hunters who have stopped.
type Lie = under_the_boat | close_by | toward(Heading)

fn lie_of(seen: Sighting, places: [Place], compass: Compass) -> Lie {
  claim if result is :toward(heading) { compass.has(heading) }

  if places[seen.place].has_water_at(seen.from) { return :under_the_boat }
  spot = spot_seen(seen, places)
  if spot.is_within(arms_reach, seen.from) { return :close_by }
  :toward(compass.bearing(seen.from, spot))
}

fn whereabouts(seen: Sighting, places: [Place], compass: Compass) -> Text {
  name = places[seen.place].name
  match lie_of(seen, places, compass) {
    :under_the_boat => "on {name}"
    :close_by => "close by {name}"
    :toward(heading) => "with {name} to the {heading.words}"
  }
}

// The wording changes from step to step, so that the sheet doesn't drone.
fn arrival(seen: Sighting, places: [Place], compass: Compass, step: Int) -> Text {
  name = places[seen.place].name
  match (lie_of(seen, places, compass), step % 3) {
    (:toward(heading), 1) => "Look {heading.words} to see {name}."
    (:toward(heading), 2) => "To the {heading.words} you will spy {name}."
    else => "Stop {whereabouts(seen, places, compass)}."
  }
}
