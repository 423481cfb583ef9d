// Reads the written hints as a hunter would, by pacing out the orders and looking around.
import random
import ./chart { Cell }
import ./compass { Compass }
import ./doodles { doodle, hedgerows, lakeland, near, scrawl }
import ./gestures { hunt_for }
import ./hunt { Hunt }
import ./place { Place }
import ./shapes { follow, is_crossed, is_inside }
import ./sketch { Sketch }
import ./vector { Vector, resample }

const four_points: List<Text> = ["north", "east", "south", "west"]
const diagonals: List<Text> = ["north-east", "south-east", "south-west", "north-west"]

// Pacing by trigonometry is this far from the map's whole numbers at most. A pace is 10.
const slack = 0.05

test "every written side and bearing is true, on every heading and with either compass" {
  set_time_limit(2m)
  compass = each(Compass.four_points, Compass.eight_points)
  var met = Wordings {}
  for seed in 300..500 {
    check_hints(Sketch { ..doodle(u32(seed)), compass }, edit met)
  }

  // Both sides came up on each heading, and four wordings of each bearing and two of "close by".
  expect met.sides.size == 2 * points_of(compass).size
  expect met.sights.size == 4 * points_of(compass).size + 2
}

test "a hint puts hunters on a lake just when the map does, among islets and their own ponds" {
  set_time_limit(2m)
  var met = Wordings {}
  for seed in 0..200 { check_hints(lakeland(u32(seed)), edit met) }
  expect met.afloat.size == 3 and met.afloat.all((_, times) => times >= 10)
}

test "a leg between two dabs that touch goes through their landmark, and has it on neither side" {
  set_time_limit(2m)
  var met = Wordings {}
  for seed in 0..150 { check_hints(hedgerows(u32(seed)), edit met) }
  expect met.crossings >= 50 and met.sides.size == 16
}

test "hints about Keep out patches are as true, and none sends the hunters through one" {
  set_time_limit(2m)
  var rng = random.new(1), met = Wordings {}, mentions = 0
  for seed in 500..560 {
    plain = Sketch { ..doodle(u32(seed)), marks: [] }
    cordons = List.filled_by(2, _ => {
      center = near(edit rng, Vector.of(plain.stroke[rng.below(plain.stroke.size)]), 60.0)
      scrawl(edit rng, center, 30.0)
    })

    sketch = Sketch { ..plain, cordons }
    hunt = hunt_for(sketch)
    directions = hunt.directions() else continue
    check_hints(sketch, edit met)
    for patch in hunt.places.filter(place => place.kind == :keep_out) {
      mentions += directions.steps.count(step => step.hint.contains(patch.name))
      expect not directions.steps.any(step => step.hint.contains("through {patch.name}"))
    }
  }

  expect mentions >= 40
}

// What's been read so far, without the places' names.
data Wordings {
  sides: Set<Text> = Set(),
  sights: Set<Text> = Set(),
  afloat: Map<Text, Int> = Map(),
  crossings: Int = 0,
}

fn points_of(compass: Compass) -> List<Text> {
  if compass == :four_points { four_points } else { four_points + diagonals }
}

fn check_hints(sketch: Sketch, edit met: Wordings) {
  hunt = hunt_for(sketch)
  points = points_of(sketch.compass)
  trail = hunt.trail() else panic("every doodle ends on an island")
  directions = hunt.directions() else panic("there's a trail")

  var here = Vector.of(trail.start)
  if directions.opening.cut(',').1 is some(sight)
      and not check_afloat(
        directions.opening,
        "Begin aboard the ship, on *.",
        here,
        here,
        hunt,
        edit met,
      ) {
    met.sights.add(check_sight(sight, here, points, hunt.places))
  }

  for step in directions.steps {
    stop = follow(here, [step.order])
    (on_the_way, some(sight)) = step.hint.cut('.') else panic("an order is a sentence")
    if not sight.is_empty() and not check_afloat(sight, " Stop on *.", stop, stop, hunt, edit met) {
      met.sights.add(check_sight(sight, stop, points, hunt.places))
    }

    if on_the_way.ends_with("go ashore") { expect hunt.coast.is_land(Cell.under(stop.point())) }
    passing = on_the_way.replace(", and go ashore", "")
    if not passing.is_empty()
        and not check_afloat(passing, ", across *", here, stop, hunt, edit met)
        and not check_crossing(passing, here, stop, hunt.places, edit met)
        and check_passing(passing, here, stop, hunt.places) is some(side) {
      met.sides.add("{step.order.words().list()[3]} {side}")
    }

    here = stop
  }
}

// A text has this wording just if it names a lake that the hunters are on, anywhere from one spot
// to the other. Returns whether they are.
fn check_afloat(
  text: Str,
  wording: Str,
  from: Vector,
  to: Vector,
  hunt: Hunt,
  edit met: Wordings,
) -> Bool {
  place = named_in(text, hunt.places)
  edges = if place.kind == :lake {
    edges_of(place, hunt.shores.map(shore => shore.points))
  } else {
    []
  }

  is_afloat = is_inside(edges, from) or is_crossed(edges, from, to)
  expect (text.replace(place.name, "*") == wording) == is_afloat
  if is_afloat { met.afloat.get_or_insert(wording, 0) += 1 }
  if is_afloat and from == to { check_unmistakable(place, from, hunt.places) }
  is_afloat
}

// Of the lines that are drawn, the lake's own and those that are just one deeper inside it.
fn edges_of(lake: Place, lines: [List<Vector>]) -> List<List<Vector>> {
  own = lines.first_where(line => line[0].point() == lake.spots[0]) else panic("a lake is drawn")
  [own] + lines.filter(line => {
    line != own and is_inside([own], line[0]) and depth(line, lines) == depth(own, lines) + 1
  })
}

fn depth(line: List<Vector>, lines: [List<Vector>]) -> Int {
  lines.count(other => other != line and is_inside([other], line[0]))
}

// Returns whether the way goes between two touching dabs of the landmark that the text names.
fn check_crossing(
  text: Str,
  from: Vector,
  to: Vector,
  places: [Place],
  edit met: Wordings,
) -> Bool {
  place = named_in(text, places)
  dabs = if place.kind is :stamped(_) { place.spots.map(Vector.of) } else { [] }
  is_crossing =
    dabs.any(a => dabs.any(b => a.distance(b) <= 45.0 and is_crossed([[a, b]], from, to)))
  if is_crossing {
    expect text == ", through {place.name}"
    met.crossings += 1
  }

  is_crossing
}

// Returns the wording, without the place's name.
fn check_sight(text: Str, here: Vector, points: [Text], places: [Place]) -> Text {
  place = named_in(text, places)
  wording = text.replace(place.name, "*")
  looks = shortest_looks([here], place)
  check_unmistakable(place, here, places)
  if wording.ends_with(" close by *.") {
    expect looks.all(look => look.length() <= 20.0 + slack)
    return wording
  }

  [point] = points.filter(word => wording.replace(".", " ").contains(" {word} "))
    else panic("a bearing is one point of the chosen compass")
  toward = follow(Vector {}, ["Walk 1 pace {point}"]).unit()
  widest = (180.0 / F64(points.size) + 0.2).to_radians()
  expect looks.any(
    look => look.length() <= 80.0 + slack and look.unit().dot(toward) >= widest.cos()
  )
  wording
}

// Returns the side, if the text gives one.
fn check_passing(text: Str, from: Vector, to: Vector, places: [Place]) -> Text? {
  place = named_in(text, places)
  looks = shortest_looks(resample([from, to], 10.0), place)
  side = text.strip_prefix(", passing {place.name} on your ") else {
    expect text == ", through {place.name}" or text == ", right past {place.name}"
    expect looks.all(look => look.length() <= 10.0 + slack)
    return none
  }

  expect looks.any(look => {
    clockwise = (degrees_from_north(look) - degrees_from_north(to - from)).floor_mod(360.0)
    look.length() <= 50.0 + slack and side == if clockwise < 180.0 { "right" } else { "left" }
  })

  "{side}"
}

fn check_unmistakable(place: Place, here: Vector, places: [Place]) {
  for other in places.filter(other => other.kind == place.kind and other != place) {
    expect other.spots.all(spot => Vector.of(spot).distance(here) > 120.0 - slack)
  }
}

fn named_in(text: Str, places: [Place]) -> Place {
  places.filter(place => text.contains(" {place.name}")).max_by(place => place.name.size)
    else panic("a hint names a place")
}

// From these standpoints to the place, where they're nearest. There's more than one in a tie.
fn shortest_looks(standpoints: [Vector], place: Place) -> List<Vector> {
  looks = standpoints.flat_map(here => place.spots.map(spot => Vector.of(spot) - here))
  var shortest = F64.infinity()
  for look in looks { shortest = min(shortest, look.length()) }
  looks.filter(look => look.length() <= shortest + slack / 2.0)
}

fn degrees_from_north(look: Vector) -> F64 { look.x.atan2(-look.y).to_degrees() }
