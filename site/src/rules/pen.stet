// What a movement of the pen does to the sketch.
import ./chart { Cell, Rectangle }
import ./cordon { Cordon }
import ./detour { plot_around }
import ./ground { Ground }
import ./hunt { Hunt }
import ./place { Place }
import ./point { Point, pace }
import ./redrawing { After, Before, drop_patch_tags, with_tags_moved }
import ./route { Snag, forms_of }
import ./sketch { Dot, Loop, Mark, Sketch, Stamp, nearest_dot }
import ./vector { Vector, resample }

pub type Tool = island | water | stamp(Stamp) | keep_out | trail | eraser

// Why a gesture left no ink.
pub type Slip =
  | no_new_land
  | no_land_covered
  | needs_land
  | needs_water
  | no_room
  | only_a_tap
  | nothing_to_erase
  | bad_trail(Snag)

// What a picture on the map stands for. A patch is given by its position in the list of places.
pub type Subject = landmark(Mark) | trail | patch(Int)

const dab_spacing = 22 * pace / 10
const eraser_reach = 17 * pace / 10

// This is in cells, and is further than the tide ever bites.
const wreck_reach = 24

// From when the pen goes down until it's lifted.
pub data Gesture { tool: Tool, dots: List<Dot> } where not dots.is_empty()

pub fn Gesture.move_to(edit self, dot: Dot) {
  if not dot.is_within(pace / 2, @dots[@dots.size - 1]) { @dots.push(dot) }
}

// A quick hand leaves gaps between its dots, which this fills.
fn Gesture.path(self) -> List<Dot> {
  resample(@dots.map(Vector.of), 4.0).map(at => nearest_dot(at.point()))
}

// `ground` and `hunt` are what the sketch has become, and so what the person was looking at.
// `pictured` says what has its picture under any of some spots.
pub fn Gesture.ink_in(
  self,
  sketch: Sketch,
  ground: Ground,
  hunt: Hunt,
  pictured: fn([Point]) -> List<Subject>,
) -> Sketch fails Slip {
  match @tool {
    :island =>
      with_loop(sketch, ground, hunt, Loop { fill: :land, dots: @dots }) else fail Slip.no_new_land
    :water => with_loop(sketch, ground, hunt, Loop { fill: :water, dots: @dots })
      else fail Slip.no_land_covered
    :stamp(stamp) =>
      with_marks(sketch, ground, hunt, sketch.marks + @dabs(stamp, sketch, ground, hunt))
    :keep_out => @rope_off(sketch)
    :trail => @lay_trail(sketch, ground, hunt)
    :eraser => @erase(sketch, ground, hunt, pictured)
  }
}

// This is none if the loop would change nothing. Landmarks go if they're drowned or stranded.
fn with_loop(sketch: Sketch, ground: Ground, hunt: Hunt, outline: Loop) -> Sketch? {
  loops = sketch.loops + [outline]
  after = Ground(loops)
  if after.chart == ground.chart { return none }
  marks =
    sketch.marks.filter(mark => after.chart.is_land(Cell.under(mark.at)) != mark.stamp.is_afloat)
  redrawn = Sketch { ..sketch, loops, marks }
  with_tags_moved(Before { ground, places: hunt.places }, After { ground: after, sketch: redrawn })
}

fn with_marks(sketch: Sketch, ground: Ground, hunt: Hunt, marks: [Mark]) -> Sketch {
  redrawn = Sketch { ..sketch, marks }
  with_tags_moved(Before { ground, places: hunt.places }, After { ground, sketch: redrawn })
}

// The marks that this gesture adds. A stamp that doesn't spread is put down where the pen lifts.
pub fn Gesture.dabs(self, stamp: Stamp, sketch: Sketch, ground: Ground, hunt: Hunt) -> List<Mark>
    fails Slip {
  path = if stamp.spreads { @path() } else { [@dots[@dots.size - 1]] }
  spots = path.filter_map(dot => spot_for(stamp, dot, ground, hunt))
  if spots.is_empty() {
    fail if stamp.is_afloat { Slip.needs_water } else { Slip.needs_land }
  }

  var added = List<Mark>()
  for spot in spots {
    if is_near(spot, sketch.marks) or is_near(spot, added) { continue }
    added.push(Mark { stamp, at: spot })
  }

  if added.is_empty() { fail Slip.no_room }
  added
}

fn is_near(spot: Point, marks: [Mark]) -> Bool {
  marks.any(mark => mark.at.is_within(dab_spacing, spot))
}

// A mark has to suit the coast that's on show. Roughening spares a mark, so it also has to suit the
// coast that was sketched, and moves if it doesn't.
fn spot_for(stamp: Stamp, dot: Dot, ground: Ground, hunt: Hunt) -> Dot? {
  cell = Cell.under(dot)
  if hunt.coast.is_land(cell) == stamp.is_afloat { return none }
  if not stamp.is_afloat { return try ground.firm_spot(dot, 6, 7.0) }
  if not ground.chart.is_land(cell) { return dot }

  water = Rectangle.around(cell, wreck_reach).cells().filter(near => not ground.chart.is_land(near))
  nearest = water.min_by(near => near.center().squared_distance(dot)) else panic("the sea is near")
  nearest_dot(nearest.center())
}

fn Gesture.rope_off(self, sketch: Sketch) -> Sketch fails Slip {
  if @dots.size < 2 { fail Slip.only_a_tap }
  Sketch { ..sketch, cordons: sketch.cordons + [Cordon { dots: @dots }] }
}

// A stroke that begins on the X carries the trail on from there. Any other replaces it.
fn Gesture.lay_trail(self, sketch: Sketch, ground: Ground, hunt: Hunt) -> Sketch fails Slip {
  carries_on = hunt.trail() is some(trail) and trail.chest.is_within(2 * pace, @dots[0])
  if not carries_on { return with_stroke(sketch, [@dots], ground) }
  if @dots.size == 1 { return sketch }

  joined = forms_of(sketch.stroke, ground).map(form => form.map(nearest_dot) + @dots[1..])
  with_stroke(sketch, joined, ground)
}

// Takes the first of these strokes that makes a trail, or says why the last one doesn't.
fn with_stroke(sketch: Sketch, choices: [List<Dot>], ground: Ground) -> Sketch fails Slip {
  var last_snag = Snag.not_drawn
  for stroke in choices {
    _ = plot_around(sketch.cordons, stroke, ground, sketch.compass) catch snag {
      last_snag = snag
      continue
    }

    return Sketch { ..sketch, stroke }
  }

  fail Slip.bad_trail(last_snag)
}

// The eraser takes only the first of these layers that it touches, so that clearing a wood doesn't
// take the trail through it. A landmark's picture can go further from its middle than the eraser
// reaches. That edge comes after the trail and the patches, which may be under it, but it isn't
// bare land.
type Layer = landmark_middles | trail | patches | landmark_edges | bare_land

fn Gesture.erase(
  self,
  sketch: Sketch,
  ground: Ground,
  hunt: Hunt,
  pictured: fn([Point]) -> List<Subject>,
) -> Sketch fails Slip {
  path = @path()
  touched = pictured(path)
  for layer in Layer.all {
    erased = match layer {
      :landmark_middles => without_marks(sketch, ground, hunt, mark => is_rubbed(mark.at, path))
      :trail => without_trail(sketch, hunt, path, touched)
      :patches => without_patches(sketch, hunt, path, touched)
      :landmark_edges => without_marks(sketch, ground, hunt, mark => touched.has(:landmark(mark)))
      :bare_land => if @dots is [tap] { without_island(sketch, ground, hunt, tap) } else { none }
    }

    return erased else continue
  }

  fail Slip.nothing_to_erase
}

// Each `without_` function returns none if the eraser touches nothing in its layer.

fn without_marks(sketch: Sketch, ground: Ground, hunt: Hunt, goes: fn(Mark) -> Bool) -> Sketch? {
  marks = sketch.marks.filter(mark => not goes(mark))
  if marks.size < sketch.marks.size { with_marks(sketch, ground, hunt, marks) } else { none }
}

fn without_trail(sketch: Sketch, hunt: Hunt, path: [Point], touched: [Subject]) -> Sketch? {
  goes = touched.has(:trail) or trail_on_show(sketch, hunt).any(spot => is_rubbed(spot, path))
  if goes { Sketch { ..sketch, stroke: [] } } else { none }
}

fn without_patches(sketch: Sketch, hunt: Hunt, path: [Point], touched: [Subject]) -> Sketch? {
  var patches = List<Place>()
  for index, place in hunt.places {
    if touched.has(:patch(index)) or is_rubbed_patch(place, path) { patches.push(place) }
  }

  if patches.is_empty() { return none }
  Sketch {
    ..sketch,
    cordons: sketch.cordons.filter(cordon => not patches.any(patch => patch.cordons.has(cordon))),
    tags: drop_patch_tags(sketch.tags, patches),
  }
}

fn without_island(sketch: Sketch, ground: Ground, hunt: Hunt, tap: Dot) -> Sketch? {
  if not hunt.coast.is_land(Cell.under(tap)) { return none }
  with_loop(sketch, ground, hunt, Loop { fill: :flood, dots: [try ground.firm_spot(tap, 6, 1.0)] })
}

fn is_rubbed(spot: Point, path: [Point]) -> Bool {
  path.any(dot => dot.is_within(eraser_reach, spot))
}

fn is_rubbed_patch(place: Place, path: [Point]) -> Bool {
  place.kind == :keep_out
    and (place.bars(path[0]) or place.spots.any(spot => is_rubbed(spot, path)))
}

// A stroke that couldn't be made into a trail is shown as it was drawn.
fn trail_on_show(sketch: Sketch, hunt: Hunt) -> List<Point> {
  corners = match hunt.trail() {
    some(trail) => ([trail.start] + trail.legs.map(leg => leg.to())).map(Vector.of)
    none => sketch.stroke.map(Vector.of)
  }

  resample(corners, 5.0).map(spot => spot.point())
}
