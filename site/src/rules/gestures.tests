// Ways for other tests to work a sketch out, draw on it and name its places, with no page.
// Positions are in paces.
import ../drawing/layout { Layout, lay_out }
import ./ground { Ground }
import ./hunt { Hunt }
import ./pen { Gesture, Slip, Tool }
import ./place { Kind }
import ./point { Point }
import ./shapes { dots }
import ./sketch { Dot, Sketch }
import ./tags { retag }

pub fn hunt_for(sketch: Sketch) -> Hunt { Hunt(sketch, Ground(sketch.loops)) }

pub fn laid_out(sketch: Sketch) -> (Hunt, Layout) {
  ground = Ground(sketch.loops)
  hunt = Hunt(sketch, ground)
  layout = lay_out(hunt, sketch.marks, ground)
  (hunt, layout)
}

pub fn draw(sketch: Sketch, tool: Tool, corners: [(Int, Int)]) -> Sketch fails Slip {
  draw_dots(sketch, tool, dots(corners))
}

pub fn draw_dots(sketch: Sketch, tool: Tool, path: [Dot]) -> Sketch fails Slip {
  ground = Ground(sketch.loops)
  finish(Gesture { tool, dots: path }, sketch, ground, Hunt(sketch, ground))
}

pub fn finish(gesture: Gesture, sketch: Sketch, ground: Ground, hunt: Hunt) -> Sketch fails Slip {
  gesture.ink_in(
    sketch,
    ground,
    hunt,
    spots => lay_out(hunt, sketch.marks, ground).subjects_under(spots),
  )
}

// Types over the name of whichever place of this kind is nearest to a spot.
pub fn with_name(sketch: Sketch, kind: Kind, near: Point, name: Str) -> Sketch {
  ground = Ground(sketch.loops)
  places = Hunt(sketch, ground).places
  index = places.find_min_by(place => {
    (place.kind != kind, place.nearest_spot(near).squared_distance(near))
  }) else panic("there are places")

  expect places[index].kind == kind
  Sketch { ..sketch, tags: retag(sketch.tags, places, index, name, ground) }
}

pub fn names(sketch: Sketch, kind: Kind) -> List<Text> {
  hunt_for(sketch).places.filter(place => place.kind == kind).map(place => place.name)
}
