import ../rules/doodles { doodle }
import ../rules/example { example }
import ../rules/sketch { Sketch }

fn laid_out(sketch: Sketch) -> (Hunt, Layout) {
  ground = Ground(sketch.loops)
  hunt = Hunt(sketch, ground)
  layout = lay_out(hunt, sketch.marks, ground)
  (hunt, layout)
}

test "on the example, every place has its name, and no two names overlap" {
  (hunt, layout) = laid_out(example())
  expect layout.labels.size == hunt.places.size
  for i, label in layout.labels {
    expect layout.labels[..i].all(other => other.frame.shared_area(label.frame) == 0.0)
  }
}

test "however crowded the map is, each name in a clue is written on the sheet, by its place" {
  (hunt, layout) = laid_out(doodle(u32(each(0..15))))
  for i in hunt.clues.places_named() {
    place = hunt.places[i]
    label = layout.labels.first_where(label => label.lines.join(" ") == place.name)
      else panic("it's left out")
    expect label.frame == label.frame.on_sheet()
    expect label.frame.shared_area(Frame.around(place.spots.map(Vector.of), 40.0)) > 0.0
  }
}
