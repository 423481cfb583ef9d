import ../rules/doodles { doodle }
import ../rules/example { example }
import ../rules/shapes { at, bed, box, dots }
import ../rules/sketch { Sketch }

fn laid_out(sketch: Sketch) -> (Hunt, Layout) {
  ground = Ground(sketch.loops)
  hunt = Hunt(sketch, ground)
  layout = lay_out(hunt, sketch.marks, ground)
  (hunt, layout)
}

test "on the example, every place has its name, and no two names overlap" {
  (hunt, layout) = laid_out(example())
  expect layout.labels.size == hunt.places.size
  for i, label in layout.labels {
    expect layout.labels[..i].all(other => other.frame.shared_area(label.frame) == 0.0)
  }
}

test "however crowded the map is, each name in a clue is written on the sheet, by its place" {
  (hunt, layout) = laid_out(doodle(u32(each(0..15))))
  for i in hunt.clues.places_named() {
    place = hunt.places[i]
    label = layout.labels.first_where(label => label.lines.join(" ") == place.name)
      else panic("it's left out")
    expect label.frame == label.frame.on_sheet()
    expect label.frame.shared_area(Frame.around(place.spots.map(Vector.of), 40.0)) > 0.0
  }
}

test "a skull stands aside from the hut that its patch goes round" {
  half = each(1, 2, 3, 6)
  (_, layout) = laid_out(Sketch {
    loops: [box(10, 10, 90, 60)],
    marks: [Mark { stamp: :hut, at: at(50, 30) }],
    cordons: [bed(50 - half, 30 - half, 50 + half, 30 + half)],
  })

  [skull] = layout.skulls else panic("there's one patch")
  expect 24.0 < skull.distance(Vector { x: 500.0, y: 300.0 }) < 45.0
}

test "the compass rose moves out of a patch in the sea" {
  (_, before) = laid_out(example())
  (east, south) = (before.rose.point().x / 10_000, before.rose.point().y / 10_000)
  (_, after) =
    laid_out(Sketch { ..example(), cordons: [bed(east - 5, south - 5, east + 5, south + 5)] })
  expect after.rose.distance(before.rose) > 120.0
}

test "a leg's number goes on the side that's away from a patch" {
  (top, bottom) = each((20, 34), (36, 50))
  (_, layout) = laid_out(Sketch {
    loops: [box(10, 10, 90, 60)],
    cordons: [bed(30, top, 70, bottom)],
    stroke: dots([(20, 35), (80, 35)]),
  })

  expect (layout.numbers[0].y > 350.0) == (bottom < 35)
}
