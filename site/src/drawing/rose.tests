import test_tabs { BrowserTab, css }
import ../hands { open_sketch, position }
import ../rules/ground { Ground }
import ../rules/hunt { Hunt }
import ../rules/point { Point }
import ../rules/shapes { at, box, disc, dots }
import ../rules/sketch { Roughness, Sketch }
import ../rules/tags { Tag }
import ../rules/vector { Vector }
import ./layout { Layout, lay_out }
import ./room { Frame }

fn laid_out(sketch: Sketch) -> (Hunt, Layout) {
  ground = Ground(sketch.loops)
  hunt = Hunt(sketch, ground)
  layout = lay_out(hunt, sketch.marks, ground)
  (hunt, layout)
}

// The island fills the sheet, so there's no room for the rose at sea.
fn pond_garden(pond: Point, roughness: Roughness) -> Sketch {
  Sketch {
    loops: [box(5, 5, 95, 65), disc(pond, 3, fill: :water)],
    stroke: dots([(15, 33), (30, 33), (30, 55)]),
    tags: [Tag { kind: :lake, at: pond, name: "the pond" }],
    roughness,
  }
}

fn is_off_pond(rose: Vector, pond: Point) -> Bool {
  Frame.square(rose, 67.0).shared_area(Frame.square(Vector.of(pond), 30.0)) == 0.0
}

fn are_apart(tab: BrowserTab, one: Str, other: Str) -> Bool {
  (a, b) = (tab.bounding_box(one), tab.bounding_box(other))
  a.x > b.x + b.width or b.x > a.x + a.width or a.y > b.y + b.height or b.y > a.y + a.height
}

test "on every screen, the rose is off the pond, its name and the trail" with test_tabs {
  set_time_limit(2m)
  tab = open_sketch(pond_garden(at(30, 25), 0))
  expect tab.texts(css(".notes li"))[0] == "Walk 15 paces east. Stop with the pond to the north."
  for screen in ["Draw", "Map", "Answer", "Play"] {
    tab.click(screen)
    expect is_off_pond(position(tab, "main .rose"), at(30, 25))
    var parts: List<Text> = [css("main .name", text: "the pond"), css("main .start")]
    if screen is "Draw" | "Answer" { parts.push(css("main .trail")) }
    expect parts.all(part => are_apart(tab, css("main .rose"), part))
  }
}

test "the rose is off a pond and its name, wherever that's carved" {
  set_time_limit(2m)
  (roughness, south) = (each(0, 6), each(9, 12, 16, 25, 35, 44, 54, 58, 61))
  for east in [9, 12, 16, 20, 30, 50, 70, 80, 84, 88, 91] {
    (_, layout) = laid_out(pond_garden(at(east, south), Roughness(roughness)))
    expect is_off_pond(layout.rose, at(east, south))
    for label in layout.labels.filter(label => label.kind == :lake) {
      expect label.frame.shared_area(Frame.square(layout.rose, 67.0)) == 0.0
    }
  }
}
