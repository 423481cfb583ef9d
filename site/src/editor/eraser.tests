import test_tabs { BrowserTab, css }
import ../hands { island_count, open_sketch, position, tap_eraser }
import ../rules/shapes { at, bed, box, dots }
import ../rules/sketch { Mark, Sketch }
import ../rules/tags { Tag }
import ../rules/vector { Vector }

with test_tabs

const garden = Sketch { loops: [box(10, 10, 90, 60)], roughness: 0 }

fn counts(tab: BrowserTab, parts: [Str]) -> List<Int> {
  parts.map(part => tab.count(css(".board {part}")))
}

test "a tap on the flag or a step's number takes the trail, and one on bare land the island" {
  set_time_limit(2m)
  marks = [Mark { stamp: :hut, at: at(50, 20) }]
  tab = open_sketch(Sketch { ..garden, marks, stroke: dots([(20, 35), (80, 35)]) })
  for (east, south) in [(21.0, 32.5), (50.0, 37.0)] {
    tap_eraser(tab, east, south)
    expect counts(tab, [".trail", ".hut", ".name.island"]) == [0, 1, 1]
    tab.click("Undo")
    expect counts(tab, [".trail"]) == [1]
  }

  tap_eraser(tab, 70.0, 50.0)
  expect island_count(tab) == 0
}

test "a tap on a skull that stands beside its patch takes the patch and its name" {
  set_time_limit(2m)
  tab = open_sketch(Sketch {
    ..garden,
    marks: [Mark { stamp: :hut, at: at(50, 37) }],
    cordons: [bed(49, 36, 51, 38)],
    tags: [Tag { kind: :keep_out, at: at(49, 36), name: "the shed" }],
  })

  expect position(tab, ".board .skull").distance(Vector { x: 500.0, y: 338.0 }) < 1.0
  expect tab.texts(css(".board .name")).has("the shed")
  tap_eraser(tab, 50.0, 33.8)
  expect counts(tab, [".skull", ".hut", ".name.island"]) == [0, 1, 1]
  expect tab.stored(:local, "treasure-map") is some(saved) and not saved.contains("the shed")
}
