import test_tabs { BrowserTab, css }
import ../hands {
  draw, draw_box, island_count, open_sketch, position, rename, rub_eraser, status, steps,
  tap_eraser,
}
import ../rules/gestures { draw_dots }
import ../rules/shapes { at, bed, dots, eastward, garden }
import ../rules/sketch { Dot, Mark, Sketch, Stamp, nearest_dot }
import ../rules/tags { Tag }
import ../rules/vector { Vector }

with test_tabs

fn counts(tab: BrowserTab, parts: [Str]) -> List<Int> {
  parts.map(part => tab.count(css(".board {part}")))
}

test "a tap on the flag or a step's number takes the trail, and one on bare land the island" {
  set_time_limit(2m)
  marks = [Mark { stamp: :hut, at: at(50, 20) }]
  tab = open_sketch(Sketch { ..garden, marks, stroke: dots(eastward) })
  for (east, south) in [(21.0, 32.5), (50.0, 37.0)] {
    tap_eraser(tab, east, south)
    expect counts(tab, [".trail", ".hut", ".name.island"]) == [0, 1, 1]
    tab.click("Undo")
    expect counts(tab, [".trail"]) == [1]
  }

  tap_eraser(tab, 70.0, 50.0)
  expect island_count(tab) == 0
}

test "a tap on a skull that stands beside its patch takes the patch and its name" {
  set_time_limit(2m)
  tab = open_sketch(Sketch {
    ..garden,
    marks: [Mark { stamp: :hut, at: at(50, 37) }],
    cordons: [bed(49, 36, 51, 38)],
    tags: [Tag { kind: :keep_out, at: at(49, 36), name: "the shed" }],
  })

  expect position(tab, ".board .skull").distance(Vector { x: 500.0, y: 338.0 }) < 1.0
  expect tab.texts(css(".board .name")).has("the shed")
  tap_eraser(tab, 50.0, 33.8)
  expect counts(tab, [".skull", ".hut", ".name.island"]) == [0, 1, 1]
  expect tab.stored(:local, "treasure-map") is some(saved) and not saved.contains("the shed")
}

// The corners of each match as the browser has drawn it, or of the top `part` of each.
fn corners_of(tab: BrowserTab, selector: Str, part: F64 = 1.0) -> List<List<Dot>> {
  land = tab.bounding_box(css(".board .land"))
  scale = 800.0 / land.width
  tab.bounding_boxes(css(".board {selector}")).map(found => {
    corner = Vector { x: found.x - land.x, y: found.y - land.y } * scale + 100.0
    size = Vector { x: found.width, y: found.height * part } * scale
    [(0.03, 0.03), (0.97, 0.03), (0.03, 0.97), (0.97, 0.97)].map(((east, south)) => {
      nearest_dot((corner + Vector { x: size.x * east, y: size.y * south }).point())
    })
  })
}

test "a tap anywhere on a picture takes what it's a picture of, and nothing else" {
  set_time_limit(2m)
  is_afloat = each(false, true)

  // The patches are small, and each goes round a hut, so that their skulls stand aside.
  marks = Stamp.all.map(stamp => Mark {
    stamp,
    at: at(15 + 8 * Int(stamp), if stamp.is_afloat { 64 } else { 54 }),
  })

  sketch = Sketch {
    ..garden,
    marks: [Mark { stamp: :hut, at: at(40, 18) }, Mark { stamp: :hut, at: at(70, 18) }] + marks,
    cordons: [bed(39, 17, 41, 19), bed(69, 17, 71, 19)],
    stroke: dots([(20, if is_afloat { 7 } else { 25 }), (20, 40), (60, 40), (70, 30)]),
  }

  tab = open_sketch(sketch)

  // Below its cloth, the flag is only a pole.
  start = if is_afloat {
    corners_of(tab, ".ship path")
  } else {
    corners_of(tab, ".flag", part: 0.5)
  }

  for dot in (start + corners_of(tab, ".chest") + corners_of(tab, ".leg-number")).flatten() {
    expect draw_dots(sketch, :eraser, [dot]) == Sketch { ..sketch, stroke: [] }
  }

  for i, skull in corners_of(tab, ".skull") {
    for dot in skull.filter(
      corner => sketch.marks.all(mark => not mark.at.is_within(17_000, corner))
    ) {
      expect draw_dots(sketch, :eraser, [dot])
        == Sketch { ..sketch, cordons: [sketch.cordons[1 - i]] }
    }
  }

  for mark in marks {
    rest = sketch.marks.filter(other => other != mark)
    for dot in corners_of(tab, ".mark.{mark.stamp.name}").last() else panic("it's drawn") {
      expect draw_dots(sketch, :eraser, [dot]) == Sketch { ..sketch, marks: rest }
    }
  }
}

test "lettering counts as bare land" {
  set_time_limit(2m)
  tab = open_sketch(garden)
  name = position(tab, ".board .name.island")
  tap_eraser(tab, name.x / 10.0, name.y / 10.0)
  expect island_count(tab) == 0
}

test "where pictures overlap, a landmark goes first, then the trail, and then a patch" {
  // The flag flies over a hut, and over a patch that has its skull in the middle.
  patched = Sketch { ..garden, cordons: [bed(21, 31, 23, 33)] }
  full = Sketch { ..patched, marks: [Mark { stamp: :hut, at: at(22, 32) }], stroke: dots(eastward) }

  once = draw_dots(full, :eraser, [at(22, 32)])
  expect once == Sketch { ..full, marks: [] }
  expect draw_dots(once, :eraser, [at(22, 32)]) == patched
  expect draw_dots(patched, :eraser, [at(22, 32)]) == garden
}

test "the edge of a landmark's picture goes after the trail and a patch, and before the island" {
  set_time_limit(2m)
  tab = open_sketch(garden)
  draw(tab, "Trail", eastward)
  draw(tab, "Hills", [(30, 35)])
  rename(tab, 1, "the mound")
  expect steps(tab) == ["Walk 60 paces east, through the mound."]

  parts: [Str] = [".trail", ".skull", ".hills", ".name.island"]
  tap_eraser(tab, 32.0, 35.0)
  expect counts(tab, parts) == [0, 0, 1, 1]
  draw_box(tab, "Keep out", 25, 25, 45, 45)
  expect counts(tab, parts) == [0, 1, 1, 1]
  tap_eraser(tab, 32.0, 35.0)
  expect counts(tab, parts) == [0, 0, 1, 1]
  tap_eraser(tab, 32.0, 35.0)
  expect counts(tab, parts) == [0, 0, 0, 1]
}

test "a rub across the flag takes the trail, and one across bare land takes nothing" {
  set_time_limit(2m)
  tab = open_sketch(garden)
  draw(tab, "Trail", eastward)
  across = [(18.0, 32.5), (26.0, 32.5)]
  rub_eraser(tab, across)
  expect counts(tab, [".trail", ".name.island"]) == [0, 1]

  saved = tab.stored(:local, "treasure-map")
  rub_eraser(tab, across)
  expect status(tab) == "There's nothing there to rub out."
  expect tab.stored(:local, "treasure-map") == saved
}
