import test_tabs { BrowserTab, css, open_blank_tab, open_tab }
import ./hands {
  draw, draw_box, field, island_count, lines, open_sketch, position, rename, status, steps,
}
import ./rules/shapes { bed, dots, eastward, garden }
import ./rules/sketch { Sketch }
import ./rules/vector { Vector }

with test_tabs

const warning = "Keep out of the hatched ground."

// The garden, with a trail that goes "Walk 60 paces east."
fn open_walk() -> BrowserTab { open_sketch(Sketch { ..garden, stroke: dots(eastward) }) }

fn patch_count(tab: BrowserTab) -> Int { tab.count(css(".board .skull")) }

test "the keyboard can draw a fence, and a tap only gets advice" {
  set_time_limit(2m)
  tab = open_walk()
  draw(tab, "Keep out", [(30, 20)])
  expect status(tab).starts_with("A tap keeps nobody out.") and tab.is_disabled("Undo")
  tab.focus("Drawing board")
  for key in ["shift+up", "space", "shift+up", "shift+up", "space"] { tab.press(key) }
  expect position(tab, ".board .skull") == Vector { x: 500.0, y: 250.0 }
  tab.click("Undo")
  expect patch_count(tab) == 0 and island_count(tab) == 1
}

test "a patch is a landmark, which may have a look-alike, and keeps its name when they're joined" {
  set_time_limit(2m)
  tab = open_walk()
  draw_box(tab, "Keep out", 45, 38, 55, 42)
  tab.click("Names")
  first_name = field(1)
  expect tab.texts(css(".board .name")).has(tab.value(first_name))
  tab.type(first_name, "the flower bed")
  passing: List<Text> = ["Walk 60 paces east, passing the flower bed on your right."]
  expect steps(tab) == passing

  draw_box(tab, "Keep out", 60, 38, 64, 42)
  expect steps(tab) == ["Walk 60 paces east."] and patch_count(tab) == 2
  tab.click("Names")
  other = tab.value(field(2))
  expect tab.texts(css(".place small")) == [
    "Left out of the clues: it could be mistaken for {other}.",
    "Left out of the clues: it could be mistaken for the flower bed.",
  ]

  draw_box(tab, "Keep out", 53, 39, 62, 41)
  tab.reload()
  expect steps(tab) == passing and patch_count(tab) == 1
}

test "a step's warning is wherever the step is, and follows the patch's name until it's erased" {
  set_time_limit(2m)
  tab = open_walk()
  draw_box(tab, "Keep out", 45, 36, 55, 40)
  tab.click("Names")
  tab.type(field(1), "the flower bed")
  warned: List<Text> = [
    "Walk 60 paces east, right past the flower bed. Keep out of the flower bed!",
  ]
  expect steps(tab) == warned
  expect tab.texts(css(".notes .warning")) == ["Keep out of the flower bed!"]
  tab.click("Directions")
  expect tab.texts(css(".preview li")) == warned
  expect tab.has_text(css(".preview .small-print"), warning)
  tab.click("Play")
  expect tab.texts(css(".game li")) == warned
  tab.set_printing(true)
  expect tab.texts(css(".leaf li")) == warned
  tab.set_printing(false)

  tab.click("Draw")
  tab.click("Names")
  tab.type(field(1), "the roses")
  expect steps(tab) == ["Walk 60 paces east, right past the roses. Keep out of the roses!"]
  draw(tab, "Eraser", [(50, 39)])
  expect steps(tab) == ["Walk 60 paces east."]
}

test "a patch is on both maps, in their pictures and in Play, and in the small print" {
  set_time_limit(2m)
  tab = open_tab("/")
  before = steps(tab)
  tab.click("Directions")
  expect not tab.has_text(css(".preview .small-print"), warning)
  expect tab.count(css(".keep-out")) == 0

  tab.click("Draw")
  draw_box(tab, "Keep out", 42, 52, 50, 58)
  expect steps(tab) == before
  tab.click("Directions")
  expect tab.has_text(css(".preview .small-print"), warning)
  for screen in ["Map", "Answer"] {
    tab.click(screen)
    expect position(tab, ".preview .skull") == Vector { x: 460.0, y: 550.0 }
    tab.click("Save as SVG")
  }

  parts = [`id="hatch-1"`, `url(#hatch-1)`, `d="M420.0 520.0L500.0 520.0`, `class="skull"`]
  expect tab.downloads().map(file => parts.all(part => file.body.contains(part))) == [true, true]
  tab.click("Play")
  expect tab.count(css(".game .hatching path")) == 1 and tab.count(css(".game .skull")) == 1
}

test "on both maps, no letter of the island's name is on the hatching, or off the island" {
  set_time_limit(2m)
  tab = open_sketch(Sketch {
    ..garden,
    cordons: [bed(25, 25, 45, 45)],
    stroke: dots([(20, 50), (80, 50)]),
  })

  expect steps(tab) == ["Walk 60 paces east."]
  for screen in ["Map", "Answer"] {
    tab.click(screen)
    name = tab.bounding_box(css(".preview .name.island"))
    patch = tab.bounding_box(css(".preview .hatching"))
    pace = patch.width / 20.0
    (left, top) = (25.0 + (name.x - patch.x) / pace, 25.0 + (name.y - patch.y) / pace)
    (right, bottom) = (left + name.width / pace, top + name.height / pace)
    expect right < 24.5 or left > 45.5 or bottom < 24.5 or top > 45.5
    expect left > 10.0 and right < 90.0 and top > 10.0 and bottom < 60.0
  }
}

test "a fence blocks the trail and keeps the stroke, until it's rubbed out" {
  set_time_limit(2m)
  tab = open_walk()
  draw(tab, "Keep out", [(50, 12), (50, 58)])
  expect lines(tab, ".board .loose-stroke") == [dots(eastward).map(Vector.of)]
  tab.reload()
  for screen in ["Directions", "Play", "Draw"] {
    tab.click(screen)
    expect tab.has_text(
      css("main .snag"),
      "A Keep out patch blocks that trail. Draw a way round it.",
    )
  }

  draw(tab, "Eraser", [(50, 20)])
  expect patch_count(tab) == 0 and island_count(tab) == 1 and steps(tab) == ["Walk 60 paces east."]
  tab.click("Undo")
  expect patch_count(tab) == 1 and steps(tab).is_empty()
}

test "a stroke that starts or ends in a patch is refused, and the old trail stays" {
  set_time_limit(2m)
  tab = open_walk()
  draw_box(tab, "Keep out", 70, 45, 80, 55)
  draw(tab, "Trail", [(20, 50), (75, 50)])
  expect status(tab) == "That trail ends in a Keep out patch. End it outside."
  expect steps(tab) == ["Walk 60 paces east."]
  draw(tab, "Trail", [(75, 50), (20, 50)])
  expect status(tab) == "That trail starts in a Keep out patch. Start it outside."
  expect steps(tab) == ["Walk 60 paces east."]
}

test "ground that's ringed by fences is open, though no trail can leave it" {
  set_time_limit(2m)
  tab = open_sketch(garden)
  draw(tab, "Keep out", [(38, 25), (62, 25)])
  draw(tab, "Keep out", [(60, 23), (60, 47)])
  draw(tab, "Keep out", [(62, 45), (38, 45)])
  draw(tab, "Keep out", [(40, 47), (40, 23)])
  expect patch_count(tab) == 1
  rename(tab, 1, "the pen")

  draw(tab, "Trail", [(44, 35), (56, 35)])
  inside: List<Text> = ["Walk 12 paces east. Stop with the pen to the east."]
  expect steps(tab) == inside
  expect tab.texts(css(".notes .opening")) == ["Begin at the red flag, with the pen to the west."]

  draw(tab, "Trail", [(44, 35), (80, 35)])
  expect status(tab) == "A Keep out patch blocks that trail. Draw a way round it."
  expect steps(tab) == inside
}

test "a map that was saved before there were patches opens as it did then" {
  set_time_limit(2m)
  island = `[{"x":100000,"y":100000},{"x":900000,"y":100000},{"x":500000,"y":600000}]`
  stroke = `[{"x":300000,"y":200000},{"x":600000,"y":200000},{"x":500000,"y":450000}]`
  saved = `{"sketch":{"loops":[{"fill":"land","dots":`
    + island
    + `}],"stroke":`
    + stroke
    + `,"marks":[{"stamp":"hut","at":{"x":400000,"y":230000}}],"compass":"eight_points",`
    + `"roughness":6,"coast_seed":7,"name_seed":7,"tags":[]}}`
  tab = open_blank_tab()
  tab.store(:local, "treasure-map", saved)
  tab.visit("/")
  expect steps(tab) == [
    "Walk 29 paces east, passing Octopus Hut on your right.",
    "Walk 9 paces south.",
    "Walk 12 paces south-west.",
    "Walk 8 paces south.",
  ]

  expect tab.texts(css(".board .name")) == [
    "Octopus Hut", "Grumble Bay", "Seagull Bay", "Cape Mango", "Corlibo Point", "Cutlass Point",
    "Serpent Isle",
  ]

  tab.click("Directions")
  expect not tab.has_text(css(".preview .small-print"), warning)
}
