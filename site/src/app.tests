import test_tabs { css, open_tab }
import ./hands { blank_map, draw, draw_box, one_island, orders, position, rename }
import ./rules/shapes { eastward }

with test_tabs

test "the hunters' map has the start and every name, and nothing that gives the chest away" {
  set_time_limit(2m)
  tab = open_tab("/")
  tab.click("Answer")
  names = tab.texts(css(".preview .name"))
  expect [".leg", ".leg-number", ".chest"].map(part => tab.count(css(".preview {part}")))
    == [9, 9, 1]
  start = position(tab, ".preview .start")

  tab.click("Map")
  expect [".leg", ".leg-number", ".chest"].all(part => tab.count(css(".preview {part}")) == 0)
  expect tab.texts(css(".preview .name")) == names and position(tab, ".preview .start") == start
  expect tab.texts(css(".preview .scale")) == ["0", "5", "10", "15", "20"]
}

test "the rose and the scale agree with the directions" {
  set_time_limit(2m)
  tab = open_tab("/")
  for (letter, axis, sign) in [
    ("N", "y", -1.0), ("E", "x", 1.0), ("S", "y", 1.0), ("W", "x", -1.0),
  ] {
    offset = tab.attribute(css(".board .rose text", text: letter), axis)?.to_float() else 0.0
    expect offset * sign > 40.0
  }

  // A pace is 10 of the picture's units.
  expect tab.attribute(css(".board .scale", text: "20"), "x")?.to_float() == 200.0
}

test "the directions sheet adds up the paces on foot and by boat" {
  set_time_limit(2m)
  tab = one_island()
  draw(tab, "Trail", [(20, 30), (70, 30), (70, 50)])
  tab.click("Directions")
  expect tab.texts(css(".preview .tally")) == ["The way to the chest: 70 paces on foot"]

  tab.click("Draw")
  draw(tab, "Trail", [(50, 3), (50, 40)])
  expect orders(tab) == ["Row 8 paces south", "Walk 29 paces south"]
  tab.click("Directions")
  expect tab.texts(css(".preview .tally"))
    == ["The way to the chest: 29 paces on foot and 8 by boat"]
  expect tab.has_text(css(".preview .opening"), "Begin aboard the ship")
  tab.click("Map")
  expect tab.count(css(".preview .ship")) == 1
}

test "the example in README.md has the directions that are shown there" {
  set_time_limit(2m)
  tab = blank_map()
  tab.type("Ragged coasts", "0")
  draw_box(tab, "Island", 10, 10, 90, 60)
  draw(tab, "Trail", eastward)
  draw_box(tab, "Water", 40, 25, 60, 45)
  draw_box(tab, "Keep out", 66, 33, 70, 37)
  rename(tab, 1, "the flower bed")
  rename(tab, tab.count(css(".place")), "the pond")

  tab.click("Directions")
  expect tab.texts(css(".preview .tally"))
    == ["The way to the chest: 42 paces on foot and 22 by boat"]
  expect tab.texts(css(".preview .opening")) == ["Begin at the red flag."]
  expect tab.texts(css(".preview li")) == [
    "Walk 19 paces east. Stop close by the pond.",
    "Row 22 paces east, and go ashore. Look east to see the flower bed.",
    "Walk 2 paces east. To the west you will spy the pond.",
    "Walk 7 paces south-east. Stop with the flower bed to the north. Keep out of the flower bed!",
    "Walk 7 paces north-east. Look west to see the flower bed. Keep out of the flower bed!",
    "Walk 7 paces east.",
  ]
}

test "the printout is the three sheets, with the trail on only the last" {
  set_time_limit(2m)
  tab = open_tab("/")
  expected = orders(tab)
  expect not tab.is_visible(css(".printout"))
  tab.set_printing(true)
  expect tab.count(css(".leaf")) == 3
  expect tab.is_visible(css(".printout")) and not tab.is_visible("Treasure Map Ink")
  expect tab.texts(css(".leaf .order")) == expected
  expect tab.count(css(".hunters .chest")) == 0 and tab.count(css(".answer .chest")) == 1
}

test "without a trail, there's only the map to print" {
  set_time_limit(2m)
  tab = one_island()
  tab.click("Directions")
  expect tab.has_text(css(".preview"), "There's no trail yet.") and tab.is_visible("Print the map")
  tab.set_printing(true)
  expect tab.count(css(".leaf")) == 1
}

test "each map is saved under its own name, and only the answer has the chest in it" {
  set_time_limit(2m)
  tab = open_tab("/")
  for screen in ["Map", "Answer"] {
    tab.click(screen)
    tab.click("Save as SVG")
  }

  files = tab.downloads()
  expect files.map(file => file.name) == ["treasure-map.svg", "answer-map.svg"]
  expect files.all(file => file.body.starts_with(`<svg xmlns="http://www.w3.org/2000/svg"`))
  expect files.map(file => file.body.contains(`class="chest"`)) == [false, true]
}

test "every screen fits a phone" {
  set_time_limit(2m)
  tab = open_tab("/")
  tab.resize(360, 740)
  for name in ["Map", "Directions", "Answer", "Play", "Draw", "Names"] {
    tab.click(name)
    expect not tab.overflows_horizontally(css("html"))
  }
}

test "random clicking and typing breaks nothing" {
  set_time_limit(3m)
  open_tab("/").run_random_steps(60)
}
