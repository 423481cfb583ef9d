import test_tabs { css, open_tab }
import ../hands { begin, blank_map, draw, island_count, one_island, point_to, position, status }
import ../rules/vector { Vector }

with test_tabs

test "an island, a hut and a trail appear where they're drawn" {
  set_time_limit(2m)
  tab = blank_map()
  expect island_count(tab) == 0 and tab.count(css(".invitation")) == 1
  draw(tab, "Island", [(10, 10), (90, 10), (90, 60), (10, 60)])
  expect island_count(tab) == 1 and tab.count(css(".invitation")) == 0

  draw(tab, "Hut", [(30, 25)])
  expect position(tab, ".board .hut").distance(Vector { x: 300.0, y: 250.0 }) < 2.0
  draw(tab, "Trail", [(20, 30), (70, 30), (70, 50)])
  expect position(tab, ".board .start").distance(Vector { x: 200.0, y: 300.0 }) < 2.0
  expect position(tab, ".board .chest").distance(Vector { x: 700.0, y: 500.0 }) < 2.0
  expect tab.texts(css(".board .leg-number")) == ["1", "2"]
}

test "a trail that ends at sea is refused, and the old one stays" {
  set_time_limit(2m)
  tab = one_island()
  draw(tab, "Trail", [(20, 30), (70, 30)])
  draw(tab, "Trail", [(20, 40), (20, 68)])
  expect status(tab).starts_with("That trail ends in the water.")
  expect position(tab, ".board .chest").distance(Vector { x: 700.0, y: 300.0 }) < 2.0
  tab.click("Rocks")
  expect status(tab).starts_with("Dab or drag")
}

test "Escape drops a loop that's half drawn" {
  set_time_limit(2m)
  tab = blank_map()
  begin(tab, [(10, 10), (50, 10), (50, 50)])
  expect tab.count(css(".wet-ink")) == 1
  tab.press("escape")
  point_to(tab, 10, 50)
  tab.pointer_up()
  expect tab.count(css(".wet-ink")) == 0 and island_count(tab) == 0
}

test "a loop that runs off the paper is still an island" {
  set_time_limit(2m)
  tab = blank_map()
  draw(tab, "Island", [(30, 10), (30, 50), (-8, 50), (-8, 10)])
  expect island_count(tab) == 1 and tab.count(css(".wet-ink")) == 0
}

test "the keyboard can draw" {
  set_time_limit(2m)
  tab = blank_map()
  tab.focus("Drawing board")
  for key in [
    "space", "shift+right", "shift+right", "shift+down", "shift+left", "shift+left", "space",
  ] {
    tab.press(key)
  }

  expect island_count(tab) == 1
}

test "Undo and Redo go a gesture at a time, back to the example, and a slip isn't a step" {
  set_time_limit(2m)
  tab = blank_map()
  draw(tab, "Island", [(10, 10), (90, 10), (90, 60), (10, 60)])
  draw(tab, "Wreck", [(50, 30)])
  expect status(tab) == "A wreck belongs in the water."
  tab.click("Undo")
  expect island_count(tab) == 0
  tab.press("ctrl+z")
  expect island_count(tab) == 4 and tab.is_disabled("Undo")
  tab.click("Redo")
  tab.press("ctrl+shift+z")
  expect island_count(tab) == 1 and tab.is_disabled("Redo")
}

test "the map outlasts a reload, and another tab's work can't be undone from this one" {
  set_time_limit(2m)
  tab = one_island()
  coast = tab.attribute(css(".board .land"), "d")
  other = open_tab("/")
  expect other.attribute(css(".board .land"), "d") == coast
  draw(other, "Water", [(45, 2), (55, 2), (55, 68), (45, 68)])
  expect island_count(tab) == 2 and tab.is_disabled("Undo")
  tab.reload()
  expect island_count(tab) == 2
}

test "drawing goes on when the browser can't save" {
  set_time_limit(2m)
  tab = one_island()
  tab.set_storage_full(true)
  draw(tab, "Well", [(30, 30)])
  expect tab.count(css(".board .well")) == 1
}

test "a second finger doesn't take the pen from the first" {
  set_time_limit(2m)
  tab = blank_map()
  board = css(".overlay")
  tab.finger_down(board, 100.0, 100.0)
  tab.finger_move(board, 400.0, 100.0)
  tab.finger_down(board, 900.0, 600.0, finger: 2)
  tab.finger_move(board, 800.0, 600.0, finger: 2)
  tab.finger_up(finger: 2)
  tab.finger_move(board, 400.0, 400.0)
  tab.finger_move(board, 100.0, 400.0)
  expect island_count(tab) == 0
  tab.finger_up()
  expect position(tab, ".board .name.island").distance(Vector { x: 250.0, y: 250.0 }) < 10.0
}

test "a touch that's interrupted leaves no ink, and the next one draws" {
  set_time_limit(2m)
  tab = blank_map()
  for is_interrupted in [true, false] {
    tab.finger_down(css(".overlay"), 100.0, 100.0)
    tab.finger_move(css(".overlay"), 400.0, 100.0)
    tab.finger_move(css(".overlay"), 400.0, 400.0)
    if is_interrupted { tab.cancel_touch() } else { tab.finger_up() }
    expect island_count(tab) == if is_interrupted { 0 } else { 1 }
  }
}

test "a saved map that's damaged gives way to the example" {
  set_time_limit(2m)
  tab = open_tab("/")
  tab.store(:local, "treasure-map", `{"sketch":{"stroke":[{"x":-5,"y":99999999999}]}}`)
  tab.reload()
  expect island_count(tab) == 4
}
