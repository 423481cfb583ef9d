// Ways for page tests to draw on the map and read it back. Positions are in paces.
import json
import test_tabs { BrowserTab, css, open_blank_tab, open_tab }
import ./rules/shapes { garden }
import ./rules/sketch { Sketch }
import ./rules/vector { Vector }

pub fn point_to(tab: BrowserTab, east: Int, south: Int) {
  tab.point_at(css(".overlay"), F64(east) * 10.0, F64(south) * 10.0)
}

// Leaves the pen down.
pub fn begin(tab: BrowserTab, corners: [(Int, Int)]) {
  for i, (east, south) in corners {
    point_to(tab, east, south)
    if i == 0 { tab.pointer_down() }
  }
}

pub fn draw(tab: BrowserTab, tool: Str, corners: [(Int, Int)]) {
  tab.click(tool)
  begin(tab, corners)
  tab.pointer_up()
}

pub fn draw_box(tab: BrowserTab, tool: Str, left: Int, top: Int, right: Int, bottom: Int) {
  draw(tab, tool, [(left, top), (right, top), (right, bottom), (left, bottom)])
}

pub fn rub_eraser(tab: BrowserTab, spots: [(F64, F64)]) {
  tab.click("Eraser")
  for i, (east, south) in spots {
    tab.point_at(css(".overlay"), east * 10.0, south * 10.0)
    if i == 0 { tab.pointer_down() }
  }

  tab.pointer_up()
}

pub fn tap_eraser(tab: BrowserTab, east: F64, south: F64) { rub_eraser(tab, [(east, south)]) }

// A row of the Names list. Landmarks are listed first, in the order that they were put down.
pub fn field(row: Int) -> Text { css(".place:nth-child({row}) input") }

pub fn rename(tab: BrowserTab, row: Int, name: Str) {
  tab.click("Names")
  tab.type(field(row), name)
  tab.press("enter")
}

pub fn blank_map() -> BrowserTab {
  tab = open_tab("/")
  tab.click("Blank map")
  tab
}

// Opens the page on a sketch that's been saved, which is far quicker than drawing it.
pub fn open_sketch(sketch: Sketch) -> BrowserTab {
  tab = open_blank_tab()
  tab.store(:local, "treasure-map", `{"sketch":` + json.encode(sketch) + "}")
  tab.visit("/")
  tab
}

// The garden's island, with its coast as ragged as a blank map's is.
pub fn one_island() -> BrowserTab { open_sketch(Sketch { loops: garden.loops }) }

pub fn status(tab: BrowserTab) -> Text { tab.texts(css(".easel [role=status]")).join("") }

pub fn island_count(tab: BrowserTab) -> Int { tab.count(css(".board .name.island")) }

// Where something is that's drawn with a transform that begins "translate(X Y)".
pub fn position(tab: BrowserTab, selector: Str) -> Vector {
  transform = tab.attribute(css(selector), "transform") else panic("it has no transform")
  vector_from(transform.replace("translate(", "").cut(')').0)
}

pub fn vector_from(pair: Str) -> Vector {
  [some(x), some(y)] = pair.words().list().map(word => word.to_float()) else panic("that's no pair")
  Vector { x, y }
}

pub fn orders(tab: BrowserTab) -> List<Text> { tab.texts(css(".notes .order")) }

// Opens Clues, and reads each step with its hint and its warnings.
pub fn steps(tab: BrowserTab) -> List<Text> {
  tab.click("Clues")
  tab.texts(css(".notes li"))
}

// The lines of a path that's made of straight pieces.
pub fn lines(tab: BrowserTab, selector: Str) -> List<List<Vector>> {
  path = tab.attribute(css(selector), "d") else panic("it isn't a path")
  pieces = path.replace("Z", "")
    .split('M')
    .list()
    .filter(piece => not piece.is_empty())
    .map(piece => "{piece}")
  pieces.map(piece => piece.split('L').list().map(vector_from))
}
