import test_tabs { BrowserTab, css }
import ../hands { draw, one_island, open_sketch }
import ../rules/shapes { box }
import ../rules/sketch { Sketch }

with test_tabs

// Landmarks are listed first, in the order that they were put down.
fn field(row: Int) -> Text { css(".place:nth-child({row}) input") }

fn rename(tab: BrowserTab, row: Int, name: Str) {
  tab.click("Names")
  tab.type(field(row), name)
  tab.press("enter")
}

fn steps(tab: BrowserTab) -> List<Text> {
  tab.click("Clues")
  tab.texts(css(".notes li"))
}

fn trail_to_a_well() -> BrowserTab {
  tab = one_island()
  draw(tab, "Trail", [(30, 35), (60, 35)])
  draw(tab, "Well", [(60, 30)])
  rename(tab, 1, "the birdbath")
  tab
}

test "a parent's own name is used on the map and in the clues, and outlasts new names" {
  set_time_limit(2m)
  tab = trail_to_a_well()
  other = tab.value(field(2))
  tab.click("New names")
  expect tab.value(field(2)) != other
  expect tab.texts(css(".board .name")).has("the birdbath")
  expect steps(tab) == ["Walk 30 paces east. Stop with the birdbath to the north."]
}

test "a second well nearby takes the first out of the clues, and the list says why" {
  set_time_limit(2m)
  tab = trail_to_a_well()
  draw(tab, "Well", [(66, 26)])
  expect tab.texts(css(".place small"))
    .has("Left out of the clues: it could be mistaken for the birdbath.")
  expect steps(tab) == ["Walk 30 paces east."]
  draw(tab, "Eraser", [(66, 26)])
  expect steps(tab) == ["Walk 30 paces east. Stop with the birdbath to the north."]
}

test "so does giving its name to something else" {
  set_time_limit(2m)
  tab = trail_to_a_well()
  rename(tab, 2, "The Birdbath")
  expect tab.texts(css(".place:first-child small"))
    == ["Left out of the clues: another place has this name."]
  expect steps(tab) == ["Walk 30 paces east."]
}

test "the list says when a lake is left out for a pond that has no name" {
  set_time_limit(2m)
  ponds = [box(40, 30, 43, 34, fill: :water), box(48, 30, 51, 33, fill: :water)]
  tab = open_sketch(Sketch { loops: [box(10, 10, 90, 60)] + ponds, roughness: 0 })
  tab.click("Names")
  expect tab.texts(css(".place small"))
    == ["Left out of the clues: there's one like it nearby that has no name."]
}

test "a name that's cleared goes back to the invented one, however often" {
  set_time_limit(2m)
  tab = trail_to_a_well()
  for _ in 0..2 {
    rename(tab, 1, "")
    expect tab.value(field(1)).ends_with(" Well")
  }
}

test "a name that's still being typed is kept when the pen goes down" {
  set_time_limit(2m)
  tab = trail_to_a_well()
  tab.type(field(1), "the pond")
  draw(tab, "Hut", [(20, 20)])
  expect tab.value(field(1)) == "the pond" and tab.value(field(2)) != "the pond"
}

// Unlike a mouse, a finger that drags on the board leaves the focus in the field.
test "a name that's still being typed is kept when a finger draws" {
  set_time_limit(2m)
  tab = one_island()
  tab.click("Hut")
  tab.click("Names")
  tab.type(field(1), "Home")
  tab.finger_down(css(".overlay"), 300.0, 300.0)
  tab.finger_move(css(".overlay"), 400.0, 300.0)
  tab.finger_up()
  expect tab.value(field(1)) != "Home" and tab.value(field(2)) == "Home"
  tab.press("s")
  expect tab.texts(css(".board .name.island")) == ["Homes"]
}

test "whatever is typed is on the map and saved a key at a time, with no need to leave the field" {
  set_time_limit(2m)
  tab = one_island()
  tab.click("Names")
  (target, lettering) = each(("Title", ".title"), (field(1), ".name"))
  tab.type(target, "a")
  for key in ["space", "b", "space", "c"] { tab.press(key) }
  expect tab.value(target) == "a b c"
  expect tab.texts(css(".board {lettering}")).has("a b c")
  tab.reload()
  expect tab.texts(css(".board {lettering}")).has("a b c")
}

test "typing a name is one step to undo" {
  set_time_limit(2m)
  tab = one_island()
  tab.click("Names")
  invented = tab.value(field(1))
  tab.type(field(1), "Home")
  tab.click("Undo")
  expect tab.value(field(1)) == invented and tab.is_disabled("Undo")
}
