import random
import test_tabs { BrowserTab, css, in_row, open_tab }
import ../hands { draw, field, one_island, open_sketch, rename, steps }
import ../rules/shapes { at, box, garden }
import ../rules/sketch { Sketch }
import ../rules/tags { Tag }

with test_tabs

fn trail_to_a_well() -> BrowserTab {
  tab = one_island()
  draw(tab, "Trail", [(30, 35), (60, 35)])
  draw(tab, "Well", [(60, 30)])
  rename(tab, 1, "the birdbath")
  tab
}

test "a parent's own name is used on the map and in the clues, and outlasts new names" {
  set_time_limit(2m)
  tab = trail_to_a_well()
  other = tab.value(field(2))
  tab.click("New names")
  expect tab.value(field(2)) != other
  expect tab.texts(css(".board .name")).has("the birdbath")
  expect steps(tab) == ["Walk 30 paces east. Stop with the birdbath to the north."]
}

test "a second well nearby takes the first out of the clues, and the list says why" {
  set_time_limit(2m)
  tab = trail_to_a_well()
  draw(tab, "Well", [(66, 26)])
  expect tab.texts(css(".place small"))
    .has("Left out of the clues: it could be mistaken for the birdbath.")
  expect steps(tab) == ["Walk 30 paces east."]
  draw(tab, "Eraser", [(66, 26)])
  expect steps(tab) == ["Walk 30 paces east. Stop with the birdbath to the north."]
}

test "so does giving its name to something else" {
  set_time_limit(2m)
  tab = trail_to_a_well()
  rename(tab, 2, "The Birdbath")
  expect tab.texts(css(".place:first-child small"))
    == ["Left out of the clues: another place has this name."]
  expect steps(tab) == ["Walk 30 paces east."]
}

test "the list says when a lake is left out for a pond that has no name" {
  set_time_limit(2m)
  ponds = [box(40, 30, 43, 34, fill: :water), box(48, 30, 51, 33, fill: :water)]
  tab = open_sketch(Sketch { ..garden, loops: garden.loops + ponds })
  tab.click("Names")
  expect tab.texts(css(".place small"))
    == ["Left out of the clues: there's one like it nearby that has no name."]
}

test "a name that's cleared goes back to the invented one, however often" {
  set_time_limit(2m)
  tab = trail_to_a_well()
  for _ in 0..2 {
    rename(tab, 1, "")
    expect tab.value(field(1)).ends_with(" Well")
  }
}

test "a name that's still being typed is kept when the pen goes down" {
  set_time_limit(2m)
  tab = trail_to_a_well()
  tab.type(field(1), "the pond")
  draw(tab, "Hut", [(20, 20)])
  expect tab.value(field(1)) == "the pond" and tab.value(field(2)) != "the pond"
}

// Unlike a mouse, a finger that drags on the board leaves the focus in the field.
test "a name that's still being typed is kept when a finger draws" {
  set_time_limit(2m)
  tab = one_island()
  tab.click("Hut")
  tab.click("Names")
  tab.type(field(1), "Home")
  tab.finger_down(css(".overlay"), 300.0, 300.0)
  tab.finger_move(css(".overlay"), 400.0, 300.0)
  tab.finger_up()
  expect tab.value(field(1)) != "Home" and tab.value(field(2)) == "Home"
  tab.press("s")
  expect tab.texts(css(".board .name.island")) == ["Homes"]
}

test "whatever is typed is on the map and saved a key at a time, with no need to leave the field" {
  set_time_limit(2m)
  tab = one_island()
  tab.click("Names")
  (target, lettering) = each(("Title", ".title"), (field(1), ".name"))
  tab.type(target, "a")
  for key in ["space", "b", "space", "c"] { tab.press(key) }
  expect tab.value(target) == "a b c"
  expect tab.texts(css(".board {lettering}")).has("a b c")
  tab.reload()
  expect tab.texts(css(".board {lettering}")).has("a b c")
}

test "typing a name is one step to undo" {
  set_time_limit(2m)
  tab = one_island()
  tab.click("Names")
  invented = tab.value(field(1))
  tab.type(field(1), "Home")
  tab.click("Undo")
  expect tab.value(field(1)) == invented and tab.is_disabled("Undo")
}

test "an erased wood's name goes with it for good, and Undo brings both back" {
  set_time_limit(2m)
  tab = open_sketch(garden)
  draw(tab, "Woods", [(30, 30)])
  draw(tab, "Woods", [(50, 30)])
  rename(tab, 1, "the hedge")
  rename(tab, 2, "the apple tree")
  draw(tab, "Trail", [(30, 50), (30, 34)])
  draw(tab, "Eraser", [(50, 30)])
  draw(tab, "Woods", [(30, 30), (47, 30)])
  expect steps(tab) == ["Walk 16 paces north. Stop with the hedge to the north."]

  for _ in 0..2 { tab.click("Undo") }
  tab.click("Names")
  expect [1, 2].map(row => tab.value(field(row))) == ["the hedge", "the apple tree"]

  for _ in 0..2 { tab.click("Redo") }
  tab.reload()
  tab.click("Names")
  expect tab.value(field(1)) == "the hedge" and tab.count("Name of the apple tree") == 0
  for screen in ["Map", "Directions", "Answer", "Play"] {
    tab.click(screen)
    expect tab.has_text(css("main"), "hedge") and not tab.has_text(css("main"), "apple")
  }
}

test "woods that are joined have the newer name, and get their own back when they're parted" {
  set_time_limit(2m)
  tab = open_sketch(garden)
  for east in [30, 38] { draw(tab, "Woods", [(east, 30)]) }
  rename(tab, 1, "the oak")
  rename(tab, 2, "the ash")
  rows = tab.count(css(".place"))

  draw(tab, "Woods", [(34, 30)])
  expect tab.value(field(1)) == "the ash" and tab.count(css(".place")) == rows - 1
  draw(tab, "Eraser", [(34, 30)])
  expect [1, 2].map(row => tab.value(field(row))) == ["the oak", "the ash"]
}

fn retype(tab: BrowserTab, old_name: Str, name: Str) {
  tab.type("Name of {old_name}", name)
  tab.press("enter")
}

fn waiting(tab: BrowserTab) -> List<Text> { tab.texts(css(".waiting span")) }

// The example, with the cove that was renamed smoothed away.
fn lost_sandpit() -> BrowserTab {
  tab = open_tab("/")
  tab.click("Names")
  retype(tab, "Moonrise Cove", "the sandpit")
  tab.type("Ragged coasts", "0")
  tab
}

test "a name whose cove has gone waits at the top of the list, and on no sheet, until it's back" {
  set_time_limit(2m)
  tab = lost_sandpit()
  for _ in 0..2 {
    expect tab.texts(css(".place:first-child > :not(svg)"))
      == ["the sandpit", "Not on the map just now.", "Forget"]
    tab.reload()
    tab.click("Names")
  }

  for screen in ["Map", "Directions", "Answer"] {
    tab.click(screen)
    expect not tab.has_text(css(".preview"), "sandpit")
  }

  tab.click("Draw")
  tab.click("Names")
  tab.type("Ragged coasts", "6")
  expect waiting(tab).is_empty() and tab.value("Name of the sandpit") == "the sandpit"
  expect tab.count("Name of Moonrise Cove") == 0
  tab.click("Map")
  expect tab.has_text(css(".preview"), "sandpit")
}

test "a waiting name can be forgotten for good, which is one step to undo" {
  set_time_limit(2m)
  tab = lost_sandpit()
  tab.click(in_row("the sandpit", css("button")))
  expect waiting(tab).is_empty()
  tab.click("Undo")
  expect waiting(tab) == ["the sandpit"] and tab.value("Ragged coasts") == "0"
  tab.click(in_row("the sandpit", css("button")))
  tab.type("Ragged coasts", "6")
  expect waiting(tab).is_empty() and tab.value("Name of Moonrise Cove") == "Moonrise Cove"
}

test "a waiting name is nobody's namesake" {
  set_time_limit(2m)
  tab = lost_sandpit()
  before = tab.texts(css(".place small"))
  rename(tab, 2, "the sandpit")
  expect waiting(tab) == ["the sandpit"] and tab.texts(css(".place small")) == before
  expect steps(tab).any(step => step.contains("the sandpit"))
}

test "a headland's name waits even when the last island is rubbed out" {
  set_time_limit(2m)
  tab = open_sketch(garden)
  rename(tab, 2, "the gatepost")
  draw(tab, "Eraser", [(50, 35)])
  expect waiting(tab) == ["the gatepost"] and tab.count(css(".place")) == 1
}

// Two names that were given to different headlands, and now fall on the north-west corner.
fn two_names_on_one_place() -> BrowserTab {
  tags = [
    Tag { kind: :headland, at: at(12, 10), name: "older" },
    Tag { kind: :headland, at: at(10, 12), name: "newer" },
  ]

  tab = open_sketch(Sketch { ..garden, tags })
  tab.click("Names")
  tab
}

test "of two names on one place, the older waits, even while the newer is rubbed out and retyped" {
  set_time_limit(2m)
  tab = two_names_on_one_place()
  expect waiting(tab) == ["older"]
  retype(tab, "newer", "ab")
  expect waiting(tab) == ["older"]
  for key in ["backspace", "backspace", "space", "c", "d", "enter"] { tab.press(key) }
  expect waiting(tab) == ["older"] and tab.value("Name of cd") == "cd"
}

test "the older name takes the place when the newer is cleared, and can then be typed over" {
  set_time_limit(2m)
  tab = two_names_on_one_place()
  retype(tab, "newer", "")
  expect waiting(tab).is_empty() and tab.value("Name of older") == "older"
  retype(tab, "older", "newest")
  expect waiting(tab).is_empty() and tab.value("Name of newest") == "newest"
}

test "forgetting the older of two names on one place leaves the newer" {
  set_time_limit(2m)
  tab = two_names_on_one_place()
  tab.click(in_row("older", css("button")))
  expect waiting(tab).is_empty() and tab.value("Name of newer") == "newer"
}

// What's in the fields of the bays and headlands. A parent's names here start with "#".
fn coastal_names(tab: BrowserTab) -> List<Text> {
  first = waiting(tab).size + 1
  List.filled_by(tab.count(css(".place input")), i => tab.value(field(first + i))).filter(name => {
    name.starts_with("#")
      or name.words().list().any(word => word is "Bay" | "Cove" | "Cape" | "Point" | "Head")
  })
}

test "whatever happens to the coasts, each name that's given is listed once, until it's dropped" {
  set_time_limit(3m)
  var rng = random.new(each(0..3)), given = List<Text>(), most_waiting = 0
  tab = open_tab("/")
  tab.click("Names")
  for round in 0..6 {
    for i, old_name in coastal_names(tab) {
      if not rng.chance(0.4) { continue }
      name = "#{round}.{i}"

      // The field is emptied first, as it is by someone who holds down Backspace.
      tab.type("Name of {old_name}", "")
      tab.paste(css(".place input:focus"), name)
      tab.press("enter")
      given = given.filter(other => other != old_name) + [name]
    }

    tab.type("Ragged coasts", "{rng.between(0, 10)}")
    if not tab.is_disabled("New coasts") and rng.chance(0.5) { tab.click("New coasts") }
    if not waiting(tab).is_empty() and rng.chance(0.5) {
      name = waiting(tab)[rng.below(waiting(tab).size)]
      tab.click(in_row(name, css("button")))
      given.retain(other => other != name)
    }

    borne = coastal_names(tab).filter(name => name.starts_with("#"))
    expect borne.all(name => given.has(name))
    expect waiting(tab) == given.filter(name => not borne.has(name))
    expect tab.texts(css(".board .name")).all(name => not waiting(tab).has(name))
    most_waiting = max(most_waiting, waiting(tab).size)
  }

  expect most_waiting >= 5
}
