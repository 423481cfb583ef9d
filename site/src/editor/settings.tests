import test_tabs { BrowserTab, css, open_tab }
import ../hands { island_count, open_sketch, orders }
import ../rules/shapes { garden }

with test_tabs

test "roughening changes the coast and none of the paces" {
  set_time_limit(2m)
  tab = open_tab("/")
  before = orders(tab)
  var coasts = Set.of([tab.attribute(css(".board .land"), "d") else ""])
  tab.type("Ragged coasts", "10")
  coasts.add(tab.attribute(css(".board .land"), "d") else "")
  tab.click("New coasts")
  coasts.add(tab.attribute(css(".board .land"), "d") else "")
  expect coasts.size == 3 and orders(tab) == before
}

test "the title goes on the banner, and its typing is one step to undo" {
  set_time_limit(2m)
  tab = open_tab("/")
  tab.type("Title", "Ada")
  tab.type("Title", "Ada's Gold")
  expect tab.texts(css(".board .title")) == ["Ada's Gold"]
  tab.type("Title", "  ")
  expect tab.texts(css(".board .title")) == ["A Treasure Map"]
  tab.click("Undo")
  expect tab.value("Title") == "The Lost Gold of Captain Crumb"
}

fn settings(tab: BrowserTab) -> List<Text> {
  [tab.value("Title"), tab.value("Ragged coasts")] + tab.texts(css(".settings [aria-pressed=true]"))
}

test "Blank map resets the settings too, and can be undone until the page is reloaded" {
  set_time_limit(2m)
  tab = open_sketch(garden)
  tab.type("Title", "Ada's Gold")
  tab.click("4 points")
  tab.click("Blank map")
  expect settings(tab) == ["", "6", "8 points"] and island_count(tab) == 0
  tab.click("Undo")
  expect settings(tab) == ["Ada's Gold", "0", "4 points"] and island_count(tab) == 1

  tab.click("Blank map")
  tab.reload()
  expect island_count(tab) == 0 and tab.count(css(".invitation")) == 1
  expect tab.texts(css(".board .title")) == ["A Treasure Map"] and tab.is_disabled("Undo")
}
