import test_tabs { css, open_tab }
import ../hands { orders }

with test_tabs

test "roughening changes the coast and none of the paces" {
  set_time_limit(2m)
  tab = open_tab("/")
  before = orders(tab)
  var coasts = Set.of([tab.attribute(css(".board .land"), "d") else ""])
  tab.type("Ragged coasts", "10")
  coasts.add(tab.attribute(css(".board .land"), "d") else "")
  tab.click("New coasts")
  coasts.add(tab.attribute(css(".board .land"), "d") else "")
  expect coasts.size == 3 and orders(tab) == before
}

test "the title goes on the banner, and its typing is one step to undo" {
  set_time_limit(2m)
  tab = open_tab("/")
  tab.type("Title", "Ada")
  tab.type("Title", "Ada's Gold")
  expect tab.texts(css(".board .title")) == ["Ada's Gold"]
  tab.type("Title", "  ")
  expect tab.texts(css(".board .title")) == ["A Treasure Map"]
  tab.click("Undo")
  expect tab.value("Title") == "The Lost Gold of Captain Crumb"
}
