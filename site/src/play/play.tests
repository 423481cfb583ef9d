import test_tabs { BrowserTab, css, open_tab }
import ../hands { blank_map, open_sketch, orders, position }
import ../rules/cordon { Cordon }
import ../rules/shapes { bed, dots, eastward, garden, rope }
import ../rules/sketch { Sketch }
import ../rules/vector { Vector }

with test_tabs

fn go(tab: BrowserTab, paces: Str, heading: Str) {
  tab.type("Paces", paces)
  tab.click("Go {heading}")
}

fn obey(tab: BrowserTab, steps: [Text]) {
  for order in steps {
    [_, paces, _, heading] = order.words().list() else panic("an order has four words")
    go(tab, paces, heading)
  }
}

fn news(tab: BrowserTab) -> Text { tab.texts(css(".helm [role=status]")).join("") }

fn playing() -> BrowserTab {
  tab = open_tab("/")
  tab.click("Play")
  tab
}

test "doing just what the directions say ends on the X, and digs up the chest" {
  set_time_limit(2m)
  tab = open_tab("/")
  (compass, buttons) = each(("4 points", 4), ("8 points", 8))
  tab.click(compass)
  chest = position(tab, ".board .chest")
  tab.click("Play")
  expect tab.count(css(".compass button")) == buttons and tab.count(css(".game .chest")) == 0

  obey(tab, orders(tab))
  expect position(tab, ".hunter") == chest
  tab.click("Dig here")
  expect news(tab) == "Clunk! You found the treasure!" and tab.count(css(".treasure")) == 1
  expect tab.is_disabled("Dig here") and tab.is_disabled("Go north")

  tab.click("Start over")
  expect position(tab, ".hunter") == position(tab, ".game .start")
    and tab.count(css(".treasure")) == 0
}

test "one pace too many only makes a hole, and going back mends it" {
  set_time_limit(2m)
  tab = playing()
  tab.click("Dig here")
  expect news(tab) == "Nothing but sand. You're cold."
  obey(tab, orders(tab))
  go(tab, "1", "west")
  expect news(tab) == "You went 1 pace west."
  for _ in 0..2 { tab.click("Dig here") }
  expect news(tab) == "One gold coin! The chest is very near." and tab.count(css(".hole")) == 2
  go(tab, "5", "west")
  tab.click("Dig here")
  expect news(tab) == "An old boot. You're getting warm."

  for _ in 0..2 { tab.click("Go back") }
  tab.click("Dig here")
  expect tab.count(css(".treasure")) == 1
}

test "a step is ticked off once its end is reached, even in two goes" {
  set_time_limit(2m)
  tab = playing()
  go(tab, "10", "north-east")
  expect tab.count(css(".done")) == 0
  go(tab, "3", "north-east")
  expect tab.texts(css(".done .order")) == ["Walk 13 paces north-east"]
}

test "a count that's missing or too far leaves the hunter where they are" {
  set_time_limit(2m)
  tab = playing()
  for count in ["", "0", "2.5", "999"] {
    go(tab, count, "east")
    expect news(tab) == "First type a whole number of paces, from 1 to 125."
  }

  go(tab, "15", "west")
  expect news(tab) == "That's off the edge of the world! Count again."
  expect position(tab, ".hunter") == Vector { x: 140.0, y: 440.0 }
  go(tab, "13", "west")
  tab.click("Dig here")
  expect news(tab) == "Splash! You can't dig in the water." and tab.count(css(".hole")) == 0
}

test "there's no game without a trail" {
  set_time_limit(2m)
  tab = blank_map()
  tab.click("Play")
  expect tab.has_text(css("main"), "There's nothing to hunt for. There's no trail yet.")
}

fn playing_among(cordons: [Cordon]) -> BrowserTab {
  tab = open_sketch(Sketch { ..garden, cordons, stroke: dots(eastward) })
  tab.click("Play")
  tab
}

test "a move that would enter, cross or touch a patch isn't made" {
  set_time_limit(2m)
  tab = playing_among([bed(10, 25, 30, 30), rope([(12, 45), (28, 45)])])
  for (paces, heading) in [
    ("7", "north"), ("20", "north"), ("99", "north"), ("10", "south"), ("11", "south"),
  ] {
    go(tab, paces, heading)
    expect news(tab) == "Keep out! Find another way."
    expect position(tab, ".hunter") == Vector { x: 200.0, y: 350.0 }
  }

  go(tab, "7", "north-east")
  expect news(tab) == "You went 7 paces north-east."
}

test "the straight way to the chest is barred, and the written way round finds it" {
  set_time_limit(2m)
  tab = playing_among([bed(48, 34, 52, 38)])
  go(tab, "60", "east")
  expect news(tab) == "Keep out! Find another way."
  expect position(tab, ".hunter") == position(tab, ".game .start")
  obey(tab, orders(tab))
  tab.click("Dig here")
  expect news(tab) == "Clunk! You found the treasure!"
}

test "the game starts over after a look at another screen" {
  set_time_limit(2m)
  tab = playing_among([])
  go(tab, "10", "east")
  tab.click("Dig here")
  expect news(tab) == "Nothing but sand. You're cold." and tab.count(css(".hole")) == 1

  tab.click("Map")
  tab.click("Play")
  expect position(tab, ".hunter") == position(tab, ".game .start")
  expect tab.count(css(".hole")) == 0 and tab.value("Paces") == "1"
}
