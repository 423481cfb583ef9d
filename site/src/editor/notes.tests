// The directions beside the board, and whether the map that's drawn agrees with them.
import test_tabs { css, open_tab }
import ../hands { draw, lines, one_island, open_sketch, orders, position }
import ../rules/shapes { follow, garden, is_inside }
import ../rules/vector { resample }

with test_tabs

test "the directions say what was drawn, and pointing at one picks out its leg" {
  set_time_limit(2m)
  tab = one_island()
  expect tab.texts(css(".snag"))
    == ["There's no trail yet. Pick Trail, and draw the way to the chest."]
  draw(tab, "Trail", [(20, 30), (70, 30), (70, 50)])
  expect orders(tab) == ["Walk 50 paces east", "Walk 20 paces south"]
  tab.hover(css(".notes .order", text: "Walk 20 paces south"))
  expect tab.attribute(css(".glow"), "d") == "M700.0 300.0L700.0 500.0"
}

test "with either compass, the directions lead from the flag that's drawn to the X that's drawn" {
  set_time_limit(2m)
  tab = open_tab("/")
  for compass in ["4 points", "8 points"] {
    tab.click(compass)
    expect orders(tab).any(order => order.contains("-")) == (compass == "8 points")

    // The picture's numbers are rounded to a hundredth of a pace.
    expect follow(position(tab, ".board .start"), orders(tab))
        .distance(position(tab, ".board .chest"))
      < 0.15
    expect tab.count(css(".board .leg")) == orders(tab).size
  }
}

test "each leg is drawn where its step says, and on the roughest coast a walk stays on drawn land" {
  set_time_limit(2m)
  tab = open_tab("/")
  tab.type("Ragged coasts", "10")
  land = lines(tab, ".board .land")
  start = position(tab, ".board .start")
  steps = orders(tab)
  for i, order in steps {
    leg = ".board .trail > g:nth-child({i + 1}) .leg"
    [[from, to]] = lines(tab, leg) else panic("a leg is one straight line")
    expect from.distance(follow(start, steps[..i])) < 0.15
    expect to.distance(follow(start, steps[..i + 1])) < 0.15
    number = ".board .trail > g:nth-child({steps.size + i + 1})"
    expect tab.texts(css(number)) == ["{i + 1}"]
    expect position(tab, number).distance((from + to) / 2.0) < 45.0

    is_walked = order.starts_with("Walk")
    expect tab.count(css("{leg}.walk")) == if is_walked { 1 } else { 0 }
    expect resample([from, to], 2.0).all(spot => is_inside(land, spot)) == is_walked
  }
}

test "sinking the chest's end of the island says so, and Undo brings the trail back" {
  set_time_limit(2m)
  tab = one_island()
  draw(tab, "Trail", [(20, 30), (70, 30)])
  draw(tab, "Water", [(55, 2), (98, 2), (98, 68), (55, 68)])
  expect tab.has_text(css(".snag"), "That trail ends in the water.")
    and tab.count(css(".board .chest")) == 0
  tab.click("Undo")
  expect orders(tab) == ["Walk 50 paces east"]
}

test "a stroke from the flag carries the trail on, if the X is beside the flag" {
  set_time_limit(2m)
  tab = open_sketch(garden)
  draw(tab, "Trail", [(30, 30), (50, 30), (50, 45), (30, 45), (30, 31)])
  round: List<Text> = ["Walk 20 paces east", "Walk 15 paces south", "Walk 20 paces west"]
  expect orders(tab) == round + ["Walk 14 paces north"]
  draw(tab, "Trail", [(30, 30), (30, 20)])
  expect orders(tab) == round + ["Walk 25 paces north"]
}
