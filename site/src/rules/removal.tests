// What becomes of a parent's name for a place when the pen takes that place away.
import ./gestures { draw, draw_dots, names, with_name }
import ./place { Kind }
import ./point { Point }
import ./shapes { at, box }
import ./sketch { Sketch }

const garden = Sketch { loops: [box(10, 10, 90, 60)], roughness: 0 }
const woods = Kind.stamped(:woods)

test "a wood that's rubbed out doesn't pass its name to the one beside it" {
  beside = Point { x: 348_000, y: 300_000 }
  var sketch = draw_dots(draw(garden, :stamp(:woods), [(30, 30)]), :stamp(:woods), [beside])
  sketch = with_name(sketch, woods, at(30, 30), "the oak")
  sketch = with_name(sketch, woods, beside, "the apple tree")
  expect names(draw_dots(sketch, :eraser, [beside]), woods) == ["the oak"]
}

test "a lake that's filled in doesn't pass its name to one that's carved up to it" {
  var sketch = draw_dots(garden, :water, box(25, 30, 35, 40).dots)
  sketch = draw_dots(sketch, :water, box(50, 30, 60, 40).dots)
  sketch = with_name(sketch, :lake, at(30, 35), "the pond")
  sketch = with_name(sketch, :lake, at(55, 35), "the sandpit")
  sketch = draw_dots(sketch, :island, box(48, 28, 62, 42).dots)
  expect names(draw_dots(sketch, :water, box(30, 30, 52, 40).dots), :lake) == ["the pond"]
}

test "an island that's rubbed out doesn't pass its name to one that grows over it" {
  var sketch = Sketch { ..garden, loops: [box(10, 10, 50, 60), box(60, 25, 80, 45)] }
  sketch = with_name(sketch, :island, at(30, 35), "the lawn")
  sketch = with_name(sketch, :island, at(70, 35), "the patio")
  sketch = draw(sketch, :eraser, [(70, 35)])
  expect names(draw_dots(sketch, :island, box(40, 10, 90, 60).dots), :island) == ["the lawn"]
}
