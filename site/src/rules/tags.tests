import ./gestures { names }
import ./ground { Ground }
import ./shapes { at, bed, box }
import ./sketch { Mark, Sketch }

const left = box(5, 5, 40, 60)

test "an island keeps its name as it grows, and its neighbor doesn't take it" {
  tags = [Tag { kind: :island, at: at(22, 22), name: "Home" }]
  found = names(Sketch { loops: [box(70, 2, 95, 20), left, box(30, 25, 90, 65)], tags }, :island)
  expect found.size == 2 and found[0] != "Home" and found[1] == "Home"
}

test "a well that's rubbed out doesn't pass its name to the one beside it" {
  tags = [Tag { kind: :stamped(:well), at: at(20, 20), name: "the birdbath" }]
  marks = [Mark { stamp: :well, at: at(23, 20) }, Mark { stamp: :well, at: at(20, 20) }]
  expect names(Sketch { loops: [left], marks, tags }, :stamped(:well)).find("the birdbath") == 1
  expect not names(Sketch { loops: [left], marks: marks[..1], tags }, :stamped(:well))
    .has("the birdbath")
}

test "nor does a wood, on a map that was saved with its name left behind" {
  tags = [
    Tag { kind: :stamped(:woods), at: at(20, 20), name: "the oak" },
    Tag { kind: :stamped(:woods), at: at(24, 22), name: "the apple tree" },
  ]

  marks = [Mark { stamp: :woods, at: at(20, 20) }]
  expect names(Sketch { loops: [left], marks, tags }, :stamped(:woods)) == ["the oak"]
}

test "renaming replaces the old name, and a blank removes it" {
  places = [Place { kind: :bay, spots: [at(9, 9)] }]
  once = retag([], places, 0, "Bath", Ground([]))
  expect retag(once, places, 0, " the   sink ", Ground([])).map(tag => tag.name) == ["the sink"]
  expect retag(once, places, 0, "  ", Ground([])).is_empty()
}

test "a patch keeps its name inside a larger loop, and of two that are joined, the newer name wins" {
  cordons = [bed(10, 10, 14, 14), bed(16, 10, 20, 14)]
  tags = [
    Tag { kind: :keep_out, at: at(16, 10), name: "the shed" },
    Tag { kind: :keep_out, at: at(10, 10), name: "the roses" },
  ]

  expect names(Sketch { cordons, tags }, :keep_out) == ["the roses", "the shed"]
  expect names(Sketch { cordons: [cordons[1], bed(1, 1, 40, 40)], tags: tags[..1] }, :keep_out)
    == ["the shed"]
  joined = cordons[..] + [bed(13, 11, 17, 12)]
  expect names(Sketch { cordons: joined, tags }, :keep_out) == ["the roses"]
  expect names(Sketch { cordons: joined, tags: tags.reversed() }, :keep_out) == ["the shed"]
}
