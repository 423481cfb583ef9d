import ./shapes { at, dots }
import ./sketch { Stamp }

fn place(stamp: Stamp, name: Str, spots: [(Int, Int)]) -> Place {
  Place { kind: :stamped(stamp), name, spots: dots(spots) }
}

const well = place(:well, "Wishing Well", [(25, 20)])

fn names_seen(places: [Place]) -> List<Text> {
  look_around(at(20, 20), places).map(seen => places[seen.place].name)
}

test "a landmark is named from eight paces, and no further" {
  expect names_seen([place(:hut, "Near", [(28, 20)]), place(:well, "Far", [(20, 29)])]) == ["Near"]
  expect names_seen([]).is_empty()
}

test "another of its kind near the landmark rules it out" {
  expect names_seen([well, place(:well, "Twin", [(37, 20)])]).is_empty()
  expect names_seen([well, place(:well, "Twin", [(38, 20)])]) == ["Wishing Well"]
}

test "so does one near the hunter, on the other side" {
  expect names_seen([well, place(:well, "Twin", [(8, 20)])]).is_empty()
  expect names_seen([well, place(:well, "Twin", [(7, 20)])]) == ["Wishing Well"]
}

test "so does one that has no name, in either place" {
  for (east, seen) in [(37, 0), (38, 1), (8, 0), (7, 1)] {
    expect names_seen([Place { ..well, doubles: [at(east, 20)] }]).size == seen
  }
}

test "two woods are as near as their nearest trees" {
  long = place(:woods, "Long", [(22, 20), (26, 20), (30, 20), (34, 20)])
  expect names_seen([long, place(:woods, "Next", [(49, 20), (45, 20)])]).is_empty()
}

test "a neighbor of another kind is no trouble, but a namesake anywhere is" {
  expect names_seen([well, place(:hut, "Shed", [(25, 22)])]) == ["Wishing Well", "Shed"]
  expect names_seen([well, place(:hut, " WISHING well", [(90, 60)])]).is_empty()
}
