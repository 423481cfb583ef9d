import ./shapes { at }

fn named(count: Int, kind: Kind, seed: u32) -> List<Text> {
  var places = List.filled_by(count, i => Place { kind, spots: [at(i % 100, i / 100)] })
  invent_names(edit places, seed)
  places.map(place => place.name)
}

test "even a map that's packed with wells has a different name for each" {
  names = named(2000, :stamped(:well), 1)
  expect Set.of(names).size == 2000 and names.all(name => name.ends_with(" Well"))
}

test "a new place leaves the other names alone, and a new seed doesn't" {
  expect named(6, :bay, 1)[..5] == named(5, :bay, 1)
  expect named(5, :bay, 2) != named(5, :bay, 1)
}
