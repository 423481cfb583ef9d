import ./chart { Chart }
import ./shapes { at }
import ./sketch { Stamp }
import ./trail { Move }

fn place(stamp: Stamp, east: Int, south: Int) -> Place {
  Place { kind: :stamped(stamp), name: "{stamp.label} {east}", spots: [at(east, south)] }
}

fn clues_for(places: [Place]) -> Clues {
  moves = [Move { heading: :east, paces: 30 }, Move { heading: :south, paces: 3 }]
  choose_clues(Trail(at(10, 20), moves, Chart()), places)
}

test "a leg names what it passes, from where it's nearest" {
  clues = clues_for([place(:hut, 24, 24), place(:well, 27, 18)])
  expect clues.along[0] == Clue { passed: Sighting { place: 1, from: at(27, 20) }, reached: none }
}

test "what's behind the start or beyond the end isn't passed" {
  places = [place(:hut, 9, 21), place(:well, 7, 20), place(:cave, 41, 20), place(:palm, 43, 20)]
  expect clues_for(places).along[0].passed is none
}

test "a stop names the nearest landmark, unless the last stop did" {
  clues = clues_for([place(:hut, 46, 21), place(:well, 42, 21)])
  expect clues.along.map(clue => clue.reached?.place else -1) == [1, 0]
}

test "a pair of look-alikes gives way to something further off" {
  clues = clues_for([place(:well, 11, 21), place(:well, 11, 18), place(:hut, 4, 20)])
  expect clues.at_start?.place == 2
}
