import ./ground { Ground }
import ./shapes { at }

test "renaming replaces the old name, and a blank removes it" {
  places = [Place { kind: :bay, spots: [at(9, 9)] }]
  once = retag([], places, 0, "Bath", Ground([]))
  expect retag(once, places, 0, " the   sink ", Ground([])).map(tag => tag.name) == ["the sink"]
  expect retag(once, places, 0, "  ", Ground([])).is_empty()
}
