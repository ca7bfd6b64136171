import ./carton { Carton }
import ./samples { box, euro_deck }
import ./stack { arrange }

fn inspected(cartons: [Carton]) -> Inspection { inspect(arrange(cartons, euro_deck)) }

test "a carton may carry exactly its limit, and its own weight doesn't count" {
  expect inspected([box("a", 0, 0, 0, limit: 10), box("b", 0, 0, 100, limit: 0)]).passes()
}

test "a hundredth of a gram too much is an overload" {
  found = inspected([
    box("left", 0, 0, 0),
    box("right", 100, 0, 0, limit: 0.1),
    box("top", 1, 0, 100, weight: 10.001),
  ])

  expect found.overloaded == [1] and found.unsupported.is_empty() and not found.passes()
}

test "a carton is unsupported if it's half off, touches only an edge, or floats" {
  second =
    each(box("b", 50, 0, 100), box("b", 1150, 0, 0), box("b", 100, 0, 100), box("b", 0, 0, 101))
  found = inspected([box("a", 0, 0, 0), second])
  expect found.unsupported == [1] and found.overloaded.is_empty() and not found.passes()
}

test "an unbalanced carton still loads what it touches" {
  found = inspected([box("a", 0, 0, 0, limit: 9), box("b", 90, 0, 100)])
  expect found.unsupported == [1] and found.overloaded == [0]
}
