import ./carton { Carton }
import ./samples { box, euro_deck }
import ./stack { arrange }

fn filled(cartons: [Carton]) -> Piles {
  stack = arrange(cartons, euro_deck)
  var piles = Piles(stack)
  for at in 0..stack.size { piles.add(stack, at) }

  piles
}

fn kilograms(cartons: [Carton]) -> List<Int> {
  filled(cartons).masses.map(mass => Int(mass.grams / 1000))
}

test "a bridge is in neither leg's pile, but is in that of a carton that holds both legs" {
  cartons = [
    box("tray", 0, 0, 0, length: 300, weight: 1),
    box("left", 0, 0, 100, weight: 2),
    box("right", 200, 0, 100, weight: 4),
    box("bridge", 0, 0, 200, length: 300, weight: 8),
    box("top", 0, 0, 300, weight: 16),
  ]

  expect kilograms(cartons) == [31, 2, 4, 24, 16]
}

test "a carton that rests on nothing has a pile, but is in no other" {
  cartons = [
    box("base", 0, 0, 0, weight: 1),
    box("leg", 0, 0, 100, weight: 2),
    box("loose", 200, 0, 100, length: 200, weight: 4),
    box("bridge", 0, 0, 200, length: 300, weight: 8),
    box("rider", 300, 0, 200, weight: 16),
  ]

  expect kilograms(cartons) == [3, 2, 20, 8, 16]
}

test "a pile tips once its center reaches the edge" {
  under = [box("base", 0, 0, 0, length: 400, weight: 50), box("flat", 0, 0, 100, 600, weight: 5)]
  expect filled(under + [box("end", 450, 0, 200, weight: 5)]).is_tipping(1)
  expect not filled(under + [box("end", 450, 0, 200, weight: 4.999)]).is_tipping(1)
}
