import ./carton { Carton }
import ./samples { box, euro_deck }
import ./stack { arrange }

fn loads_of(cartons: [Carton]) -> Loads { share_weight(arrange(cartons, euro_deck)) }

test "a carton shares its weight and its load by contact area" {
  loads = loads_of([
    box("left", 0, 0, 0),
    box("right", 100, 0, 0),
    box("middle", 25, 0, 100, weight: 6),
    box("top", 25, 0, 200, weight: 2),
  ])

  expect loads.carried
    == [loads.in_parts(6), loads.in_parts(2), loads.in_parts(2), loads.in_parts(0)]
  expect loads.on_pallet == loads.in_parts(28) and loads.stranded.is_zero()
}

test "a third of a gram isn't lost" {
  loads = loads_of([
    box("a", 0, 0, 0),
    box("b", 100, 0, 0),
    box("c", 200, 0, 0),
    box("lid", 0, 0, 100, length: 300, weight: 0.001),
  ])

  expect loads.carried[each(0..3)].mul_int(3) == loads.parts_per_gram
  expect loads.on_pallet == loads.in_parts(30.001)
}

test "areas at one height share their common factors" {
  loads = loads_of([
    box("a", 0, 0, 0, length: 4),
    box("b", 100, 0, 0, length: 6),
    box("c", 200, 0, 0, length: 4),
    box("on a", 0, 0, 100, length: 3),
  ])

  expect loads.parts_per_gram == Integer.from_int(1200 * 300)
}

test "a carton that rests on nothing strands its weight and its load" {
  loads = loads_of([box("a", 0, 0, 0), box("floats", 0, 0, 101), box("on it", 0, 0, 201)])
  expect loads.on_pallet == loads.in_parts(10) and loads.stranded == loads.in_parts(20)
  expect loads.carried[0].is_zero()
}
