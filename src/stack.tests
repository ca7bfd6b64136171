import ./samples { box, euro_deck }

test "cartons go from the bottom up, from back to front and from left to right" {
  cartons = [
    box("top", 0, 0, 100),
    box("front", 0, 100, 0),
    box("right", 100, 0, 0),
    box("left", 0, 0, 0),
  ]

  names = arrange(cartons, euro_deck).map(placed => placed.carton.name)
  expect names.join(" ") == "left right front top"
}

test "a bridge rests on both piers, but not on a carton that it touches along an edge" {
  cartons = [
    box("bridge", 70, 0, 100),
    box("left", 0, 0, 0),
    box("right", 150, 0, 0),
    box("in front", 70, 100, 0),
  ]

  expect arrange(cartons, euro_deck)[3].contacts == [
    Contact { support: :carton(0), rect: Rect { left: 70, right: 100, back: 0, front: 100 } },
    Contact { support: :carton(1), rect: Rect { left: 150, right: 170, back: 0, front: 100 } },
  ]
}

test "cartons that share space are refused" {
  expect arrange([box("b", 99, 99, 99), box("a", 0, 0, 0)], euro_deck) fails Collision {
    first: "a",
    second: "b",
  }
}
