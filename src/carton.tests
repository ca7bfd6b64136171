import ./samples { box, euro_deck }

test "a carton rests only on a top that's exactly at its bottom" {
  below = box("below", 0, 0, 0)
  expect box("a", 60, 0, 100).contact_with(below)
    == Rect { left: 60, right: 100, back: 0, front: 100 }
  expect box("a", 60, 0, each(0, 99, 101)).contact_with(below) is none
  expect below.contact_with(box("above", 0, 0, 100)) is none
}

test "only the part that's over the deck rests on the pallet" {
  expect box("a", -30, 0, 0).contact_with_deck(euro_deck)?.area() == 7000
  expect box("a", 1200, 0, 0).contact_with_deck(euro_deck) is none
  expect box("a", 0, 0, 1).contact_with_deck(euro_deck) is none
}

test "cartons collide if they share any space, but not if they touch" {
  first = box("first", 0, 0, 100)
  expect first.collides_with(box("a", 99, 99, each(1, 100, 199)))
  expect not first.collides_with(box("a", 0, 0, each(0, 200)))
  expect not first.collides_with(box("a", 100, 0, 100))
}
