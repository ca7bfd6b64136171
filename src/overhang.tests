import ./carton { Carton }
import ./samples { box, euro_deck }
import ./stack { arrange }

fn last_placed(cartons: [Carton]) -> Placement { arrange(cartons, euro_deck)[cartons.size - 1] }

fn worded(overhangs: [Overhang]) -> Text {
  overhangs.map(each => "{each.side.name} {each.distance}").join(", ")
}

test "a carton overhangs its support on any side" {
  (x, y, expected) = each(
    (93, 100, "left 7"),
    (107, 100, "right 7"),
    (100, 93, "back 7"),
    (100, 107, "front 7"),
    (101, 98, "right 1, back 2"),
    (100, 100, ""),
  )

  top = last_placed([box("base", 100, 100, 0), box("top", x, y, 100)])
  expect worded(past_supports(top)) == expected and past_pallet(top, euro_deck).is_empty()
}

test "with several supports, each side is measured from the outermost one" {
  lid = last_placed([
    box("left", 110, 130, 0),
    box("middle", 220, 103, 0),
    box("right", 330, 140, 0),
    box("lid", 100, 100, 100, length: 350),
  ])

  expect worded(past_supports(lid)) == "left 10, right 20, back 3"
}

test "a gap between supports isn't an overhang" {
  piers = [box("left", 0, 0, 0), box("right", 300, 0, 0)]
  expect past_supports(last_placed(piers + [box("lid", 0, 0, 100, length: 400)])).is_empty()
}

test "a carton that's only touched along an edge doesn't shorten an overhang" {
  below = [box("base", 0, 0, 0), box("beside", 130, 0, 0)]
  expect worded(past_supports(last_placed(below + [box("top", 30, 0, 100)]))) == "right 30"
}

test "a carton that rests on no other can only overhang the pallet" {
  placed = last_placed([box("a", 1110, -5, each(0, 1))])
  expect past_supports(placed).is_empty()
  expect worded(past_pallet(placed, euro_deck)) == "right 10, back 5"
}

test "a carton that's wholly off the pallet is measured to its far side" {
  expect worded(past_pallet(last_placed([box("a", 1250, 0, 0)]), euro_deck)) == "right 150"
}
