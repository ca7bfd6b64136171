import ./carton { Carton }
import ./samples { box, euro_deck }
import ./stack { arrange }

fn from_back(cartons: [Carton]) -> Text {
  stack = arrange(cartons, euro_deck)
  choose_ready_order(stack, :from_back).map(at => stack[at].carton.name).join(" ")
}

test "a carton that reaches further back than its support comes just after it" {
  cartons = [
    box("lid", 0, 0, 100),
    box("base", 0, 20, 0),
    box("behind", 200, 10, 0),
    box("beside", 200, 110, 0),
    box("level", 400, 20, 0),
  ]

  expect from_back(cartons) == "behind base lid level beside"
}

test "a bridge comes after a carton that's under it and doesn't touch it" {
  cartons = [
    box("left", 0, 0, 0),
    box("right", 200, 0, 0),
    box("bridge", 0, 0, 100, length: 300),
    Carton { ..box("short", 100, 50, 0), top: 40 },
  ]

  expect from_back(cartons) == "left right short bridge"
}

test "a tower that leans to the back is still built from the bottom" {
  expect from_back([box("c", 0, -20, 200), box("b", 0, -10, 100), box("a", 0, 0, 0)]) == "a b c"
}
