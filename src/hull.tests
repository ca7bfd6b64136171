import ./balance { is_balanced }
import ./carton { Carton }
import ./geometry { max_distance }

fn rect(left: Int, right: Int, back: Int, front: Int) -> Rect { Rect { left, right, back, front } }

fn centered_at(x: Int, y: Int, grams: i128) -> Mass {
  Mass { grams, moment_x: grams * 2 * x, moment_y: grams * 2 * y }
}

fn tips(mass: Mass, contacts: [Rect]) -> Bool {
  edges_around(contacts).any(edge => tips_over(mass, edge))
}

test "a hull has a corner only where it turns" {
  contacts = [rect(10, 20, 0, 10), rect(0, 10, 0, 10), rect(20, 30, 0, 10), rect(0, 10, 20, 30)]
  expect edges_around(contacts).map(edge => "{edge.to.x},{edge.to.y}").join(" ")
    == "30,0 30,10 10,30 0,30 0,0"
  expect edges_around([]).is_empty()
}

test "a center on the very edge tips, unless it weighs nothing" {
  base = [rect(0, 100, 0, 100)]
  (x, y) = each((0, 50), (100, 50), (50, 0), (50, 100), (100, 100), (101, 50))
  expect tips(centered_at(x, y, 1), base) and not tips(centered_at(x, y, 0), base)
  expect not tips(centered_at(1, 99, 1), base)
}

test "a slanting edge is judged exactly, even where the products don't fit in 128 bits" {
  far = max_distance
  contacts = [rect(0, 2, 0, far), rect(2, far, 0, 2)]
  on_edge = centered_at(far / 2 + 1, far / 2 + 1, i128(Int.max_value()) * each(1, 10_000))
  expect tips(on_edge, contacts)
  expect not tips(Mass { ..on_edge, moment_x: on_edge.moment_x - 1 }, contacts)
}

type Small = Int where 0 <= it <= 6

test "one carton tips just when it isn't balanced" (squares: List<(Small, Small)>, length: Small) {
  if squares.is_empty() { return }
  contacts = squares.map(((x, y)) => rect(x, x + 1, y, y + 1))
  footprint = rect(0, 7 + length, 0, 7)
  carton = Carton { name: "a", footprint, bottom: 0, top: 1, weight: 3, limit: 0 }
  expect tips(Mass.of(carton), contacts) == not is_balanced(footprint, contacts)
}
