import ./geometry { max_distance }

fn rect(left: Int, right: Int, back: Int, front: Int) -> Rect { Rect { left, right, back, front } }

const base = rect(0, 100, 0, 100)

test "a center on the very edge or corner of its support fails" {
  expect is_balanced(base, [base])
  expect is_balanced(base, [rect(0, 51, 0, 51)])
  half =
    each(rect(0, 50, 0, 100), rect(50, 100, 0, 100), rect(0, 100, 0, 50), rect(0, 100, 50, 100))
  expect not is_balanced(base, [half])
  expect not is_balanced(base, [rect(0, 50, 0, 50)])
  expect not is_balanced(base, [])
}

test "the center of an odd length isn't rounded" {
  odd = rect(0, 101, 0, 100)
  expect is_balanced(odd, [each(rect(0, 51, 0, 100), rect(50, 101, 0, 100))])
  expect not is_balanced(odd, [each(rect(0, 50, 0, 100), rect(51, 101, 0, 100))])
}

test "a center may be over the gap between supports" {
  expect is_balanced(base, [rect(0, 1, 0, 100), rect(99, 100, 0, 100)])
  expect is_balanced(base, [rect(0, 1, 0, 1), rect(99, 100, 99, 100)])
  expect is_balanced(base, [rect(0, 50, 0, 50), rect(50, 100, 50, 100)])
}

test "a center on a slanting edge of the hull fails" {
  expect not is_balanced(base, [rect(0, 20, 60, 80), rect(60, 80, 0, 20)])
  expect is_balanced(base, [rect(0, 21, 60, 80), rect(60, 80, 0, 20)])
}

test "the largest carton doesn't overflow" {
  far = max_distance
  expect is_balanced(rect(-far, 0, 0, far), [rect(-far, 1 - far, 0, far), rect(-1, 0, 0, far)])
}
