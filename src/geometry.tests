fn square(x: Int, y: Int) -> Rect { Rect { left: x, right: x + 10, back: y, front: y + 10 } }

test "rectangles overlap in the area that both cover" {
  expect square(0, 0).overlap(square(4, -3)) == Rect { left: 4, right: 10, back: 0, front: 7 }
  expect square(0, 0).overlap(square(9, 9))?.area() == 1
}

test "an edge, a corner or a gap isn't an overlap" {
  (x, y) = each((10, 0), (-10, 0), (3, 10), (3, -10), (10, 10), (11, 0))
  expect square(0, 0).overlap(square(x, y)) is none
}
