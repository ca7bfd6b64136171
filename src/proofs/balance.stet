part of balance

spec fn along(way: Direction, point: Offset) -> Int { way.x * point.x + way.y * point.y }

spec fn cross(from: Offset, to: Offset) -> Int { from.x * to.y - from.y * to.x }

spec fn reaches(corners: [Offset], way: Direction) -> Bool {
  any corner in corners { along(way, corner) > 0 }
}

// Whether nothing would stop the carton from tipping this way.
spec fn is_open(corners: [Offset], way: Direction) -> Bool {
  not way.is_zero() and not reaches(corners, way)
}

spec fn is_outermost(point: Offset, inside: Offset, corners: [Offset]) -> Bool {
  cross(point, inside) >= 0 and every corner in corners { cross(point, corner) >= 0 }
}

proof fn turning_further_is_outermost(
  corners: [Offset],
  at: Int,
  last: Offset,
  inside: Offset,
  way: Direction,
) {
  require 0 <= at < corners.size, is_open(corners, way)
  require along(way, inside) < 0, along(way, last) <= 0
  require is_outermost(last, inside, corners[..at]), cross(last, corners[at]) < 0
  claim is_outermost(corners[at], inside, corners[..at + 1])

  turns_add_up(corners[at], last, inside, way)
  prove every corner in corners[..at] { cross(corners[at], corner) >= 0 } by {
    turns_add_up(corners[at], last, corner, way)
  }
}

// On one side of a line, a turn from a to b and one the same way from b to c make one from a to c.
proof fn turns_add_up(a: Offset, b: Offset, c: Offset, way: Direction) {
  require along(way, a) <= 0, along(way, b) <= 0, along(way, c) <= 0
  require cross(b, a) < 0, cross(b, c) >= 0
  claim if along(way, c) < 0 { along(way, b) < 0 }
  claim if along(way, b) < 0 { cross(a, c) >= 0 }

  prove cross(a, c) * along(way, b) == cross(b, c) * along(way, a) - cross(b, a) * along(way, c)
}
