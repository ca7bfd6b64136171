// The vectors that balance.stet and hull.stet both use in their claims and proofs.
import ./geometry { Rect }

// A direction, or the way from one place to another. There's no limit on its numbers.
pub spec data Vector { x: Int, y: Int }

pub spec fn Vector.is_zero(self) -> Bool { @x == 0 and @y == 0 }

pub spec fn dot(a: Vector, b: Vector) -> Int { a.x * b.x + a.y * b.y }

// Its sign says which side of the line along `a` has `b`.
pub spec fn cross(a: Vector, b: Vector) -> Int { a.x * b.y - a.y * b.x }

// The greatest dot product of `way` with a corner of the rectangle.
pub spec fn farthest(rect: Rect, way: Vector) -> Int {
  max(way.x * rect.left, way.x * rect.right) + max(way.y * rect.back, way.y * rect.front)
}

// On one side of a line, a turn from a to b and one the same way from b to c make one from a to c.
pub proof fn turns_add_up(a: Vector, b: Vector, c: Vector, way: Vector) {
  require not way.is_zero(), dot(way, a) <= 0, dot(way, b) <= 0, dot(way, c) <= 0
  require cross(a, b) > 0, cross(b, c) >= 0
  claim if cross(b, c) > 0 or dot(way, c) < 0 { dot(way, b) < 0 }
  claim if dot(way, b) < 0 { cross(a, c) >= 0 }
  claim if cross(b, c) > 0 and dot(way, a) < 0 { cross(a, c) > 0 }

  prove cross(a, b) * way.x == dot(way, a) * b.y - dot(way, b) * a.y
  prove cross(a, b) * way.y == dot(way, b) * a.x - dot(way, a) * b.x
  prove cross(a, c) * dot(way, b) == cross(b, c) * dot(way, a) + cross(a, b) * dot(way, c)
}
