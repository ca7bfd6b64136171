part of balance

spec fn reaches(corners: [Offset], way: Vector) -> Bool {
  any corner in corners { dot(way, corner.exact()) > 0 }
}

// Whether nothing would stop the carton from tipping this way.
spec fn is_open(corners: [Offset], way: Vector) -> Bool {
  not way.is_zero() and not reaches(corners, way)
}

spec fn is_outermost(point: Offset, inside: Offset, corners: [Offset]) -> Bool {
  cross(point.exact(), inside.exact()) >= 0
    and every corner in corners { cross(point.exact(), corner.exact()) >= 0 }
}

proof fn turning_further_is_outermost(
  corners: [Offset],
  at: Int,
  last: Offset,
  inside: Offset,
  way: Vector,
) {
  require 0 <= at < corners.size, is_open(corners, way)
  require dot(way, inside.exact()) < 0, dot(way, last.exact()) <= 0
  require is_outermost(last, inside, corners[..at]), cross(last.exact(), corners[at].exact()) < 0
  claim is_outermost(corners[at], inside, corners[..at + 1])

  turns_add_up(corners[at].exact(), last.exact(), inside.exact(), way)
  prove every corner in corners[..at] { cross(corners[at].exact(), corner.exact()) >= 0 } by {
    turns_add_up(corners[at].exact(), last.exact(), corner.exact(), way)
  }
}
