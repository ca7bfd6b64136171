// Tests whether a carton's center is strictly inside the convex hull of its contacts.
//
// It is exactly when no line through the center has all of their corners on one side, counting
// those on the line. So this looks for such a line, and never builds the hull.
import ./geometry { Rect }

// From a carton's center to a point on its base, in half millimeters so that it's whole.
data Offset { x: Int, y: Int }

// Each of `contacts` has to be a part of `footprint`.
pub fn is_balanced(footprint: Rect, contacts: [Rect]) -> Bool {
  first = contacts.first() else return false
  start = offset(footprint, first.left + first.right, first.back + first.front)
  if start == (Offset { x: 0, y: 0 }) { return true }

  // If there's such a line, `start` is strictly on the corners' side of it. So turning one way from
  // there ends at the outermost corner, and the line through that corner will do as well.
  corners = contacts.flat_map(contact => corner_offsets(footprint, contact))
  var outermost = start
  for corner in corners {
    if turn(outermost, corner) < 0 { outermost = corner }
  }

  corners.any(corner => turn(outermost, corner) < 0)
}

fn corner_offsets(footprint: Rect, contact: Rect) -> List<Offset> {
  [
    offset(footprint, 2 * contact.left, 2 * contact.back),
    offset(footprint, 2 * contact.right, 2 * contact.back),
    offset(footprint, 2 * contact.left, 2 * contact.front),
    offset(footprint, 2 * contact.right, 2 * contact.front),
  ]
}

fn offset(footprint: Rect, twice_x: Int, twice_y: Int) -> Offset {
  Offset {
    x: twice_x - footprint.left - footprint.right,
    y: twice_y - footprint.back - footprint.front,
  }
}

// The cross product, whose sign says which side of the line along `from` has `to`.
fn turn(from: Offset, to: Offset) -> Int { from.x * to.y - from.y * to.x }
