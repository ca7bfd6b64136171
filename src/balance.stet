// Tests whether a carton's center is strictly inside the convex hull of its contacts.
//
// That's so exactly when no line through the center has all of their corners on one side, counting
// those on the line. So this looks for such a line, and never builds the hull.
import ./geometry { Rect }
import ./vector { Vector, cross, dot, farthest, turns_add_up }

part proofs/balance

// Whether some corner of `contact` is farther in this direction than the center of `footprint`.
pub spec fn reaches_past_center(contact: Rect, footprint: Rect, way: Vector) -> Bool {
  twice_center =
    way.x * (footprint.left + footprint.right) + way.y * (footprint.back + footprint.front)
  2 * farthest(contact, way) > twice_center
}

// Whichever way the carton tips, there's support strictly beyond its center.
pub spec fn is_center_inside_hull(footprint: Rect, contacts: [Rect]) -> Bool {
  every way: Vector {
    way.is_zero() or any contact in contacts { reaches_past_center(contact, footprint, way) }
  }
}

// From a carton's center to a point on its base, in half millimeters so that it's whole.
data Offset { x: Int, y: Int }

spec fn Offset.exact(self) -> Vector { Vector { x: @x, y: @y } }

// Each of `contacts` has to be a part of `footprint`, or the arithmetic may overflow.
pub fn is_balanced(footprint: Rect, contacts: [Rect]) -> Bool {
  claim result == is_center_inside_hull(footprint, contacts)

  // With no contacts, any direction shows that the carton falls.
  prove not (Vector { x: 1, y: 0 }).is_zero()
  first = contacts.first() else return false
  middle = offset(footprint, first.left + first.right, first.back + first.front)

  // A contact has some area, so if it doesn't reach past the center, its middle falls short of it.
  prove every way: Vector {
    way.is_zero() or reaches_past_center(first, footprint, way) or dot(way, middle.exact()) < 0
  }

  surrounds_center(offsets_to_contacts(footprint, contacts), middle)
}

// `inside` is any point that's strictly inside the corners' hull.
fn surrounds_center(corners: [Offset], inside: Offset) -> Bool {
  proved require every way: Vector {
    if is_open(corners, way) { dot(way, inside.exact()) < 0 }
  }

  claim result == every way: Vector { not is_open(corners, way) }

  if inside.x == 0 and inside.y == 0 { return true }

  // If a line has all the corners on one side, then `inside` is strictly on that side. Turning one
  // way from there ends at the outermost corner, and the line through that corner will do as well.
  var outermost = inside
  for at, corner in corners {
    invariant outermost.x != 0 or outermost.y != 0
    invariant outermost == inside or corners.has(outermost)
    invariant every way: Vector {
      if is_open(corners, way) { is_outermost(outermost, inside, corners[..at]) }
    }

    if outermost.cross(corner) < 0 {
      prove every way: Vector {
        if is_open(corners, way) { is_outermost(corner, inside, corners[..at + 1]) }
      } by {
        turning_further_is_outermost(corners, at, outermost, inside, way)
      }

      outermost = corner
    }
  }

  spec across = Vector { x: outermost.y, y: -outermost.x }
  prove every corner in corners {
    dot(across, corner.exact()) == -cross(outermost.exact(), corner.exact())
  }

  prove is_open(corners, across)
    == every corner in corners { cross(outermost.exact(), corner.exact()) >= 0 }
  corners.any(corner => outermost.cross(corner) < 0)
}

fn offsets_to_contacts(footprint: Rect, contacts: [Rect]) -> List<Offset> {
  claim every way: Vector {
    reaches(result, way) == any contact in contacts { reaches_past_center(contact, footprint, way) }
  }

  var corners = List<Offset>()
  for contact in contacts { corners.append(offsets_to_corners(footprint, contact)) }

  corners
}

fn offsets_to_corners(footprint: Rect, contact: Rect) -> List<Offset> {
  claim every way: Vector {
    reaches(result, way) == reaches_past_center(contact, footprint, way)
  }

  contact.corners().map(corner => offset(footprint, 2 * corner.x, 2 * corner.y))
}

fn offset(footprint: Rect, twice_x: Int, twice_y: Int) -> Offset {
  Offset {
    x: twice_x - footprint.left - footprint.right,
    y: twice_y - footprint.back - footprint.front,
  }
}

fn Offset.cross(self, other: Offset) -> Int {
  claim result == cross(@exact(), other.exact())

  @x * other.y - @y * other.x
}
