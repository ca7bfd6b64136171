part of hull

spec fn between(from: Point, to: Point) -> Vector { Vector { x: to.x - from.x, y: to.y - from.y } }

// ## Why each edge has every corner on its inner side
// From a point where the hull turns, the corners span at most half a turn, so one is outermost.

spec fn bends_inward(heading: Vector, next: Vector) -> Bool {
  cross(heading, next) > 0 or (cross(heading, next) == 0 and dot(heading, next) <= 0)
}

spec fn is_wrapped(from: Point, to: Point, point: Point) -> Bool {
  bends_inward(between(from, to), between(to, point))
}

spec fn is_outer(edge: Edge, corners: [Point]) -> Bool {
  edge.from != edge.to
    and corners.has(edge.from)
    and corners.has(edge.to)
    and every corner in corners { is_wrapped(edge.from, edge.to, corner) }
}

// If b lies along a, it sees c as a does, or the other way around if it points backward.
proof fn in_line(a: Vector, b: Vector, c: Vector) {
  require not a.is_zero(), cross(a, b) == 0
  claim (dot(a, b) == 0) == b.is_zero()
  claim if dot(a, b) > 0 {
    cross(b, c).sign() == cross(a, c).sign() and dot(b, c).sign() == dot(a, c).sign()
  }

  claim if dot(a, b) < 0 {
    cross(b, c).sign() == -cross(a, c).sign() and dot(b, c).sign() == -dot(a, c).sign()
  }

  prove dot(a, a) > 0
  prove dot(a, a) * b.x == dot(a, b) * a.x - cross(a, b) * a.y
  prove dot(a, a) * cross(b, c) == dot(a, b) * cross(a, c) - cross(a, b) * dot(a, c)
  prove dot(a, a) * dot(b, c) == dot(a, b) * dot(a, c) + cross(a, b) * cross(a, c)
}

proof fn longer_edge_wraps(from: Point, last: Point, next: Point, point: Point) {
  require cross(between(from, last), between(from, next)) == 0
  require not is_wrapped(from, last, next), is_wrapped(from, last, point)
  claim is_wrapped(from, next, point)

  (a, b) = (between(from, last), between(from, next))
  prove dot(a, between(last, next)) > 0
  prove bends_inward(a, between(next, point))
  in_line(a, b, between(next, point))
}

proof fn wider_edge_wraps(heading: Vector, from: Point, last: Point, next: Point, point: Point) {
  require not heading.is_zero(), bends_inward(heading, between(from, last))
  require bends_inward(heading, between(from, next)), bends_inward(heading, between(from, point))
  require if last == from { point == from } else { not is_wrapped(from, last, next) }
  require is_wrapped(from, last, point)
  claim is_wrapped(from, next, point)

  (a, b, c) = (between(from, last), between(from, next), between(from, point))
  prove cross(a, between(last, next)) == cross(a, b)
  prove cross(b, between(next, point)) == cross(b, c)
  if point == from {
    // An edge's start is on its line, and not past its end.
    prove dot(b, between(next, point)) == -dot(b, b)
  } else if cross(a, b) == 0 {
    longer_edge_wraps(from, last, next, point)
  } else if cross(a, c) == 0 {
    in_line(a, c, heading)
    in_line(a, c, b)
    if cross(heading, a) == 0 { in_line(heading, a, c) }
  } else {
    if cross(heading, b) == 0 { in_line(heading, b, a) }
    turns_add_up(b, a, c, Vector { x: heading.y, y: -heading.x })
  }
}

// ## Why a closed path of such edges is the hull
// A center that's past an edge has no corner beyond it, straight out through that edge. One that's
// past none sees the path always turn the same way, which can't close on one side of a line.

spec fn are_corners(corners: [Point], contacts: [Rect]) -> Bool {
  every point: Point {
    corners.has(point) == any contact in contacts { is_corner(point, contact) }
  }
}

spec fn is_path(edges: [Edge]) -> Bool {
  every at in 1..edges.size { edges[at].from == edges[at - 1].to }
}

spec fn is_closed_around(edges: [Edge], corners: [Point]) -> Bool {
  edges.size >= 1
    and is_path(edges)
    and edges[edges.size - 1].to == edges[0].from
    and every edge in edges { is_outer(edge, corners) }
}

spec fn from_center(mass: ExactMass, point: Point) -> Vector {
  Vector {
    x: 2 * mass.grams * point.x - mass.moment_x,
    y: 2 * mass.grams * point.y - mass.moment_y,
  }
}

spec fn is_beyond(point: Point, mass: ExactMass, way: Vector) -> Bool {
  opaque

  dot(way, from_center(mass, point)) > 0
}

spec fn turns(mass: ExactMass, from: Point, to: Point) -> Bool {
  opaque

  cross(from_center(mass, from), from_center(mass, to)) > 0
}

proof fn farthest_is_a_corner(rect: Rect, mass: ExactMass, way: Vector) {
  require mass.grams > 0
  claim reaches_past(rect, mass, way)
    == any point: Point { is_corner(point, rect) and is_beyond(point, mass, way) }

  far = Point {
    x: if way.x > 0 { rect.right } else { rect.left },
    y: if way.y > 0 { rect.front } else { rect.back },
  }

  prove way.y * far.y == max(way.y * rect.back, way.y * rect.front)
}

spec fn outward(edge: Edge) -> Vector {
  Vector { x: edge.to.y - edge.from.y, y: edge.from.x - edge.to.x }
}

proof fn nothing_is_beyond(edge: Edge, mass: ExactMass, point: Point) {
  require is_past(mass, edge), is_wrapped(edge.from, edge.to, point)
  claim not is_beyond(point, mass, outward(edge))

  mul_nonnegative(cross(between(edge.from, edge.to), between(edge.to, point)), mass.grams)
}

proof fn keeps_turning(edges: [Edge], last: Int, mass: ExactMass, way: Vector) {
  require 1 <= last < edges.size, is_path(edges), not way.is_zero()
  require every edge in edges {
    turns(mass, edge.from, edge.to)
      and not is_beyond(edge.from, mass, way)
      and not is_beyond(edge.to, mass, way)
  }

  claim dot(way, from_center(mass, edges[0].to)) < 0 and turns(mass, edges[0].to, edges[last].to)
  decreases last

  if last > 1 { keeps_turning(edges, last - 1, mass, way) }
  first = if last == 1 { edges[0].from } else { edges[0].to }
  edge = edges[last]
  turns_add_up(
    from_center(mass, first),
    from_center(mass, edge.from),
    from_center(mass, edge.to),
    way,
  )
}

proof fn past_an_edge_topples(edge: Edge, corners: [Point], contacts: [Rect], mass: ExactMass) {
  require is_outer(edge, corners), are_corners(corners, contacts), is_past(mass, edge)
  claim topples(mass, contacts)

  way = outward(edge)
  prove every corner in corners { not is_beyond(corner, mass, way) } by {
    nothing_is_beyond(edge, mass, corner)
  }

  prove every contact in contacts { not reaches_past(contact, mass, way) } by {
    farthest_is_a_corner(contact, mass, way)
  }
}

proof fn inside_is_surrounded(
  edges: [Edge],
  corners: [Point],
  contacts: [Rect],
  mass: ExactMass,
  way: Vector,
) {
  require is_closed_around(edges, corners), are_corners(corners, contacts), not way.is_zero()
  require mass.grams > 0, every edge in edges { not is_past(mass, edge) }
  claim any contact in contacts { reaches_past(contact, mass, way) }

  prove every edge in edges {
    turns(mass, edge.from, edge.to) and not turns(mass, edge.to, edge.from)
  }

  if corners.first_where(each => is_beyond(each, mass, way)) is some(corner) {
    prove every contact in contacts {
      if is_corner(corner, contact) { reaches_past(contact, mass, way) }
    } by {
      farthest_is_a_corner(contact, mass, way)
    }
  } else {
    keeps_turning(edges, edges.size - 1, mass, way)
  }
}

proof fn closed_path_is_hull(edges: [Edge], corners: [Point], contacts: [Rect]) {
  require is_closed_around(edges, corners), are_corners(corners, contacts)
  claim is_hull_of(edges, contacts)

  prove every mass: ExactMass {
    topples(mass, contacts) == any edge in edges { is_past(mass, edge) }
  } by {
    if edges.first_where(each => is_past(mass, each)) is some(passed) {
      past_an_edge_topples(passed, corners, contacts, mass)
    } else if mass.grams > 0 {
      prove every way: Vector {
        if not way.is_zero() {
          any contact in contacts { reaches_past(contact, mass, way) }
        }
      } by {
        inside_is_surrounded(edges, corners, contacts, mass, way)
      }
    }
  }
}
