// Finds the edges of the convex hull of a carton's contacts, which are what its pile can tip over.
//
// A carton's own center is tested once, so balance.stet does without the hull. A pile's center is
// tested whenever a carton might join it, and a sheet on hundreds of cartons has only a few edges.
import big { Integer }
import ./geometry { Point, Rect, is_corner }
import ./mass { ExactMass, Mass }
import ./vector { Vector, cross, dot, farthest, turns_add_up }

part proofs/hull

// If an edge runs toward greater x, the hull is on its side with greater y.
pub data Edge { from: Point, to: Point }

// Whether some corner of `contact` is farther in this direction than the mass's center.
pub spec fn reaches_past(contact: Rect, mass: ExactMass, way: Vector) -> Bool {
  2 * mass.grams * farthest(contact, way) > way.x * mass.moment_x + way.y * mass.moment_y
}

// Whether the mass weighs something, and its center isn't strictly inside the contacts' hull.
pub spec fn topples(mass: ExactMass, contacts: [Rect]) -> Bool {
  mass.grams > 0 and any way: Vector {
    not way.is_zero() and every contact in contacts { not reaches_past(contact, mass, way) }
  }
}

// Whether the mass weighs something, and has its center on or beyond the line of this edge.
pub spec fn is_past(mass: ExactMass, edge: Edge) -> Bool {
  opaque

  x = mass.moment_x - 2 * mass.grams * edge.from.x
  y = mass.moment_y - 2 * mass.grams * edge.from.y
  mass.grams > 0 and (edge.to.x - edge.from.x) * y <= (edge.to.y - edge.from.y) * x
}

// Whether testing a mass against these edges always tells whether it topples.
pub spec fn is_hull_of(edges: [Edge], contacts: [Rect]) -> Bool {
  every mass: ExactMass {
    topples(mass, contacts) == any edge in edges { is_past(mass, edge) }
  }
}

// Returns the edges in order around the hull, as if wrapping a string around the contacts.
pub fn edges_around(contacts: [Rect]) -> List<Edge> {
  claim if contacts.is_empty() { result.is_empty() } else { is_hull_of(result, contacts) }

  corners = corners_of(contacts)
  start = corners.min_by(corner => (corner.x, corner.y)) else return []
  var edge = next_edge(start, corners, proof_only(Vector { x: 0, y: -1 }))
  var edges: List<Edge> = [edge]
  while edge.to != start {
    invariant edges.size >= 1 and edges[0].from == start and edges[edges.size - 1] == edge

    // The edges join up, and each has all of the corners on its inner side.
    invariant is_path(edges) and every each in edges { is_outer(each, corners) }

    edge = next_edge(edge.to, corners, proof_only(between(edge.from, edge.to)))
    edges.push(edge)
  }

  proof closed_path_is_hull(edges, corners, contacts)
  edges
}

pub fn tips_over(mass: Mass, edge: Edge) -> Bool {
  claim result == is_past(mass.exact(), edge)

  x = mass.moment_x - mass.grams * (2 * edge.from.x)
  y = mass.moment_y - mass.grams * (2 * edge.from.y)
  mass.grams > 0 and not is_product_greater(edge.to.x - edge.from.x, y, edge.to.y - edge.from.y, x)
}

// Only a pile that's both huge and far from the edge needs big integers.
fn is_product_greater(a: Int, b: i128, c: Int, d: i128) -> Bool {
  claim result == (a * b > c * d)

  if b.checked_mul(a) is some(left) and d.checked_mul(c) is some(right) { return left > right }
  Integer.from_i128(b).mul_int(a).compare(Integer.from_i128(d).mul_int(c)) > 0
}

fn corners_of(contacts: [Rect]) -> List<Point> {
  claim are_corners(result, contacts)
  claim result.is_empty() == contacts.is_empty()
  claim result.is_empty() or (result.size >= 2 and result[0] != result[1])

  var corners = List<Point>()
  for contact in contacts { corners.extend(contact.corners()) }

  corners
}

// `heading` is the direction in which the string arrived at `from`.
fn next_edge(from: Point, corners: [Point], heading: ProofOnly<Vector>) -> Edge {
  proved require not heading.is_zero(), corners.has(from), any corner in corners { corner != from }
  proved require every corner in corners { bends_inward(heading, between(from, corner)) }
  claim result.from == from and is_outer(result, corners)

  var edge = Edge { from, to: from }
  for at, corner in corners {
    invariant edge.to != from or every done in corners[..at] { done == from }
    invariant every done in corners[..at] { is_wrapped(from, edge.to, done) }

    if edge.to == from or not edge.wraps(corner) {
      prove every done in corners[..at] { is_wrapped(from, corner, done) } by {
        wider_edge_wraps(heading, from, edge.to, corner, done)
      }

      edge.to = corner
    }
  }

  edge
}

// Whether the point is on the inner side of this edge, or is on its line and not past its end.
fn Edge.wraps(self, point: Point) -> Bool {
  claim result == is_wrapped(@from, @to, point)

  (run, rise) = (@to.x - @from.x, @to.y - @from.y)
  (x, y) = (point.x - @to.x, point.y - @to.y)
  run * y > rise * x or (run * y == rise * x and run * x + rise * y <= 0)
}
