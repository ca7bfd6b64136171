// Finds the edges of the convex hull of a carton's contacts, which are what its pile can tip over.
//
// A carton's own center is tested once, so balance.stet does without the hull. A pile's center is
// tested whenever a carton might join it, and a sheet on hundreds of cartons has only a few edges.
import big { Integer }
import ./geometry { Coordinate, Rect }
import ./mass { Mass }

pub data Point { x: Coordinate, y: Coordinate }

// If an edge runs toward greater x, the hull is on its side with greater y.
pub data Edge { from: Point, to: Point }

// Returns the edges in order around the hull, as if wrapping a string around the contacts.
pub fn edges_around(contacts: [Rect]) -> List<Edge> {
  corners = contacts.flat_map(contact => four_corners(contact))
  start = corners.min_by(corner => (corner.x, corner.y)) else return []
  var edge = next_edge(start, corners)
  var edges: List<Edge> = [edge]
  while edge.to != start {
    edge = next_edge(edge.to, corners)
    edges.push(edge)
  }

  edges
}

// Whether the mass weighs something, and has its center on or beyond the line of this edge.
pub fn tips_over(mass: Mass, edge: Edge) -> Bool {
  x = mass.moment_x - mass.grams * (2 * edge.from.x)
  y = mass.moment_y - mass.grams * (2 * edge.from.y)
  mass.grams > 0 and not is_product_greater(edge.to.x - edge.from.x, y, edge.to.y - edge.from.y, x)
}

// Whether a * b > c * d. Only a pile that's both huge and far from the edge needs big integers.
fn is_product_greater(a: Int, b: i128, c: Int, d: i128) -> Bool {
  if b.checked_mul(a) is some(left) and d.checked_mul(c) is some(right) { return left > right }
  Integer.from_i128(b).mul_int(a).compare(Integer.from_i128(d).mul_int(c)) > 0
}

fn four_corners(rect: Rect) -> List<Point> {
  [
    Point { x: rect.left, y: rect.back },
    Point { x: rect.right, y: rect.back },
    Point { x: rect.left, y: rect.front },
    Point { x: rect.right, y: rect.front },
  ]
}

// `from` has to be a point where the hull turns.
fn next_edge(from: Point, corners: [Point]) -> Edge {
  var edge = Edge { from, to: from }
  for corner in corners {
    if edge.to == from or not edge.wraps(corner) { edge.to = corner }
  }

  edge
}

// Whether the point is on the inner side of this edge, or is on its line and not past its end.
fn Edge.wraps(self, point: Point) -> Bool {
  (run, rise) = (@to.x - @from.x, @to.y - @from.y)
  (x, y) = (point.x - @to.x, point.y - @to.y)
  run * y > rise * x or (run * y == rise * x and run * x + rise * y <= 0)
}
