// Points and rectangles as seen from above, in whole millimeters. x runs from the pallet's left
// edge to the right, and y from its back edge to the front.

// At 1,000 km, this only keeps the product of two distances within 64 bits.
pub const max_distance = 1_000_000_000

pub type Coordinate = Int where -max_distance <= it <= max_distance

pub data Point { x: Coordinate, y: Coordinate }

// A rectangle always has some area, so an edge or a corner can't be mistaken for one.
pub data Rect { left: Coordinate, right: Coordinate, back: Coordinate, front: Coordinate }
  where 1 <= right - left <= max_distance and 1 <= front - back <= max_distance

pub fn Rect.area(self) -> Int {
  claim result == (@right - @left) * (@front - @back) and result >= 1

  (@right - @left) * (@front - @back)
}

// Whether the rectangle covers the square millimeter whose back left corner is at x, y.
pub spec fn Rect.covers(self, x: Int, y: Int) -> Bool {
  @left <= x < @right and @back <= y < @front
}

pub spec fn Rect.shares_area(self, other: Rect) -> Bool {
  @left < other.right and other.left < @right and @back < other.front and other.back < @front
}

// Returns the area that both cover, or none if they're apart or only touch.
pub fn Rect.overlap(self, other: Rect) -> Rect? {
  claim every x: Int {
    every y: Int {
      (result is some(both) and both.covers(x, y)) == (@covers(x, y) and other.covers(x, y))
    }
  }

  left = max(@left, other.left)
  right = min(@right, other.right)
  back = max(@back, other.back)
  front = min(@front, other.front)
  if left < right and back < front { Rect { left, right, back, front } } else { none }
}

pub spec fn is_corner(point: Point, rect: Rect) -> Bool {
  (point.x == rect.left or point.x == rect.right)
    and (point.y == rect.back or point.y == rect.front)
}

pub fn Rect.corners(self) -> [Point; 4] {
  claim every point: Point { result.has(point) == is_corner(point, self) }

  [
    Point { x: @left, y: @back },
    Point { x: @right, y: @back },
    Point { x: @left, y: @front },
    Point { x: @right, y: @front },
  ]
}
