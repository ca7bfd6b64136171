// Measures how far a carton sticks out. That's reported, but doesn't fail a stack.
import ./geometry { Rect }
import ./stack { Placement }

pub type Side = left | right | back | front

pub data Overhang { side: Side, distance: Int }

// Returns where a carton at any height sticks out past the pallet's edges.
pub fn past_pallet(placed: Placement, deck: Rect) -> List<Overhang> {
  past_all(placed.carton.footprint, [deck])
}

// Returns where a carton sticks out past all the cartons that it rests on, if there are any.
pub fn past_supports(placed: Placement) -> List<Overhang> {
  on_cartons = placed.contacts.filter(contact => contact.support is :carton(_))
  past_all(placed.carton.footprint, on_cartons.map(contact => contact.rect))
}

fn past_all(footprint: Rect, bases: [Rect]) -> List<Overhang> {
  Side.all.filter_map(side => {
    distance = try bases.map(base => distance_past(footprint, base, side)).min()
    if distance > 0 { Overhang { side, distance } } else { none }
  })
}

fn distance_past(footprint: Rect, base: Rect, side: Side) -> Int {
  match side {
    :left => base.left - footprint.left
    :right => footprint.right - base.right
    :back => base.back - footprint.back
    :front => footprint.front - base.front
  }
}
