// Measures how far a carton sticks out. That's reported, but doesn't fail a stack.
import ./geometry { Rect }
import ./stack { Contact, Placement, has_its_contacts, is_real }

part proofs/overhang

pub type Side = left | right | back | front

pub data Overhang { side: Side, distance: Int }

// How far a rectangle reaches toward one side.
pub spec fn reach(rect: Rect, side: Side) -> Int {
  match side {
    :left => -rect.left
    :right => rect.right
    :back => -rect.back
    :front => rect.front
  }
}

// Whether `footprint` sticks out by just this much past the outermost of `bases` on that side.
pub spec fn is_overhang(overhang: Overhang, footprint: Rect, bases: [Rect]) -> Bool {
  edge = reach(footprint, overhang.side) - overhang.distance
  overhang.distance > 0
    and (any base in bases { reach(base, overhang.side) == edge })
    and every base in bases { reach(base, overhang.side) <= edge }
}

// Whether `listed` has each overhang of `footprint` past `bases` once, and nothing else.
pub spec fn lists_overhangs(listed: [Overhang], footprint: Rect, bases: [Rect]) -> Bool {
  (every overhang: Overhang {
    listed.has(overhang) == is_overhang(overhang, footprint, bases)
  }) and every at, overhang in listed { not listed[..at].has(overhang) }
}

// Returns where a carton at any height sticks out past the pallet's edges.
pub fn past_pallet(placed: Placement, deck: Rect) -> List<Overhang> {
  claim lists_overhangs(result, placed.carton.footprint, [deck])

  // No part of a carton is off the pallet without a warning, and there's no false alarm.
  claim result.is_empty() == (placed.carton.footprint.overlap(deck) == placed.carton.footprint)

  past_all(placed.carton.footprint, [deck])
}

// Returns where a carton sticks out past all the cartons that it rests on, if there are any.
pub fn past_supports(placed: Placement) -> List<Overhang> {
  claim lists_overhangs(result, placed.carton.footprint, contacts_with_cartons(placed))

  on_cartons = placed.contacts.filter(contact => contact.support is :carton(_))
  past_all(placed.carton.footprint, on_cartons.map(contact => contact.rect))
}

spec fn contacts_with_cartons(placed: Placement) -> [Rect] {
  placed.contacts.filter(contact => contact.support != :pallet).map(contact => contact.rect)
}

// Measuring from the contacts gives the same answer as measuring from the cartons underneath.
pub proof fn overhangs_are_past_the_cartons_below(
  placed: Placement,
  earlier: [Placement],
  deck: Rect,
) {
  require has_its_contacts(placed, earlier, deck)
  claim lists_overhangs(
    past_supports(placed),
    placed.carton.footprint,
    footprints_under(placed, earlier),
  )

  contacts_measure_as_cartons_do(placed, earlier, deck)
}

pub spec fn footprints_under(placed: Placement, others: [Placement]) -> [Rect] {
  others
    .filter(other => placed.carton.contact_with(other.carton) is not none)
    .map(other => other.carton.footprint)
}

fn past_all(footprint: Rect, bases: [Rect]) -> List<Overhang> {
  claim lists_overhangs(result, footprint, bases)

  Side.all.filter_map(side => past_side(footprint, bases, side))
}

fn past_side(footprint: Rect, bases: [Rect], side: Side) -> Overhang? {
  claim every overhang: Overhang {
    (result == overhang) == (overhang.side == side and is_overhang(overhang, footprint, bases))
  }

  distance = try bases.map(base => distance_past(footprint, base, side)).min()
  if distance > 0 { Overhang { side, distance } } else { none }
}

fn distance_past(footprint: Rect, base: Rect, side: Side) -> Int {
  match side {
    :left => base.left - footprint.left
    :right => footprint.right - base.right
    :back => base.back - footprint.back
    :front => footprint.front - base.front
  }
}
