// One carton, and the ways that it can meet another.
import ./geometry { Rect, max_distance }

pub type Kilograms = Decimal(3)
pub type Weight = Kilograms where it >= 0

// Millimeters above the pallet's deck.
pub type Elevation = Int where 0 <= it <= max_distance

pub data Carton {
  name: Text,
  footprint: Rect,
  bottom: Elevation,
  top: Elevation,
  weight: Weight,
  limit: Weight,  // The most that it may carry, apart from its own weight.
} where bottom < top

// Returns the rectangle where this carton rests on `other`, if it does.
pub fn Carton.contact_with(self, other: Carton) -> Rect? {
  // Rule 4: an edge or a corner gives no support, and nor does a top at any other height.
  claim (result is not none) == (@bottom == other.top and @footprint.shares_area(other.footprint))
  claim result is none or result == @footprint.overlap(other.footprint)

  if @bottom == other.top { @footprint.overlap(other.footprint) } else { none }
}

// Returns the rectangle where this carton rests on the pallet's deck, if it does.
pub fn Carton.contact_with_deck(self, deck: Rect) -> Rect? {
  claim (result is not none) == (@bottom == 0 and @footprint.shares_area(deck))
  claim result is none or result == @footprint.overlap(deck)

  if @bottom == 0 { @footprint.overlap(deck) } else { none }
}

// Whether `other` is somewhere over this carton, even if they don't touch.
pub fn Carton.is_beneath(self, other: Carton) -> Bool {
  claim result == (@bottom < other.bottom and @footprint.shares_area(other.footprint))

  @bottom < other.bottom and @footprint.overlap(other.footprint) is not none
}

// Whether the two would take up some of the same space.
pub fn Carton.collides_with(self, other: Carton) -> Bool {
  claim result
    == (max(@bottom, other.bottom) < min(@top, other.top)
      and @footprint.shares_area(other.footprint))

  @bottom < other.top and other.bottom < @top and @footprint.overlap(other.footprint) is not none
}
