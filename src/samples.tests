// Cartons and a pallet for the other tests.
import ./carton { Carton, Weight }
import ./geometry { Rect }

pub const euro_deck = Rect { left: 0, right: 1200, back: 0, front: 800 }

// Returns a carton that's 100 mm wide and high.
pub fn box(
  name: Str,
  x: Int,
  y: Int,
  z: Int,
  length: Int = 100,
  weight: Weight = 10,
  limit: Weight = 100,
) -> Carton {
  footprint = Rect { left: x, right: x + length, back: y, front: y + 100 }
  Carton { name, footprint, bottom: z, top: z + 100, weight, limit }
}
