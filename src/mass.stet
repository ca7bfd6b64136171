// The weight of some cartons, and where its center is.
import ./carton { Carton }

// Each moment is the sum of the cartons' grams times their centers, in half millimeters so that
// it's whole. One carton's is under 2^94, so billions of them fit.
pub data Mass { grams: i128 = 0, moment_x: i128 = 0, moment_y: i128 = 0 }

// The same, with no limit on its numbers.
pub spec data ExactMass { grams: Int, moment_x: Int, moment_y: Int }

pub spec fn Mass.exact(self) -> ExactMass {
  ExactMass { grams: @grams, moment_x: @moment_x, moment_y: @moment_y }
}

pub spec fn ExactMass.plus(self, carton: Carton) -> ExactMass {
  (grams, base) = (carton.weight.units, carton.footprint)
  ExactMass {
    grams: @grams + grams,
    moment_x: @moment_x + grams * (base.left + base.right),
    moment_y: @moment_y + grams * (base.back + base.front),
  }
}

pub fn Mass.of(carton: Carton) -> Mass {
  grams = i128(carton.weight.units)
  base = carton.footprint
  Mass {
    grams,
    moment_x: grams * (base.left + base.right),
    moment_y: grams * (base.back + base.front),
  }
}

pub fn Mass.plus(self, other: Mass) -> Mass {
  Mass {
    grams: @grams + other.grams,
    moment_x: @moment_x + other.moment_x,
    moment_y: @moment_y + other.moment_y,
  }
}
