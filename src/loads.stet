// Shares each carton's weight, and all that it carries, among its contacts by their areas.
//
// Nothing is rounded. Every load is a whole number of *parts*, and a gram is cut into so many parts
// that each division comes out even.
import big { Integer }
import ./carton { Weight }
import ./stack { Contact, Placement }

pub data Loads {
  parts_per_gram: Integer,
  carried: List<Integer>,  // What's on top of each carton, in loading order.
  on_pallet: Integer,
  stranded: Integer,  // What ends at cartons that rest on nothing, including their own weight.
}

pub fn share_weight(stack: [Placement]) -> Loads {
  zero = Integer.from_int(0)
  var loads = Loads {
    parts_per_gram: common_denominator(stack),
    carried: List.filled(stack.size, zero),
    on_pallet: zero,
    stranded: zero,
  }

  // From the top down, so that a carton has all of its load before it passes that on.
  for at, placed in reverse stack { loads.pass_down(at, placed) }

  loads
}

fn Loads.pass_down(edit self, at: Int, placed: Placement) {
  if placed.contacts.is_empty() {
    @stranded = @stranded.add(@gross(at, placed))
    return
  }

  for contact in placed.contacts {
    share = @through(at, placed, contact)
    match contact.support {
      :pallet => @on_pallet = @on_pallet.add(share)
      :carton(below) => @carried[below] = @carried[below].add(share)
    }
  }
}

// Returns the load that the carton at position `at` puts on one of its contacts.
pub fn Loads.through(self, at: Int, placed: Placement, contact: Contact) -> Integer {
  @pressure(at, placed).mul_int(contact.rect.area())
}

// Returns the load on each square millimeter of the contacts of a carton that has some.
fn Loads.pressure(self, at: Int, placed: Placement) -> Integer {
  division = @gross(at, placed).div_rem_floor(Integer.from_int(supported_area(placed)))
    else panic("a contact has some area")
  division.quotient
}

// Returns a carton's own weight plus what it carries.
fn Loads.gross(self, at: Int, placed: Placement) -> Integer {
  @in_parts(placed.carton.weight).add(@carried[at])
}

pub fn Loads.in_parts(self, weight: Weight) -> Integer { @parts_per_gram.mul_int(weight.units) }

fn supported_area(placed: Placement) -> Int { placed.contacts.sum(contact => contact.rect.area()) }

// On its way down, a weight is divided by at most one carton's supported area at each height. So
// cartons that match in both need only one factor, which keeps a regular stack's numbers small.
fn common_denominator(stack: [Placement]) -> Integer {
  var product = Integer.from_int(1), factors = Set<(Int, Int)>()
  for placed in stack {
    area = supported_area(placed)
    if area > 0 and factors.add((placed.carton.bottom, area)) { product = product.mul_int(area) }
  }

  product
}
