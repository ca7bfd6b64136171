// Shares each carton's weight, and all that it carries, among its contacts by their areas.
//
// Nothing is rounded. Every load is a whole number of *parts*, and a gram is cut into so many parts
// that each division comes out even.
import big { Integer }
import ./carton { Weight }
import ./geometry { max_distance }
import ./stack { Contact, Placement, Support, is_built_upward, is_part_of, renumbered }

part proofs/weight_sharing

pub data Loads {
  parts_per_gram: Integer,
  carried: List<Integer>,  // What's on top of each carton, in the usual order.
  on_pallet: Integer,
  stranded: Integer,  // What ends at cartons that rest on nothing, including their own weight.
}

// The rule for sharing weight: each carton presses evenly on its contacts with all of its weight
// and load, and each support bears just what presses on it.
pub spec fn is_shared_by_area(stack: [Placement], loads: Loads) -> Bool {
  loads.parts_per_gram.value() >= 1
    and loads.carried.size == stack.size
    and (every at, placed in stack { presses_evenly(loads, at, placed) })
    and (every at in 0..stack.size {
      loads.on(:carton(at)) == pressing_on(:carton(at), stack, loads, 0)
    })
    and loads.on(:pallet) == pressing_on(:pallet, stack, loads, 0)
}

pub spec fn Loads.on(self, support: Support) -> Int {
  match support {
    :pallet => @on_pallet.value()
    :carton(at) => if at < @carried.size { @carried[at].value() } else { 0 }
  }
}

spec fn presses_evenly(loads: Loads, at: Int, placed: Placement) -> Bool {
  gross_load(loads, at, placed) >= 0
    and (placed.contacts.is_empty()
      or pressure(loads, at, placed) * contact_area(placed) == gross_load(loads, at, placed))
}

// What the cartons from position `first` on put on a support.
spec fn pressing_on(support: Support, stack: [Placement], loads: Loads, first: Int) -> Int {
  decreases stack.size - first

  if not 0 <= first < stack.size { return 0 }
  pressure(loads, first, stack[first]) * area_on(support, stack[first].contacts)
    + pressing_on(support, stack, loads, first + 1)
}

// The load on each square millimeter of a carton's contacts.
spec fn pressure(loads: Loads, at: Int, placed: Placement) -> Int {
  if contact_area(placed) > 0 { gross_load(loads, at, placed) / contact_area(placed) } else { 0 }
}

spec fn gross_load(loads: Loads, at: Int, placed: Placement) -> Int {
  carried = if 0 <= at < loads.carried.size { loads.carried[at].value() } else { 0 }
  loads.parts_per_gram.value() * placed.carton.weight.units + carried
}

spec fn contact_area(placed: Placement) -> Int {
  claim result >= placed.contacts.size

  placed.contacts.sum(contact => contact.rect.area())
}

spec fn area_on(support: Support, contacts: [Contact]) -> Int {
  claim result >= 0

  contacts.sum(contact => if contact.support == support { contact.rect.area() } else { 0 })
}

pub fn share_weight(stack: [Placement]) -> Loads {
  proved require is_built_upward(stack)
  claim is_shared_by_area(stack, result)

  // Rule 6: no weight is lost or invented, and it all reaches the pallet unless a carton floats.
  claim result.on_pallet.value() + result.stranded.value()
    == result.parts_per_gram.value() * stack.sum(placed => placed.carton.weight.units)
  claim result.stranded.value() == 0 or any placed in stack { placed.contacts.is_empty() }

  zero = Integer.from_int(0)
  var loads = Loads {
    parts_per_gram: common_denominator(stack),
    carried: List.filled(stack.size, zero),
    on_pallet: zero,
    stranded: zero,
  }

  proof starts_settled(stack, loads)

  // From the top down, so that a carton has all of its load before it passes that on.
  for at, placed in reverse stack {
    // The cartons from `at` on have passed their loads down, and none of their weight is lost.
    invariant is_settled_from(at, stack, loads)
    invariant loads.in_flight(at)
      == denominator(stack) * stack[at..].sum(done => done.carton.weight.units)

    spec before = loads
    loads.pass_down(at, placed)
    proof stays_settled(at, stack, before, loads)
  }

  loads
}

// No carton carries more partway through loading than it does at the end.
pub proof fn partial_loads_are_lighter(
  stack: [Placement],
  loaded: [Placement],
  kept: [Size],
  full: Loads,
  partial: Loads,
) {
  require is_part_of(loaded, stack, kept), is_built_upward(stack), is_built_upward(loaded)
  require is_shared_by_area(stack, full), is_shared_by_area(loaded, partial)
  claim every at in 0..loaded.size {
    partial.carried[at].value() * full.parts_per_gram.value()
      <= full.carried[kept[at]].value() * partial.parts_per_gram.value()
  } by {
    presses_less(:carton(at), 0, 0, stack, loaded, kept, full, partial)
  }
}

fn Loads.pass_down(edit self, at: Int, placed: Placement) {
  proved require 0 <= at < @carried.size, rests_before(at, placed.contacts)
  claim is_passed_down(at, placed, old self, self)

  if placed.contacts.is_empty() {
    @stranded = @stranded.add(@gross(at, placed))
    return
  }

  spec before = self
  each_mm = @pressure_under(at, placed)
  for count, contact in placed.contacts {
    invariant has_spread(each_mm.value(), placed.contacts[..count], before, self)
    invariant @stranded == before.stranded and @carried[at] == before.carried[at]
    invariant @in_flight(at)
      == before.in_flight(at)
        + each_mm.value() * placed.contacts[..count].sum(done => done.rect.area())

    @add(contact.support, each_mm.mul_int(contact.rect.area()))
  }
}

fn Loads.add(edit self, support: Support, share: Integer) {
  match support {
    :pallet => @on_pallet = @on_pallet.add(share)
    :carton(at) => @carried[at] = @carried[at].add(share)
  }
}

// Returns the load that the carton at position `at` puts on each square millimeter of its contacts.
pub fn Loads.pressure_under(self, at: Int, placed: Placement) -> Integer {
  require not placed.contacts.is_empty()
  claim result.value() == pressure(self, at, placed)

  division = @gross(at, placed).div_rem_truncated(Integer.from_int(supported_area(placed)))
    else panic("a contact has some area")
  division.quotient
}

// Returns a carton's own weight plus what it carries.
fn Loads.gross(self, at: Int, placed: Placement) -> Integer {
  @in_parts(placed.carton.weight).add(@carried[at])
}

pub fn Loads.in_parts(self, weight: Weight) -> Integer { @parts_per_gram.mul_int(weight.units) }

fn supported_area(placed: Placement) -> Int { placed.contacts.sum(contact => contact.rect.area()) }

// On its way down, a weight is divided by at most one carton's supported area at each height. So
// each height needs only the least common multiple of its areas, which keeps the numbers small.
fn common_denominator(stack: [Placement]) -> Integer {
  claim result.value() == denominator(stack)

  var product = Integer.from_int(1), multiples = Map<Int, Integer>()
  for count, placed in stack {
    invariant product.value() == denominator(stack[..count])
    invariant every height: Int {
      multiple_at(height, stack[..count])
        == if multiples.get(height) is some(multiple) { multiple.value() } else { 1 }
    }

    edit multiple = multiples.get_or_insert(placed.carton.bottom, Integer.from_int(1))
    factor = missing_factor(multiple, supported_area(placed))
    multiple = multiple.mul_int(factor)
    product = product.mul_int(factor)
  }

  product
}

// Returns what `n` has to be multiplied by, so that `area` divides it.
fn missing_factor(n: Integer, area: Int) -> Int {
  claim if n.value() >= 1 and area >= 0 { result == factor_for(n.value(), area) }

  division = n.div_rem_floor(Integer.from_int(area)) else return 1  // It rests on nothing.
  remainder = division.remainder.to_int() else panic("a remainder is under the area")
  area / area.gcd(remainder)
}
