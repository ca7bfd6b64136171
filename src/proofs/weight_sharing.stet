part of weight_sharing

// ## Why every division comes out even
// What a carton carries has only been divided at greater heights than its own. So it's still a
// multiple of all the factors at its height and below, and so of its supported area.

spec fn divides(divisor: Int, n: Int) -> Bool { divisor >= 1 and n >= 0 and n % divisor == 0 }

proof fn divides_quotient(a: Int, b: Int, n: Int) {
  require a >= 1, b >= 1, divides(a * b, n)
  claim n / b * b == n and divides(a, n / b)
}

spec fn factor_for(n: Int, area: Int) -> Int {
  require n >= 1
  claim result >= 1
  claim if area >= 1 { divides(area, n * result) }

  if area < 1 { return 1 }
  if area > Int.max_value() { return area }  // Too large for gcd, and for any real carton.
  area / area.gcd(n % area)
}

// A common multiple of the supported areas at one height.
spec fn multiple_at(height: Int, stack: [Placement]) -> Int {
  claim result >= 1

  last = stack.last() else return 1
  before = multiple_at(height, stack[..stack.size - 1])
  if last.carton.bottom == height {
    before * factor_for(before, contact_area(last))
  } else {
    before
  }
}

spec fn factors_below(height: Int, stack: [Placement]) -> Int {
  claim result >= 1

  last = stack.last() else return 1
  earlier = stack[..stack.size - 1]
  factor = factor_for(multiple_at(last.carton.bottom, earlier), contact_area(last))
  if last.carton.bottom < height {
    factors_below(height, earlier) * factor
  } else {
    factors_below(height, earlier)
  }
}

spec fn denominator(stack: [Placement]) -> Int { factors_below(max_distance + 1, stack) }

proof fn lower_factors_divide(low: Int, high: Int, stack: [Placement]) {
  require low <= high
  claim divides(factors_below(low, stack), factors_below(high, stack))

  if stack.last() is some(last) {
    earlier = stack[..stack.size - 1]
    lower_factors_divide(low, high, earlier)
  }
}

proof fn height_adds_its_multiple(height: Int, stack: [Placement]) {
  claim factors_below(height + 1, stack)
    == factors_below(height, stack) * multiple_at(height, stack)

  if not stack.is_empty() { height_adds_its_multiple(height, stack[..stack.size - 1]) }
}

proof fn area_divides_multiple(at: Int, stack: [Placement]) {
  require 0 <= at < stack.size, contact_area(stack[at]) >= 1
  claim divides(contact_area(stack[at]), multiple_at(stack[at].carton.bottom, stack))

  if at < stack.size - 1 { area_divides_multiple(at, stack[..stack.size - 1]) }
}

spec fn is_divisible(stack: [Placement], loads: Loads) -> Bool {
  loads.parts_per_gram.value() == denominator(stack)
    and loads.carried.size == stack.size
    and every at, placed in stack {
      divides(factors_below(placed.carton.bottom + 1, stack), loads.carried[at].value())
    }
}

proof fn pressure_is_whole(at: Int, stack: [Placement], loads: Loads) {
  require 0 <= at < stack.size, is_divisible(stack, loads)
  claim presses_evenly(loads, at, stack[at])
  claim divides(factors_below(stack[at].carton.bottom, stack), pressure(loads, at, stack[at]))

  height = stack[at].carton.bottom
  area = contact_area(stack[at])
  lower_factors_divide(height + 1, max_distance + 1, stack)
  if area > 0 {
    height_adds_its_multiple(height, stack)
    area_divides_multiple(at, stack)
    divides_quotient(factors_below(height, stack), area, gross_load(loads, at, stack[at]))
  }
}

proof fn stays_divisible(at: Int, stack: [Placement], before: Loads, after: Loads) {
  require 0 <= at < stack.size, is_built_upward(stack)
  require is_divisible(stack, before), is_passed_down(at, stack[at], before, after)
  claim is_divisible(stack, after)

  pressure_is_whole(at, stack, before)
  each_mm = pressure(before, at, stack[at])
  height = stack[at].carton.bottom
  prove every i, lower in stack {
    divides(factors_below(lower.carton.bottom + 1, stack), after.carried[i].value())
  } by {
    area = area_on(:carton(i), stack[at].contacts)
    prove after.on(:carton(i)) == before.on(:carton(i)) + each_mm * area
    if area > 0 { lower_factors_divide(lower.carton.bottom + 1, height, stack) }
  }
}

// ## Why one pass from the top down is enough
// A carton only loads earlier ones, so its own pressure never changes once it's been passed down.

spec fn rests_before(at: Int, contacts: [Contact]) -> Bool {
  every contact in contacts {
    if contact.support is :carton(below) { below < at }
  }
}

// The weight that has come to rest, or is waiting on one of the first `count` cartons.
spec fn Loads.in_flight(self, count: Int) -> Int {
  waiting = if 0 <= count <= @carried.size {
    @carried[..count].sum(load => load.value())
  } else {
    0
  }

  @on_pallet.value() + @stranded.value() + waiting
}

spec fn has_spread(each_mm: Int, contacts: [Contact], before: Loads, after: Loads) -> Bool {
  after.parts_per_gram == before.parts_per_gram
    and after.carried.size == before.carried.size
    and every support: Support {
      after.on(support) == before.on(support) + each_mm * area_on(support, contacts)
    }
}

spec fn is_passed_down(at: Int, placed: Placement, before: Loads, after: Loads) -> Bool {
  each_mm = pressure(before, at, placed)
  has_spread(each_mm, placed.contacts, before, after)
    and if placed.contacts.is_empty() {
      after.in_flight(at) == before.in_flight(at) + gross_load(before, at, placed)
    } else {
      after.in_flight(at) == before.in_flight(at) + each_mm * contact_area(placed)
        and after.stranded == before.stranded
    }
}

// Whether the cartons from position `first` on have passed their loads down, and no others have.
spec fn is_settled_from(first: Int, stack: [Placement], loads: Loads) -> Bool {
  is_divisible(stack, loads)
    and (every at, placed in stack { presses_evenly(loads, at, placed) })
    and every support: Support {
      loads.on(support) == pressing_on(support, stack, loads, first)
    }
}

proof fn area_needs_contact(support: Support, contacts: [Contact]) {
  claim area_on(support, contacts) == 0 or any contact in contacts { contact.support == support }
}

proof fn starts_settled(stack: [Placement], loads: Loads) {
  require loads.parts_per_gram.value() == denominator(stack), loads.carried.size == stack.size
  require loads.on_pallet.value() == 0, every load in loads.carried { load.value() == 0 }
  claim is_settled_from(stack.size, stack, loads)

  prove every at, placed in stack { presses_evenly(loads, at, placed) } by {
    pressure_is_whole(at, stack, loads)
  }
}

proof fn stays_settled(at: Int, stack: [Placement], before: Loads, after: Loads) {
  require 0 <= at < stack.size, is_built_upward(stack)
  require is_settled_from(at + 1, stack, before), is_passed_down(at, stack[at], before, after)
  claim is_settled_from(at, stack, after)
  claim after.in_flight(at)
    == before.in_flight(at + 1) + denominator(stack) * stack[at].carton.weight.units

  stays_divisible(at, stack, before, after)
  prove every i, placed in stack { presses_evenly(after, i, placed) } by {
    pressure_is_whole(i, stack, after)
  }

  prove every i in at..stack.size {
    pressure(after, i, stack[i]) == pressure(before, i, stack[i])
  } by {
    area_needs_contact(:carton(i), stack[at].contacts)
    prove after.on(:carton(i)) == before.on(:carton(i))
  }
}

// ## Why a partial stack's loads are lighter
// From the top down: if all that's above a carton presses no harder, then nor does that carton.

// `next` is the first of the loaded cartons that's at position `first` or later in the stack.
proof fn presses_less(
  support: Support,
  first: Int,
  next: Int,
  stack: [Placement],
  loaded: [Placement],
  kept: [Size],
  full: Loads,
  partial: Loads,
) {
  require is_part_of(loaded, stack, kept), is_built_upward(stack), is_built_upward(loaded)
  require first >= 0, 0 <= next <= loaded.size, next == loaded.size or first <= kept[next]
  require if support is :carton(at) { at < loaded.size }
  require is_shared_by_area(stack, full), is_shared_by_area(loaded, partial)
  claim pressing_on(support, loaded, partial, next) * full.parts_per_gram.value()
    <= pressing_on(support.in_whole(kept), stack, full, first) * partial.parts_per_gram.value()
  decreases stack.size - first

  if first < stack.size {
    area = area_on(support.in_whole(kept), stack[first].contacts)
    at_end = pressure(full, first, stack[first]) * partial.parts_per_gram.value()
    if next < loaded.size and kept[next] == first {
      presses_less(support, first + 1, next + 1, stack, loaded, kept, full, partial)
      presses_less(:carton(next), first + 1, next + 1, stack, loaded, kept, full, partial)
      only_later_cartons_press(first, 0, stack, full)
      same_areas(support, next, loaded[next], stack[first], kept)
      partway = pressure(partial, next, loaded[next]) * full.parts_per_gram.value()
      prove gross_load(partial, next, loaded[next]) * full.parts_per_gram.value()
        <= gross_load(full, first, stack[first]) * partial.parts_per_gram.value()
      if not stack[first].contacts.is_empty() {
        supported = contact_area(stack[first])
        multiply_both_sides(
          pressure(full, first, stack[first]) * supported,
          gross_load(full, first, stack[first]),
          partial.parts_per_gram.value(),
        )
      }

      mul_monotonic(partway, at_end, area)
    } else {
      presses_less(support, first + 1, next, stack, loaded, kept, full, partial)
    }
  }
}

proof fn same_areas(support: Support, at: Int, own: Placement, whole: Placement, kept: [Size]) {
  require whole.contacts == renumbered(own.contacts, kept),
    at <= kept.size,
    rests_before(at, own.contacts)
  require if support is :carton(below) { below < kept.size }
  require every i, position in kept {
    every earlier in 0..i { kept[earlier] < position }
  }

  claim contact_area(whole) == contact_area(own)
  claim area_on(support.in_whole(kept), whole.contacts) == area_on(support, own.contacts)
}

proof fn only_later_cartons_press(at: Size, first: Int, stack: [Placement], loads: Loads) {
  require 0 <= first <= at + 1 <= stack.size, is_built_upward(stack)
  claim pressing_on(:carton(at), stack, loads, first)
    == pressing_on(:carton(at), stack, loads, at + 1)
  decreases at + 1 - first

  if first <= at {
    area_needs_contact(:carton(at), stack[first].contacts)
    only_later_cartons_press(at, first + 1, stack, loads)
  }
}
