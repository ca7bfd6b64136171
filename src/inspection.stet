// Finds the cartons that are at fault in a finished stack.
import ./balance
import ./carton { Carton }
import ./geometry { Rect }
import ./loading_order { is_buildable }
import ./mass { Mass }
import ./piles { Piles, pile_mass, tips }
import ./stack {
  Placement, arrange, has_all_supports, has_carton, is_arranged_as_a_part, is_built_upward,
  is_part_of, positions_in, renumbered, usual_order,
}
import ./weight_sharing { Loads, is_shared_by_area, partial_loads_are_lighter, share_weight }

part proofs/inspection

// The checks that are made whatever the options. Cartons are given by their positions in the stack.
pub data Inspection { loads: Loads, unsupported: List<Int>, overloaded: List<Int> }

// A carton that tips in the finished stack.
pub data Tip { carton: Size, pile: Mass }

pub fn Inspection.passes(self) -> Bool { @unsupported.is_empty() and @overloaded.is_empty() }

spec fn stands(placed: Placement) -> Bool {
  balance.is_center_inside_hull(
    placed.carton.footprint,
    placed.contacts.map(contact => contact.rect),
  )
}

spec fn is_within_limit(at: Int, placed: Placement, loads: Loads) -> Bool {
  0 <= at < loads.carried.size
    and loads.carried[at].value() <= placed.carton.limit.units * loads.parts_per_gram.value()
}

// Whether this has the stack's true loads, and passes exactly if every carton does.
spec fn Inspection.is_verdict_on(self, stack: [Placement]) -> Bool {
  is_shared_by_area(stack, @loads)
    and @passes()
      == every at, placed in stack { stands(placed) and is_within_limit(at, placed, @loads) }
}

// If the stack passes, all of its weight reaches the pallet.
pub spec fn Inspection.keeps_weight_of(self, stack: [Placement]) -> Bool {
  total = @loads.parts_per_gram.value() * stack.sum(placed => placed.carton.weight.units)
  @loads.parts_per_gram.value() >= 1
    and (not @passes() or (@loads.on_pallet.value() == total and @loads.stranded.value() == 0))
}

pub fn inspect(stack: [Placement]) -> Inspection {
  proved require is_built_upward(stack)
  claim result.is_verdict_on(stack)

  // Rule 5: a carton is supported only if its center is strictly inside the hull of its contacts.
  claim every at, placed in stack { result.unsupported.has(at) == not stands(placed) }

  // Rule 7: a carton is overloaded exactly when it carries more than its limit.
  claim every at, placed in stack {
    result.overloaded.has(at) == not is_within_limit(at, placed, result.loads)
  }

  // If the stack passes, no carton floats, and the pallet bears exactly the total weight.
  claim if result.passes() {
    every placed in stack { not placed.contacts.is_empty() }
  }

  claim result.keeps_weight_of(stack)

  loads = share_weight(stack)
  var unsupported = List<Int>(), overloaded = List<Int>()
  for at, placed in stack {
    invariant every i: Int {
      overloaded.has(i) == (0 <= i < at and not is_within_limit(i, stack[i], loads))
    }

    invariant unsupported.is_empty() == every i in 0..at { stands(stack[i]) }
    invariant overloaded.is_empty() == every i in 0..at { is_within_limit(i, stack[i], loads) }

    if not is_supported(placed) { unsupported.push(at) }
    if loads.carried[at].compare(loads.in_parts(placed.carton.limit)) > 0 { overloaded.push(at) }
  }

  Inspection { loads, unsupported, overloaded }
}

// Whether these are just the supported cartons that tip in the finished stack, with their piles.
pub spec fn are_tips_of(stack: [Placement], listed: [Tip]) -> Bool {
  all = usual_order(stack.size)
  (every at, placed in stack {
    (any tip in listed { tip.carton == at }) == (stands(placed) and tips(stack, all, at))
  })
    and every tip in listed {
      tip.carton < stack.size and tip.pile.exact() == pile_mass(stack, all, tip.carton)
    }
}

pub fn finished_tips(stack: [Placement]) -> List<Tip> {
  proved require is_built_upward(stack)
  claim are_tips_of(stack, result)

  var piles = Piles(stack), tipped = List<Tip>()
  for at in 0..stack.size {
    invariant piles.holds(stack, usual_order(at))

    piles.add(stack, at)
  }

  for at, placed in stack {
    invariant every other in 0..stack.size {
      (any tip in tipped { tip.carton == other })
        == (other < at and stands(stack[other]) and tips(stack, usual_order(stack.size), other))
    }

    if piles.is_tipping(at) and is_supported(placed) {
      tipped.push(Tip { carton: at, pile: piles.masses[at] })
    }
  }

  tipped
}

fn is_supported(placed: Placement) -> Bool {
  claim result == stands(placed)
  claim if placed.contacts.is_empty() { not result }

  balance.is_balanced(placed.carton.footprint, placed.contacts.map(contact => contact.rect))
}
