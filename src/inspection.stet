// Finds the cartons that are at fault in a finished stack.
import ./balance
import ./carton { Carton }
import ./geometry { Rect }
import ./loading_order { is_buildable }
import ./mass { Mass }
import ./piles { Piles, pile_mass, tips }
import ./stack {
  Placement, arrange, has_all_supports, has_carton, is_arranged_as_a_part, is_built_upward,
  is_part_of, partial_plan_is_a_prefix, positions_in, renumbered, usual_order,
}
import ./weight_sharing { Loads, is_shared_by_area, partial_loads_are_lighter, share_weight }

part proofs/inspection

// The checks that are made whatever the options. Cartons are given by their positions in the stack.
pub data Inspection { loads: Loads, unsupported: List<Int>, overloaded: List<Int> }

// A carton that tips in the finished stack.
pub data Tip { carton: Size, pile: Mass }

pub fn Inspection.passes(self) -> Bool { @unsupported.is_empty() and @overloaded.is_empty() }

spec fn stands(placed: Placement) -> Bool {
  balance.is_center_inside_hull(
    placed.carton.footprint,
    placed.contacts.map(contact => contact.rect),
  )
}

spec fn is_within_limit(at: Int, placed: Placement, loads: Loads) -> Bool {
  0 <= at < loads.carried.size
    and loads.carried[at].value() <= placed.carton.limit.units * loads.parts_per_gram.value()
}

// Whether this has the stack's true loads, and passes exactly if every carton does.
spec fn Inspection.is_verdict_on(self, stack: [Placement]) -> Bool {
  is_shared_by_area(stack, @loads)
    and @passes()
      == every at, placed in stack { stands(placed) and is_within_limit(at, placed, @loads) }
}

// If the stack passes, all of its weight reaches the pallet.
pub spec fn Inspection.keeps_weight_of(self, stack: [Placement]) -> Bool {
  total = @loads.parts_per_gram.value() * stack.sum(placed => placed.carton.weight.units)
  @loads.parts_per_gram.value() >= 1
    and (not @passes() or (@loads.on_pallet.value() == total and @loads.stranded.value() == 0))
}

pub fn inspect(stack: [Placement]) -> Inspection {
  proved require is_built_upward(stack)
  claim result.is_verdict_on(stack)
  claim every at, placed in stack { result.unsupported.has(at) == not stands(placed) }
  claim every at, placed in stack {
    result.overloaded.has(at) == not is_within_limit(at, placed, result.loads)
  }

  // If the stack passes, no carton floats, and the pallet bears exactly the total weight.
  claim if result.passes() {
    every placed in stack { not placed.contacts.is_empty() }
  }

  claim result.keeps_weight_of(stack)

  loads = share_weight(stack)
  var unsupported = List<Int>(), overloaded = List<Int>()
  for at, placed in stack {
    invariant every i: Int {
      overloaded.has(i) == (0 <= i < at and not is_within_limit(i, stack[i], loads))
    }

    invariant unsupported.is_empty() == every i in 0..at { stands(stack[i]) }
    invariant overloaded.is_empty() == every i in 0..at { is_within_limit(i, stack[i], loads) }

    if not is_supported(placed) { unsupported.push(at) }
    if loads.carried[at].compare(loads.in_parts(placed.carton.limit)) > 0 { overloaded.push(at) }
  }

  Inspection { loads, unsupported, overloaded }
}

// Whether these are just the supported cartons that tip in the finished stack, with their piles.
pub spec fn are_tips_of(stack: [Placement], listed: [Tip]) -> Bool {
  all = usual_order(stack.size)
  (every at, placed in stack {
    (any tip in listed { tip.carton == at }) == (stands(placed) and tips(stack, all, at))
  })
    and every tip in listed {
      tip.carton < stack.size and tip.pile.exact() == pile_mass(stack, all, tip.carton)
    }
}

pub fn finished_tips(stack: [Placement]) -> List<Tip> {
  proved require is_built_upward(stack)
  claim are_tips_of(stack, result)

  var piles = Piles(stack), tipped = List<Tip>()
  for at in 0..stack.size {
    invariant piles.holds(stack, usual_order(at))

    piles.add(stack, at)
  }

  for at, placed in stack {
    invariant every other in 0..stack.size {
      (any tip in tipped { tip.carton == other })
        == (other < at and stands(stack[other]) and tips(stack, usual_order(stack.size), other))
    }

    if piles.is_tipping(at) and is_supported(placed) {
      tipped.push(Tip { carton: at, pile: piles.masses[at] })
    }
  }

  tipped
}

fn is_supported(placed: Placement) -> Bool {
  claim result == stands(placed)
  claim if placed.contacts.is_empty() { not result }

  balance.is_balanced(placed.carton.footprint, placed.contacts.map(contact => contact.rect))
}

// If a plan passes, so does a plan of just the first `count` cartons in its usual order, whatever
// the order of that plan's rows. So only the whole stack has to be inspected.
pub proof fn every_partial_plan_passes(
  cartons: [Carton],
  deck: Rect,
  stack: [Placement],
  count: Int,
  loaded: [Carton],
) {
  require arrange(cartons, deck) returns whole and whole == stack
  require inspect(stack).passes()
  require 0 <= count <= stack.size
  require is_permutation(loaded, stack[..count].map(placed => placed.carton))
  claim arrange(loaded, deck) == stack[..count]
  claim if inspect(stack[..count]) returns partial { partial.passes() }

  partial_plan_is_a_prefix(cartons, deck, stack, count, loaded)
  if inspect(stack) returns full and inspect(stack[..count]) returns partial {
    every_partial_stack_passes(stack, count, full, partial)
  }
}

// A stack that passes also passes wherever the loader stops.
pub proof fn every_partial_stack_passes(
  stack: [Placement],
  count: Int,
  full: Inspection,
  partial: Inspection,
) {
  require 0 <= count <= stack.size, is_built_upward(stack)
  require full.is_verdict_on(stack), partial.is_verdict_on(stack[..count])
  require full.passes()
  claim partial.passes()

  kept = usual_order(count)
  every_part_passes(stack, stack[..count], kept, full, partial)
}

// Take the cartons up to any step of a buildable order, as a plan of their own. It's accepted, and
// none of them is unsupported or overloaded.
pub proof fn every_step_of_a_buildable_order_passes(
  cartons: [Carton],
  deck: Rect,
  stack: [Placement],
  order: [Size],
  count: Int,
  loaded: [Carton],
) {
  require arrange(cartons, deck) returns whole and whole == stack
  require inspect(stack).passes(), is_buildable(stack, order)
  require 0 <= count <= order.size
  require is_permutation(loaded, order[..count].map(at => stack[at].carton))
  claim arrange(loaded, deck) returns partial
    and if inspect(partial) returns found { found.passes() }

  steps = order[..count].map(at => stack[at].carton)
  prove every i, one in steps {
    every j, other in steps { i == j or not other.collides_with(one) }
  }

  prove every one in loaded { loaded.count(other => other.collides_with(one)) <= 1 }
  if arrange(loaded, deck) returns partial
      and inspect(stack) returns full
      and inspect(partial) returns found {
    prove every carton: Carton { has_carton(partial, carton) == steps.has(carton) }
    buildable_steps_have_supports(stack, order, count, partial)
    is_arranged_as_a_part(partial, stack, deck)
    every_part_passes(stack, partial, positions_in(stack, partial), full, found)
  }
}
