part of inspection

// Take the cartons up to any step of a buildable order, as a plan of their own. It's accepted, and
// none of them is unsupported or overloaded.
pub proof fn every_step_of_a_buildable_order_passes(
  cartons: [Carton],
  deck: Rect,
  stack: [Placement],
  order: [Size],
  count: Int,
  loaded: [Carton],
) {
  require arrange(cartons, deck) returns whole and whole == stack
  require inspect(stack).passes(), is_buildable(stack, order)
  require 0 <= count <= order.size
  require is_permutation(loaded, order[..count].map(at => stack[at].carton))
  claim arrange(loaded, deck) returns partial
    and if inspect(partial) returns found { found.passes() }

  steps = order[..count].map(at => stack[at].carton)
  prove every i, one in steps {
    every j, other in steps { i == j or not other.collides_with(one) }
  }

  prove every one in loaded { loaded.count(other => other.collides_with(one)) <= 1 }
  if arrange(loaded, deck) returns partial
      and inspect(stack) returns full
      and inspect(partial) returns found {
    prove every carton: Carton { has_carton(partial, carton) == steps.has(carton) }
    buildable_steps_have_supports(stack, order, count, partial)
    is_arranged_as_a_part(partial, stack, deck)
    every_part_passes(stack, partial, positions_in(stack, partial), full, found)
  }
}

proof fn every_part_passes(
  stack: [Placement],
  loaded: [Placement],
  kept: [Size],
  full: Inspection,
  partial: Inspection,
) {
  require is_part_of(loaded, stack, kept), is_built_upward(stack), is_built_upward(loaded)
  require full.is_verdict_on(stack), partial.is_verdict_on(loaded), full.passes()
  claim partial.passes()

  partial_loads_are_lighter(stack, loaded, kept, full.loads, partial.loads)
  prove every at, placed in loaded { is_within_limit(at, placed, partial.loads) } by {
    limit = placed.carton.limit.units * full.loads.parts_per_gram.value()
    mul_monotonic(full.loads.carried[kept[at]].value(), limit, partial.loads.parts_per_gram.value())
  }

  prove every at, placed in loaded { stands(placed) } by {
    prove placed.contacts.map(contact => contact.rect)
      == stack[kept[at]].contacts.map(contact => contact.rect)
  }
}

proof fn buildable_steps_have_supports(
  stack: [Placement],
  order: [Size],
  count: Int,
  partial: [Placement],
) {
  require is_buildable(stack, order), 0 <= count <= order.size
  require every carton: Carton {
    has_carton(partial, carton) == any at in order[..count] { stack[at].carton == carton }
  }

  claim has_all_supports(partial, stack)
}
