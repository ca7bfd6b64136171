part of inspection

proof fn every_part_passes(
  stack: [Placement],
  loaded: [Placement],
  kept: [Size],
  full: Inspection,
  partial: Inspection,
) {
  require is_part_of(loaded, stack, kept), is_built_upward(stack), is_built_upward(loaded)
  require full.is_verdict_on(stack), partial.is_verdict_on(loaded), full.passes()
  claim partial.passes()

  partial_loads_are_lighter(stack, loaded, kept, full.loads, partial.loads)
  prove every at, placed in loaded { is_within_limit(at, placed, partial.loads) } by {
    limit = placed.carton.limit.units * full.loads.parts_per_gram.value()
    mul_monotonic(full.loads.carried[kept[at]].value(), limit, partial.loads.parts_per_gram.value())
  }

  prove every at, placed in loaded { stands(placed) } by {
    prove placed.contacts.map(contact => contact.rect)
      == stack[kept[at]].contacts.map(contact => contact.rect)
  }
}

proof fn buildable_steps_have_supports(
  stack: [Placement],
  order: [Size],
  count: Int,
  partial: [Placement],
) {
  require is_buildable(stack, order), 0 <= count <= order.size
  require every carton: Carton {
    has_carton(partial, carton) == any at in order[..count] { stack[at].carton == carton }
  }

  claim has_all_supports(partial, stack)
}
