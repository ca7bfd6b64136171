part of tipping_order

spec fn is_stuck(stack: [Placement], loaded: [Size]) -> Bool {
  every at: Size { not can_place(stack, loaded, at) }
}

// Whether nothing tips so far, and all that the loader remembers is true.
spec fn Loader.is_valid(self, stack: [Placement]) -> Bool {
  @progress.is_valid(stack)
    and @pivots.size == stack.size
    and @piles.holds(stack, @progress.order)
    and is_steady(stack, @progress.order)
    and every at, last in @pivots {
      if last is some(pivot) { @piles.is_pivot_for(stack, at, pivot) }
    }
}

proof fn starts_as_ready_order(
  stack: [Placement],
  preference: Preference,
  ready_order: [Size],
  order: [Size],
  count: Size,
) {
  require is_ready_order(stack, preference, ready_order), is_always_steady(stack, ready_order)
  require follows_rule(stack, preference, order), count <= order.size <= stack.size
  claim order[..count] == ready_order[..count]
  claim count == stack.size or is_next(stack, preference, order[..count], ready_order[count])
  decreases count

  if count > 0 {
    starts_as_ready_order(stack, preference, ready_order, order, count - 1)
  }

  if count < stack.size {
    prove ready_order[..count + 1] == ready_order[..count] + [ready_order[count]]
  }
}

pub proof fn finished_stack_is_steady(
  stack: [Placement],
  preference: Preference,
  ready_order: [Size],
) {
  require is_ready_order(stack, preference, ready_order), is_always_steady(stack, ready_order)
  require stack.size <= Size.max_items()
  claim is_steady(stack, usual_order(stack.size))

  prove every step, at in ready_order { is_ready(stack, ready_order[..step], at) }

  pigeonhole_in_range(ready_order, at => at, 0, stack.size)
  prove has_each_once(stack, ready_order)
  prove has_each_once(stack, usual_order(stack.size))
  order_is_ignored(stack, ready_order, usual_order(stack.size))
}
