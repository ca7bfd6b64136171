part of loading

spec fn is_stuck(stack: [Placement], loaded: [Size]) -> Bool {
  every at: Size { not can_place(stack, loaded, at) }
}

// Whether nothing tips so far, and all that the loader remembers is true.
spec fn Loader.is_valid(self, stack: [Placement]) -> Bool {
  @progress.is_valid(stack)
    and @pivots.size == stack.size
    and @piles.holds(stack, @progress.order)
    and is_steady(stack, @progress.order)
    and every at, last in @pivots {
      if last is some(pivot) { @piles.is_pivot_for(stack, at, pivot) }
    }
}

proof fn starts_as_plain(
  stack: [Placement],
  preference: Preference,
  plain: [Size],
  order: [Size],
  count: Size,
) {
  require is_plain_order(stack, preference, plain), is_always_steady(stack, plain)
  require follows_rule(stack, preference, order), count <= order.size <= stack.size
  claim order[..count] == plain[..count]
  claim count == stack.size or is_next(stack, preference, order[..count], plain[count])
  decreases count

  if count > 0 { starts_as_plain(stack, preference, plain, order, count - 1) }

  if count < stack.size { prove plain[..count + 1] == plain[..count] + [plain[count]] }
}

pub proof fn finished_stack_is_steady(stack: [Placement], preference: Preference, plain: [Size]) {
  require is_plain_order(stack, preference, plain), is_always_steady(stack, plain)
  require stack.size <= Size.max_items()
  claim is_steady(stack, usual_order(stack.size))

  prove every step, at in plain { is_ready(stack, plain[..step], at) }

  pigeonhole_in_range(plain, at => at, 0, stack.size)
  prove has_each_once(stack, plain)
  prove has_each_once(stack, usual_order(stack.size))
  order_is_ignored(stack, plain, usual_order(stack.size))
}
