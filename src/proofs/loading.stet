part of loading

spec fn is_stuck(stack: [Placement], loaded: [Size]) -> Bool {
  every at: Size { not can_place(stack, loaded, at) }
}

// Whether nothing tips so far, and all that the loader remembers is true.
spec fn Loader.is_valid(self, stack: [Placement]) -> Bool {
  @progress.is_valid(stack)
    and @pivots.size == stack.size
    and @piles.holds(stack, @progress.order)
    and is_steady(stack, @progress.order)
    and every at, last in @pivots {
      if last is some(pivot) { @piles.is_pivot_for(stack, at, pivot) }
    }
}

proof fn starts_as_usual(stack: [Placement], order: [Size], count: Size) {
  require is_usual_order_steady(stack),
    follows_rule(stack, order),
    count <= order.size <= stack.size <= Size.max_items()
  claim order[..count] == usual_order(count)
  claim count == stack.size or can_place(stack, order[..count], count)
  decreases count

  if count > 0 { starts_as_usual(stack, order, count - 1) }

  if count < stack.size { prove usual_order(count + 1) == usual_order(count) + [count] }
}
