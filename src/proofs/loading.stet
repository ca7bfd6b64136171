part of loading

spec fn is_stuck(stack: [Placement], loaded: [Size]) -> Bool {
  every at: Size { not can_place(stack, loaded, at) }
}

// Whether nothing tips so far, and all that the loader remembers is true.
spec fn Loader.is_valid(self, stack: [Placement]) -> Bool {
  @is_placed.size == stack.size
    and @cleared.size == stack.size
    and @pivots.size == stack.size
    and @piles.holds(stack, @order)
    and is_steady(stack, @order)
    and (every at, is_placed in @is_placed { is_placed == @order.has(at) })
    and (every at, count in @cleared {
      count <= at and every other in 0..count {
        @is_placed[other] or not stack[other].carton.is_beneath(stack[at].carton)
      }
    })
    and every at, last in @pivots {
      if last is some(pivot) { @piles.is_pivot_for(stack, at, pivot) }
    }
}

proof fn starts_as_usual(stack: [Placement], order: [Size], count: Size) {
  require is_usual_order_steady(stack),
    follows_rule(stack, order),
    count <= order.size <= stack.size <= Size.max_items()
  claim order[..count] == usual_order(count)
  claim count == stack.size or can_place(stack, order[..count], count)
  decreases count

  if count > 0 { starts_as_usual(stack, order, count - 1) }

  if count < stack.size { prove usual_order(count + 1) == usual_order(count) + [count] }
}
