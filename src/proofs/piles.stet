part of piles

spec fn pile_has(stack: [Placement], base: Size, carton: Size?) -> Bool {
  carton is some(at) and is_in_pile(stack, base, at)
}

spec fn has_both(stack: [Placement], base: Size, one: Size, other: Size) -> Bool {
  is_in_pile(stack, base, one) and is_in_pile(stack, base, other)
}

// Whether a carton is in just its own pile, and those that `next` is in.
spec fn is_next_down(stack: [Placement], at: Size, next: Size?) -> Bool {
  (if next is some(lower) { lower < at }) and every base: Size {
    is_in_pile(stack, base, at) == (base == at or pile_has(stack, base, next))
  }
}

spec fn is_chained(stack: [Placement], enclosing: [Size?]) -> Bool {
  enclosing.size <= Size.max_items()
    and every at, next in enclosing { is_next_down(stack, at, next) }
}

spec fn is_on_chain(stack: [Placement], at: Size, link: Size?) -> Bool {
  (if link is some(lower) { lower <= at }) and every base: Size {
    if pile_has(stack, base, link) { is_in_pile(stack, base, at) }
  }
}

// Whether these are the piles of this stack, whatever is in them.
pub spec fn Piles.fits(self, stack: [Placement]) -> Bool {
  @enclosing.size == stack.size
    and @edges.size == stack.size
    and @masses.size == stack.size
    and is_chained(stack, @enclosing)
    and every at, placed in stack {
      if placed.contacts.is_empty() {
        @edges[at].is_empty()
      } else {
        is_hull_of(@edges[at], contact_rects(placed))
      }
    }
}

pub spec fn Piles.holds(self, stack: [Placement], loaded: [Size]) -> Bool {
  @fits(stack) and every base, mass in @masses { mass.exact() == pile_mass(stack, loaded, base) }
}

pub spec fn Piles.is_pivot_for(self, stack: [Placement], at: Size, pivot: Pivot) -> Bool {
  is_in_pile(stack, pivot.base, at)
    and pivot.base < @edges.size
    and @edges[pivot.base].has(pivot.edge)
}

pub spec fn Piles.would_tip(self, stack: [Placement], at: Size, base: Size) -> Bool {
  at < stack.size
    and base < @edges.size
    and base < @masses.size
    and is_in_pile(stack, base, at)
    and any edge in @edges[base] { is_past(@masses[base].exact().plus(stack[at].carton), edge) }
}

// If nothing tips yet, a carton can only tip the piles that it joins.
pub proof fn tipped_by_adding(piles: Piles, stack: [Placement], loaded: [Size], at: Size) {
  require at < stack.size, piles.holds(stack, loaded), is_steady(stack, loaded)
  claim every base: Size {
    tips(stack, loaded + [at], base) == piles.would_tip(stack, at, base)
  }
}

// What tips depends on which cartons are loaded, and not on their order.
pub proof fn order_is_ignored(stack: [Placement], one: [Size], other: [Size]) {
  require is_permutation(one, other)
  claim is_steady(stack, one) == is_steady(stack, other)

  prove every base: Size { pile_mass(stack, one, base) == pile_mass(stack, other, base) } by {
    pile_mass_is_a_sum(stack, one, base)
    pile_mass_is_a_sum(stack, other, base)  // Both are sums of the same terms.
  }
}

proof fn pile_mass_is_a_sum(stack: [Placement], loaded: [Size], base: Size) {
  claim pile_mass(stack, loaded, base) == ExactMass {
    grams: loaded.sum(at => pile_mass(stack, [at], base).grams),
    moment_x: loaded.sum(at => pile_mass(stack, [at], base).moment_x),
    moment_y: loaded.sum(at => pile_mass(stack, [at], base).moment_y),
  }

  decreases loaded.size

  if loaded.size > 0 { pile_mass_is_a_sum(stack, loaded[..loaded.size - 1], base) }
}
