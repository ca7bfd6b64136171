// Keeps the mass of each carton's pile as cartons are added.
//
// A carton's pile is itself, and every carton that rests on something and only on cartons of that
// pile. Two piles are either apart or one inside the other, so those that hold a carton form a
// chain, from its own down to the lowest. A pile is given by the position of the carton at its
// base.
import ./geometry { Rect }
import ./hull { Edge, edges_around, is_hull_of, is_past, tips_over, topples }
import ./mass { ExactMass, Mass }
import ./stack { Placement, is_built_upward }

part proofs/piles

pub spec fn is_in_pile(stack: [Placement], base: Size, at: Size) -> Bool {
  claim if result { base <= at }
  decreases at

  if at == base { return true }
  at < stack.size and not stack[at].contacts.is_empty() and every contact in stack[at].contacts {
    contact.support is :carton(below) and below < at and is_in_pile(stack, base, below)
  }
}

// The mass of a pile when just the `loaded` cartons have been placed.
pub spec fn pile_mass(stack: [Placement], loaded: [Size], base: Size) -> ExactMass {
  last = loaded.last() else return ExactMass { grams: 0, moment_x: 0, moment_y: 0 }
  before = pile_mass(stack, loaded[..loaded.size - 1], base)
  if last < stack.size and is_in_pile(stack, base, last) {
    before.plus(stack[last].carton)
  } else {
    before
  }
}

// Whether a carton rests on something, and its pile would topple from there.
pub spec fn tips(stack: [Placement], loaded: [Size], base: Size) -> Bool {
  base < stack.size
    and not stack[base].contacts.is_empty()
    and topples(pile_mass(stack, loaded, base), contact_rects(stack[base]))
}

spec fn contact_rects(placed: Placement) -> [Rect] { placed.contacts.map(contact => contact.rect) }

pub spec fn is_steady(stack: [Placement], loaded: [Size]) -> Bool {
  every base: Size { not tips(stack, loaded, base) }
}

// Whether a carton tips, and is the first in the stack that does, and so the lowest.
pub spec fn is_lowest_to_tip(stack: [Placement], loaded: [Size], base: Size) -> Bool {
  tips(stack, loaded, base)
    and every other: Size { base <= other or not tips(stack, loaded, other) }
}

pub type Piles {
  enclosing: List<Size?>,  // The next pile down the chain.
  edges: List<List<Edge>>,
  pub readonly masses: List<Mass>,
}

// An edge of the support of the carton at position `base`.
pub data Pivot { base: Size, edge: Edge }

// Returns the stack's piles, with no cartons in them yet.
pub fn Piles.new(stack: [Placement]) -> Piles {
  proved require is_built_upward(stack)
  claim result.holds(stack, [])

  var enclosing = List<Size?>()
  for at in 0..stack.size { enclosing.push(smallest_pile_under(stack, at, enclosing)) }

  Piles {
    enclosing,
    edges: stack.map(placed => edges_around(placed.contacts.map(contact => contact.rect))),
    masses: List.filled(stack.size, Mass {}),
  }
}

// Adds the carton at position `at` to each pile that it belongs to.
pub fn Piles.add(edit self, stack: [Placement], at: Size) {
  proved require at < stack.size, @fits(stack)
  claim @enclosing == old @enclosing and @edges == old @edges and @fits(stack)
  claim every loaded: [Size] {
    if (old self).holds(stack, loaded) { @holds(stack, loaded + [at]) }
  }

  added = Mass.of(stack[at].carton)
  var next: Size? = at
  while next is some(base) {
    invariant every pile in 0..stack.size {
      @masses[pile].exact()
        == if is_in_pile(stack, pile, at) and not pile_has(stack, pile, next) {
          (old @masses)[pile].exact().plus(stack[at].carton)
        } else {
          (old @masses)[pile].exact()
        }
    }

    invariant is_on_chain(stack, at, next)

    @masses[base] = @masses[base].plus(added)
    next = @enclosing[base]
  }
}

pub fn Piles.is_tipping(self, base: Size) -> Bool {
  claim every stack: [Placement] {
    every loaded: [Size] {
      if @holds(stack, loaded) { result == tips(stack, loaded, base) }
    }
  }

  @edges[base].any(edge => tips_over(@masses[base], edge))
}

// If the carton at position `at` were added, returns an edge of the lowest carton that it would
// tip.
pub fn Piles.lowest_pivot(self, stack: [Placement], at: Size) -> Pivot? {
  proved require at < stack.size, @fits(stack)
  claim if result is some(pivot) {
    @is_pivot_for(stack, at, pivot) and @would_tip(stack, at, pivot.base)
  }

  claim every pile: Size {
    if @would_tip(stack, at, pile) { result is some(pivot) and pivot.base <= pile }
  }

  added = Mass.of(stack[at].carton)
  var next: Size? = at, lowest: Pivot? = none
  while next is some(base) {
    invariant is_on_chain(stack, at, next)
    invariant if lowest is some(pivot) {
      @is_pivot_for(stack, at, pivot)
        and @would_tip(stack, at, pivot.base)
        and if next is some(lower) { lower < pivot.base }
    }

    invariant every done: Size {
      if @would_tip(stack, at, done) and not pile_has(stack, done, next) {
        lowest is some(pivot) and pivot.base <= done
      }
    }

    pile = @masses[base].plus(added)
    prove pile.exact() == @masses[base].exact().plus(stack[at].carton)
    if @edges[base].first_where(each => tips_over(pile, each)) is some(edge) {
      lowest = Pivot { base, edge }
    }

    next = @enclosing[base]
  }

  lowest
}

pub fn Piles.would_tip_over(self, stack: [Placement], at: Size, pivot: Pivot) -> Bool {
  proved require at < stack.size, @fits(stack), @is_pivot_for(stack, at, pivot)
  claim if result { @would_tip(stack, at, pivot.base) }

  tips_over(@masses[pivot.base].plus(Mass.of(stack[at].carton)), pivot.edge)
}

// Returns the smallest pile that has all of a carton's supports.
fn smallest_pile_under(stack: [Placement], at: Size, enclosing: [Size?]) -> Size? {
  proved require at < stack.size,
    enclosing.size == at,
    is_built_upward(stack),
    is_chained(stack, enclosing)
  claim is_next_down(stack, at, result)

  contacts = stack[at].contacts
  var smallest: Size? = none
  for count, contact in contacts {
    invariant (smallest is none) == (count == 0) and if smallest is some(pile) { pile < at }
    invariant every base: Size {
      pile_has(stack, base, smallest)
        == (count > 0 and every done in contacts[..count] {
          done.support is :carton(under) and is_in_pile(stack, base, under)
        })
    }

    :carton(below) = contact.support else return none
    smallest = try smallest_pile_with(smallest else below, below, enclosing, proof_only(stack))
  }

  smallest
}

fn smallest_pile_with(
  first: Size,
  second: Size,
  enclosing: [Size?],
  stack: ProofOnly<List<Placement>>,
) -> Size? {
  proved require first < enclosing.size, second < enclosing.size, is_chained(stack, enclosing)
  claim if result is some(pile) { pile <= first }
  claim every base: Size {
    pile_has(stack, base, result) == has_both(stack, base, first, second)
  }

  var one: Size = first, other: Size = second
  while one != other {
    invariant every base: Size {
      has_both(stack, base, one, other) == has_both(stack, base, first, second)
    }

    if one > other { one = try enclosing[one] } else { other = try enclosing[other] }
  }

  one
}
