// Keeps the mass of each carton's pile as cartons are added.
//
// A carton's pile is itself, and every carton that rests on something and only on cartons of that
// pile. Two piles are either apart or one inside the other, so those that hold a carton form a
// chain, from its own down to the lowest. A pile is given by the position of the carton at its
// base.
import ./hull { Edge, edges_around, tips_over }
import ./mass { Mass }
import ./stack { Contact, Placement }

pub type Piles {
  enclosing: List<Size?>,  // The next pile down the chain.
  edges: List<List<Edge>>,
  pub readonly masses: List<Mass>,
}

// An edge of the support of the carton at position `base`.
pub data Pivot { base: Size, edge: Edge }

// Returns the stack's piles, with no cartons in them yet.
pub fn Piles.new(stack: [Placement]) -> Piles {
  var enclosing = List<Size?>()
  for placed in stack {
    enclosing.push(smallest_pile_under(placed.contacts, enclosing))
  }

  Piles {
    enclosing,
    edges: stack.map(placed => edges_around(placed.contacts.map(contact => contact.rect))),
    masses: List.filled(stack.size, Mass {}),
  }
}

// Adds the carton at position `at` to each pile that it belongs to.
pub fn Piles.add(edit self, stack: [Placement], at: Size) {
  added = Mass.of(stack[at].carton)
  var next: Size? = at
  while next is some(base) {
    @masses[base] = @masses[base].plus(added)
    next = @enclosing[base]
  }
}

pub fn Piles.is_tipping(self, base: Size) -> Bool {
  @edges[base].any(edge => tips_over(@masses[base], edge))
}

// If the carton at position `at` were added, returns an edge of the lowest carton that it would
// tip.
pub fn Piles.lowest_pivot(self, stack: [Placement], at: Size) -> Pivot? {
  added = Mass.of(stack[at].carton)
  var next: Size? = at, lowest: Pivot? = none
  while next is some(base) {
    pile = @masses[base].plus(added)
    if @edges[base].first_where(each => tips_over(pile, each)) is some(edge) {
      lowest = Pivot { base, edge }
    }

    next = @enclosing[base]
  }

  lowest
}

// `pivot` has to be one that `lowest_pivot` once returned for the same carton.
pub fn Piles.would_tip_over(self, stack: [Placement], at: Size, pivot: Pivot) -> Bool {
  tips_over(@masses[pivot.base].plus(Mass.of(stack[at].carton)), pivot.edge)
}

// Returns the smallest pile that has all of a carton's supports.
fn smallest_pile_under(contacts: [Contact], enclosing: [Size?]) -> Size? {
  var smallest: Size? = none
  for contact in contacts {
    :carton(below) = contact.support else return none
    smallest = try smallest_pile_with(smallest else below, below, enclosing)
  }

  smallest
}

fn smallest_pile_with(first: Size, second: Size, enclosing: [Size?]) -> Size? {
  var one: Size = first, other: Size = second
  while one != other {
    if one > other { one = try enclosing[one] } else { other = try enclosing[other] }
  }

  one
}
