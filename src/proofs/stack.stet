part of stack

// Given just the first cartons of a stack, with their rows in any order, `arrange` accepts them
// and returns that much of the same stack.
pub proof fn partial_plan_is_a_prefix(
  cartons: [Carton],
  deck: Rect,
  stack: [Placement],
  count: Int,
  loaded: [Carton],
) {
  require arrange(cartons, deck) returns whole and whole == stack
  require 0 <= count <= stack.size
  require is_permutation(loaded, stack[..count].map(placed => placed.carton))
  claim arrange(loaded, deck) == stack[..count]

  // Each carton collides only with itself, so the plan isn't refused.
  prove every one in loaded { loaded.count(other => other.collides_with(one)) <= 1 }

  if arrange(loaded, deck) returns partial { one_arrangement(partial, stack[..count], deck) }
}

// The same cartons can be arranged in only one way.
proof fn one_arrangement(a: [Placement], b: [Placement], deck: Rect) {
  require is_arranged(a, deck), is_arranged(b, deck)
  require is_permutation(a.map(placed => placed.carton), b.map(placed => placed.carton))
  claim a == b

  prove every at in 0..a.size { a[at] == b[at] } by {
    same_contacts(a[at], b[at], a[..at], b[..at], deck)
  }
}

proof fn same_contacts(
  a: Placement,
  b: Placement,
  before_a: [Placement],
  before_b: [Placement],
  deck: Rect,
) {
  require a.carton == b.carton, before_a.size == before_b.size
  require every at in 0..before_a.size { before_a[at].carton == before_b[at].carton }
  require has_its_contacts(a, before_a, deck), has_its_contacts(b, before_b, deck)
  require a.contacts.strictly_sorted((one, other) => one.is_listed_before(other))
  require b.contacts.strictly_sorted((one, other) => one.is_listed_before(other))
  claim a == b

  same_members_sorted(a.contacts, b.contacts, (one, other) => one.is_listed_before(other))
}

// ## Why cartons that have all of their supports rest just as they do in the whole stack

pub proof fn is_arranged_as_a_part(partial: [Placement], stack: [Placement], deck: Rect) {
  require is_arranged(partial, deck), is_arranged(stack, deck), has_all_supports(partial, stack)
  require stack.size <= Size.max_items(), partial.size <= Size.max_items()
  claim is_part_of(partial, stack, positions_in(stack, partial))

  kept = positions_in(stack, partial)
  prove every at, position in kept {
    position < stack.size and stack[position].carton == partial[at].carton
  }

  prove every at, placed in partial {
    stack[kept[at]].contacts == renumbered(placed.contacts, kept)
  } by {
    keeps_contacts(partial, stack, deck, kept, at)
  }
}

proof fn keeps_contacts(
  partial: [Placement],
  stack: [Placement],
  deck: Rect,
  kept: [Size],
  at: Int,
) {
  require is_arranged(partial, deck), is_arranged(stack, deck), has_all_supports(partial, stack)
  require picks_cartons(partial, stack, kept), 0 <= at < partial.size <= Size.max_items()
  claim stack[kept[at]].contacts == renumbered(partial[at].contacts, kept)

  (own, whole) = (partial[at], stack[kept[at]])
  moved = renumbered(own.contacts, kept)
  prove every contact: Contact {
    own.contacts.has(contact) == is_real(contact, own.carton, partial[..at], deck)
  }

  prove every contact in moved { whole.contacts.has(contact) }
  prove every contact in whole.contacts { moved.has(contact) } by {
    prove is_real(contact, own.carton, stack[..kept[at]], deck)
    if contact.support is :carton(below) {
      prove has_carton(partial, stack[below].carton)
      if partial.find_where(each => each.carton == stack[below].carton) is some(under) {
        prove kept[under] == below
        prove own.contacts.has(Contact { support: :carton(under), rect: contact.rect })
      }
    }
  }

  same_members_sorted(whole.contacts, moved, (one, other) => one.is_listed_before(other))
}
