// Puts cartons in the usual order, and finds what each one rests on.
import ./carton { Carton }
import ./geometry { Rect }

part proofs/stack

// What a carton can rest on. Another carton is given by its position in the usual order.
pub type Support = pallet | carton(Size)

pub data Contact { support: Support, rect: Rect }

// One step of the usual order. A stack is a list of these, and a partial stack is a prefix.
pub data Placement { carton: Carton, contacts: List<Contact> }

// Two cartons would take up the same space, so there's no such stack.
pub data Collision { first: Text, second: Text }

// Whether `contact` is where `carton` rests on the deck, or on one of the `earlier` cartons.
pub spec fn is_real(contact: Contact, carton: Carton, earlier: [Placement], deck: Rect) -> Bool {
  match contact.support {
    :pallet => carton.contact_with_deck(deck) == contact.rect
    :carton(at) => at < earlier.size and carton.contact_with(earlier[at].carton) == contact.rect
  }
}

// Whether a carton has each of its contacts with the deck and the `earlier` cartons once, and no
// others.
pub spec fn has_its_contacts(placed: Placement, earlier: [Placement], deck: Rect) -> Bool {
  every contact: Contact {
    placed.contacts.count_of(contact)
      == if is_real(contact, placed.carton, earlier, deck) { 1 } else { 0 }
  }
}

// Whether each contact with a carton is with one that's both earlier and lower.
pub spec fn is_built_upward(stack: [Placement]) -> Bool {
  every at, placed in stack {
    every contact in placed.contacts {
      if contact.support is :carton(below) {
        below < at and stack[below].carton.bottom < placed.carton.bottom
      }
    }
  }
}

// Lower cartons go first, then those farther back, and then those farther left.
pub spec fn goes_before(one: Carton, other: Carton) -> Bool {
  if one.bottom != other.bottom { return one.bottom < other.bottom }
  if one.footprint.back != other.footprint.back { return one.footprint.back < other.footprint.back }
  one.footprint.left < other.footprint.left
}

pub spec fn Contact.is_listed_before(self, other: Contact) -> Bool {
  :carton(later) = other.support else return false
  :carton(earlier) = @support else return true
  earlier < later
}

// Whether the cartons are in the usual order, and each lists its contacts in that order too.
pub spec fn is_arranged(stack: [Placement], deck: Rect) -> Bool {
  every at, placed in stack {
    has_its_contacts(placed, stack[..at], deck)
      and placed.contacts.strictly_sorted((one, other) => one.is_listed_before(other))
      and every i in 0..at { goes_before(stack[i].carton, placed.carton) }
  }
}

pub spec fn usual_order(count: Size) -> [Size] {
  claim result.size == count and every step, at in result { at == step }
  claim every at: Size { result.has(at) == (at < count) }

  if count == 0 { return [] }
  last: Size = count - 1
  usual_order(last) + [last]
}

// Whether `partial` is just the cartons at the positions `kept`, each with all of its contacts.
pub spec fn is_part_of(partial: [Placement], stack: [Placement], kept: [Size]) -> Bool {
  picks_cartons(partial, stack, kept) and every at, placed in partial {
    stack[kept[at]].contacts == renumbered(placed.contacts, kept)
  }
}

pub spec fn picks_cartons(partial: [Placement], stack: [Placement], kept: [Size]) -> Bool {
  kept.size == partial.size and every at, position in kept {
    position < stack.size
      and stack[position].carton == partial[at].carton
      and every earlier in 0..at { kept[earlier] < position }
  }
}

pub spec fn renumbered(contacts: [Contact], kept: [Size]) -> [Contact] {
  contacts.map(contact => Contact { support: contact.support.in_whole(kept), rect: contact.rect })
}

pub spec fn Support.in_whole(self, kept: [Size]) -> Support {
  if self is :carton(at) and at < kept.size { :carton(kept[at]) } else { self }
}

// Whether `partial` has only cartons of the stack, and has all that they rest on there.
pub spec fn has_all_supports(partial: [Placement], stack: [Placement]) -> Bool {
  every placed in partial {
    has_carton(stack, placed.carton) and every lower in stack {
      placed.carton.contact_with(lower.carton) is none or has_carton(partial, lower.carton)
    }
  }
}

pub spec fn has_carton(stack: [Placement], carton: Carton) -> Bool {
  any placed in stack { placed.carton == carton }
}

pub spec fn positions_in(stack: [Placement], partial: [Placement]) -> [Size] {
  partial.map(
    placed => Size.of(stack.find_where(each => each.carton == placed.carton) else 0) else 0
  )
}

// Returns the cartons from the bottom up. Those at one height go from back to front, and then from
// left to right, so that a loader at the front starts with the farthest.
pub fn arrange(cartons: [Carton], deck: Rect) -> List<Placement> {
  // A plan is refused only if some carton takes up the space of another, as well as its own.
  claim if fails {
    any one in cartons { cartons.count(other => other.collides_with(one)) >= 2 }
  }

  // The cartons that the refusal names do collide, and aren't one carton named twice.
  claim if fails Collision(named) {
    any one in cartons {
      any other in cartons {
        one.name == named.first
          and other.name == named.second
          and one.collides_with(other)
          and (one != other or cartons.count_of(one) >= 2)
      }
    }
  }

  // Every carton is placed once.
  claim if succeeds { is_permutation(result.map(placed => placed.carton), cartons) }

  // A carton is placed only after everything that supports it, and never into another.
  claim if succeeds {
    every i, one in result {
      every j, other in result {
        (one.carton.contact_with(other.carton) is none or j < i)
          and (not one.carton.collides_with(other.carton) or j == i)
      }
    }
  }

  claim if succeeds {
    every at, placed in result { has_its_contacts(placed, result[..at], deck) }
  }

  claim if succeeds { is_built_upward(result) }
  claim if succeeds { is_arranged(result, deck) }

  in_order = cartons.sorted_by(each => (each.bottom, each.footprint.back, each.footprint.left))
  var stack = List<Placement>()
  for count, carton in in_order {
    invariant stack.size == count
    invariant every at, placed in stack { placed.carton == in_order[at] }

    if stack.first_where(placed => placed.carton.collides_with(carton)) is some(placed) {
      prove in_order[..count].count(other => other.collides_with(carton)) >= 1
      fail Collision { first: placed.carton.name, second: carton.name }
    }

    stack.push(place(carton, stack, deck))
  }

  stack
}

fn place(carton: Carton, stack: [Placement], deck: Rect) -> Placement {
  claim result.carton == carton and has_its_contacts(result, stack, deck)
  claim every contact in result.contacts { is_real(contact, carton, stack, deck) }
  claim result.contacts.strictly_sorted((one, other) => one.is_listed_before(other))

  var contacts = List<Contact>()
  if carton.contact_with_deck(deck) is some(rect) {
    contacts.push(Contact { support: :pallet, rect })
  }

  for at, placed in stack {
    if carton.contact_with(placed.carton) is some(rect) {
      contacts.push(Contact { support: :carton(at), rect })
    }
  }

  Placement { carton, contacts }
}
