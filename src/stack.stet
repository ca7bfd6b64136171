// Puts cartons in loading order, and finds what each one rests on.
import ./carton { Carton }
import ./geometry { Rect }

// What a carton can rest on. Another carton is given by its position in the loading order.
pub type Support = pallet | carton(Size)

pub data Contact { support: Support, rect: Rect }

// One step of the loading order. A stack is a list of these, and a partial stack is a prefix.
pub data Placement { carton: Carton, contacts: List<Contact> }

// Two cartons would take up the same space, so there's no such stack.
pub data Collision { first: Text, second: Text }

// Returns the cartons from the bottom up. Those at one height go from back to front, and then from
// left to right, so that a loader at the front starts with the farthest.
pub fn arrange(cartons: [Carton], deck: Rect) -> List<Placement> {
  in_order = cartons.sorted_by(each => (each.bottom, each.footprint.back, each.footprint.left))
  var stack = List<Placement>()
  for carton in in_order {
    if stack.first_where(placed => placed.carton.collides_with(carton)) is some(placed) {
      fail Collision { first: placed.carton.name, second: carton.name }
    }

    stack.push(Placement { carton, contacts: find_contacts(carton, stack, deck) })
  }

  stack
}

fn find_contacts(carton: Carton, stack: [Placement], deck: Rect) -> List<Contact> {
  var contacts = List<Contact>()
  if carton.contact_with_deck(deck) is some(rect) {
    contacts.push(Contact { support: :pallet, rect })
  }

  for at, placed in stack {
    if carton.contact_with(placed.carton) is some(rect) {
      contacts.push(Contact { support: :carton(at), rect })
    }
  }

  contacts
}
