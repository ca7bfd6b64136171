// Decides whether a stack passes, and if not, which cartons are at fault.
import ./balance
import ./loads { Loads, share_weight }
import ./stack { Placement, is_built_upward }

// Cartons are given by their positions in the loading order.
pub data Inspection { loads: Loads, unsupported: List<Int>, overloaded: List<Int> }

pub fn Inspection.passes(self) -> Bool { @unsupported.is_empty() and @overloaded.is_empty() }

pub fn inspect(stack: [Placement]) -> Inspection {
  proved require is_built_upward(stack)

  loads = share_weight(stack)
  var unsupported = List<Int>(), overloaded = List<Int>()
  for at, placed in stack {
    if not is_supported(placed) { unsupported.push(at) }
    if loads.carried[at].compare(loads.in_parts(placed.carton.limit)) > 0 { overloaded.push(at) }
  }

  Inspection { loads, unsupported, overloaded }
}

fn is_supported(placed: Placement) -> Bool {
  balance.is_balanced(placed.carton.footprint, placed.contacts.map(contact => contact.rect))
}
