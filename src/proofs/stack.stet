part of stack

proof fn prefix_is_arranged(stack: [Placement], count: Int, deck: Rect) {
  require 0 <= count <= stack.size, is_arranged(stack, deck)
  claim is_arranged(stack[..count], deck)

  prove every at in 0..count { stack[..count][..at] == stack[..at] }
}

proof fn collides_only_with_itself(one: Carton, rows: [Carton], in_order: [Carton]) {
  require is_permutation(rows, in_order), rows.has(one)
  require every i, first in in_order {
    every j, second in in_order { not first.collides_with(second) or j == i }
  }

  claim rows.count(other => other.collides_with(one)) <= 1

  if in_order.find(one) is some(at) {
    prove in_order[..at].count(other => other.collides_with(one)) == 0
    prove in_order[at + 1..].count(other => other.collides_with(one)) == 0
    prove in_order.count(other => other.collides_with(one)) <= 1
  }
}

// The same cartons can be arranged in only one way.
proof fn one_arrangement(a: [Placement], b: [Placement], deck: Rect) {
  require is_arranged(a, deck), is_arranged(b, deck)
  require is_permutation(a.map(placed => placed.carton), b.map(placed => placed.carton))
  claim a == b

  same_members_sorted(
    a.map(placed => placed.carton),
    b.map(placed => placed.carton),
    (one, other) => goes_before(one, other),
  )
  prove a.size == b.size
  prove every at in 0..a.size { a[at].carton == b[at].carton }
  prove every at in 0..a.size { a[at] == b[at] } by {
    same_contacts(a[at], b[at], a[..at], b[..at], deck)
  }
}

proof fn same_contacts(
  a: Placement,
  b: Placement,
  before_a: [Placement],
  before_b: [Placement],
  deck: Rect,
) {
  require a.carton == b.carton, before_a.size == before_b.size
  require every at in 0..before_a.size { before_a[at].carton == before_b[at].carton }
  require has_its_contacts(a, before_a, deck), has_its_contacts(b, before_b, deck)
  require a.contacts.strictly_sorted((one, other) => one.is_listed_before(other))
  require b.contacts.strictly_sorted((one, other) => one.is_listed_before(other))
  claim a == b

  prove every contact: Contact { a.contacts.count_of(contact) == b.contacts.count_of(contact) }

  same_members_sorted(a.contacts, b.contacts, (one, other) => one.is_listed_before(other))
}
