part of stack

// The same cartons can be arranged in only one way.
proof fn one_arrangement(a: [Placement], b: [Placement], deck: Rect) {
  require is_arranged(a, deck), is_arranged(b, deck)
  require is_permutation(a.map(placed => placed.carton), b.map(placed => placed.carton))
  claim a == b

  prove every at in 0..a.size { a[at] == b[at] } by {
    same_contacts(a[at], b[at], a[..at], b[..at], deck)
  }
}

proof fn same_contacts(
  a: Placement,
  b: Placement,
  before_a: [Placement],
  before_b: [Placement],
  deck: Rect,
) {
  require a.carton == b.carton, before_a.size == before_b.size
  require every at in 0..before_a.size { before_a[at].carton == before_b[at].carton }
  require has_its_contacts(a, before_a, deck), has_its_contacts(b, before_b, deck)
  require a.contacts.strictly_sorted((one, other) => one.is_listed_before(other))
  require b.contacts.strictly_sorted((one, other) => one.is_listed_before(other))
  claim a == b

  same_members_sorted(a.contacts, b.contacts, (one, other) => one.is_listed_before(other))
}
