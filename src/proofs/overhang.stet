part of overhang

// Each contact is a base cut down to the carton's footprint, which only moves the edges that reach
// past the carton. An overhang is never measured from one of those.
proof fn contacts_measure_as_cartons_do(placed: Placement, earlier: [Placement], deck: Rect) {
  require has_its_contacts(placed, earlier, deck)
  claim every overhang: Overhang {
    is_overhang(overhang, placed.carton.footprint, contacts_with_cartons(placed))
      == is_overhang(overhang, placed.carton.footprint, footprints_under(placed, earlier))
  }

  footprint = placed.carton.footprint
  contacts = contacts_with_cartons(placed)
  bases = footprints_under(placed, earlier)

  prove every at, other in earlier {
    if placed.carton.contact_with(other.carton) is some(rect) { contacts.has(rect) }
  } by {
    if placed.carton.contact_with(other.carton) is some(rect) {
      prove placed.contacts.count_of(Contact { support: :carton(at), rect }) == 1
    }
  }

  prove every rect in contacts {
    any base in bases { footprint.overlap(base) == rect }
  }

  prove every base in bases {
    any rect in contacts { footprint.overlap(base) == rect }
  }
}
