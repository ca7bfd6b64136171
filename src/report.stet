// Words the result of an inspection for planners and loaders.
import big { Integer }
import unicode
import ./carton { Weight }
import ./geometry { Rect }
import ./inspection { Inspection }
import ./loads { Loads }
import ./overhang { Overhang }
import ./stack { Placement, Support }

pub fn describe(stack: [Placement], deck: Rect, found: Inspection) -> Text {
  loads = found.loads
  sections = [
    summary(stack, found),
    if found.passes() {
      loading_order(stack, loads)
    } else {
      "Loading order: none, since the stack fails\n"
    },
    section("Overhangs", stack.flat_map(placed => overhangs(placed, deck))),
    section(
      "Overloaded",
      found.overloaded.map(at => overload(stack[at], loads.carried[at], loads)),
    ),
    section("Unsupported", found.unsupported.map(at => lack_of_support(stack, stack[at]))),
  ]

  sections.join("\n")
}

// Lists each rectangle where a carton rests on something, with the exact load that it bears.
pub fn describe_contacts(stack: [Placement], loads: Loads) -> Text {
  var rows: List<List<Text>> = [["carton", "rests on", "x", "y", "length", "width", "load"]]
  for at, placed in stack {
    for contact in placed.contacts {
      rect = contact.rect
      rows.push([
        placed.carton.name,
        support_name(stack, contact.support),
        "{rect.left}",
        "{rect.back}",
        "{rect.right - rect.left}",
        "{rect.front - rect.back}",
        exact_kilograms(loads.through(at, placed, contact), loads),
      ])
    }
  }

  table_section("Contacts", rows, [:left, :left, :right, :right, :right, :right])
}

fn summary(stack: [Placement], found: Inspection) -> Text {
  loads = found.loads
  var total = Integer.from_int(0)
  for placed in stack { total = total.add(loads.in_parts(placed.carton.weight)) }

  verdict = if found.passes() { "PASS" } else { "FAIL" }
  var text = "{verdict}: {stack.size.with_noun("carton", "cartons")}\n"
  text += "Total weight: {kilograms(total, loads)} kg\n"
  text += "Load on the pallet: {kilograms(loads.on_pallet, loads)} kg\n"
  if not loads.stranded.is_zero() {
    text += "Resting on nothing: {kilograms(loads.stranded, loads)} kg\n"
  }

  text
}

fn loading_order(stack: [Placement], loads: Loads) -> Text {
  var rows: List<List<Text>> = [["step", "carton", "x", "y", "z", "carries", "limit", "rests on"]]
  for at, placed in stack {
    carton = placed.carton
    rows.push([
      "{at + 1}",
      carton.name,
      "{carton.footprint.left}",
      "{carton.footprint.back}",
      "{carton.bottom}",
      kilograms(loads.carried[at], loads),
      plain(carton.limit),
      support_names(stack, placed),
    ])
  }

  table_section("Loading order", rows, [:right, :left, :right, :right, :right, :right, :right])
}

fn overhangs(placed: Placement, deck: Rect) -> List<Text> {
  name = placed.carton.name
  overhang_line(name, "the pallet", overhang.past_pallet(placed, deck))
    + overhang_line(name, "its support", overhang.past_supports(placed))
}

fn overhang_line(name: Str, base: Str, sides: [Overhang]) -> List<Text> {
  if sides.is_empty() { return [] }
  distances = sides.map(each => "{each.distance} mm at the {each.side.name}").join(", ")
  ["{name} overhangs {base} by {distances}"]
}

fn overload(placed: Placement, carried: Integer, loads: Loads) -> Text {
  carton = placed.carton
  "{carton.name} carries {kilograms(carried, loads)} kg, over its limit of {plain(carton.limit)} kg"
}

fn lack_of_support(stack: [Placement], placed: Placement) -> Text {
  name = placed.carton.name
  if placed.contacts.is_empty() { return "{name} rests on nothing" }
  "{name} has its center on or past the edge of its support ({support_names(stack, placed)})"
}

fn support_names(stack: [Placement], placed: Placement) -> Text {
  placed.contacts.map(contact => support_name(stack, contact.support)).join(", ")
}

fn support_name(stack: [Placement], support: Support) -> Text {
  match support {
    :pallet => "the pallet"
    :carton(at) => stack[at].carton.name
  }
}

// The first row has the headings.
fn table_section(title: Str, rows: [List<Text>], alignments: [unicode.Align]) -> Text {
  text = unicode.format_table(rows, alignments)
  section("{title} (mm, kg)", text.lines().map(line => "{line}"))
}

fn section(title: Str, lines: [Text]) -> Text {
  if lines.is_empty() { return "{title}: none\n" }
  "{title}:\n" + lines.map(line => "  {line}\n").join("")
}

// A load that isn't whole grams gets a ~. It's rounded up, so an overload always shows as one.
fn kilograms(parts: Integer, loads: Loads) -> Text {
  division = divide(parts, loads.parts_per_gram)
  if division.remainder.is_zero() { return grams_as_kilograms(division.quotient) }
  "~" + grams_as_kilograms(division.quotient.add_int(1))
}

// A load that isn't whole grams is a fraction in its lowest terms.
fn exact_kilograms(parts: Integer, loads: Loads) -> Text {
  division = divide(parts, loads.parts_per_gram)
  if division.remainder.is_zero() { return grams_as_kilograms(division.quotient) }
  kilogram = loads.in_parts(1)
  common = parts.magnitude.gcd(kilogram.magnitude).to_integer()
  "{divide(parts, common).quotient}/{divide(kilogram, common).quotient}"
}

fn plain(weight: Weight) -> Text { grams_as_kilograms(Integer.from_int(weight.units)) }

// A total may be too large for a Weight.
fn grams_as_kilograms(grams: Integer) -> Text {
  var digits = grams.decimal().pad_start(4, '0')
  digits.insert(digits.size - 3, ".")
  digits.without_trailing_zeros()
}

fn divide(dividend: Integer, divisor: Integer) -> big.Division {
  dividend.div_rem_floor(divisor) else panic("a gram has at least one part")
}
