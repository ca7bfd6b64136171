// Words a verdict for planners and loaders.
import big { Integer }
import unicode
import ./carton { Weight }
import ./geometry { Rect }
import ./inspection { Tip }
import ./loading_order { Loading }
import ./overhang { Overhang }
import ./stack { Placement, Support }
import ./verdict { Verdict }
import ./weight_sharing { Loads }

// Kilograms in decimal, with no zeros at the end of the decimal places.
pub spec fn kilogram_text(grams: Int) -> [u8] {
  opaque

  whole = signed_decimal(grams / 1000)
  if grams % 1000 == 0 { return whole }
  if grams % 100 == 0 { return whole + "." + zero_padded(grams % 1000 / 100, 1) }
  if grams % 10 == 0 { return whole + "." + zero_padded(grams % 1000 / 10, 2) }
  whole + "." + zero_padded(grams % 1000, 3)
}

// How the report on a stack that passes begins: the pallet bears just what the cartons weigh.
pub spec fn passing_summary(stack: [Placement]) -> [u8] {
  weight = kilogram_text(stack.sum(placed => placed.carton.weight.units))
  noun = if stack.size == 1 { "carton" } else { "cartons" }
  "PASS: "
    + decimal_with_commas(stack.size)
    + " "
    + noun
    + "\n"
    + "Total weight: "
    + weight
    + " kg\n"
    + "Load on the pallet: "
    + weight
    + " kg\n"
}

pub spec fn states_verdict(report: [u8], stack: [Placement], passes: Bool) -> Bool {
  if passes { passing_summary(stack).is_prefix_of(report) } else { "FAIL: ".is_prefix_of(report) }
}

pub fn describe(stack: [Placement], deck: Rect, verdict: Verdict) -> Text {
  // Rule 11: an empty stack gets no report. It has no faults, so it would get a PASS.
  proved require not stack.is_empty()
  proved require verdict.keeps_weight_of(stack)
  claim states_verdict(result, stack, verdict.passes())

  found = verdict.inspection
  loads = found.loads
  var sections: List<Text> = [
    summary(stack, verdict),
    if verdict.loading is some(:complete(order, _)) {
      order_table(stack, order, loads)
    } else {
      "Loading order: none, since the stack fails\n"
    },
    section("Overhangs", stack.flat_map(placed => overhangs(placed, deck))),
    section(
      "Overloaded",
      found.overloaded.map(at => overload(stack[at], loads.carried[at], loads)),
    ),
    section("Unsupported", found.unsupported.map(at => lack_of_support(stack, stack[at]))),
  ]

  if verdict.tips is some(tips) {
    var lines = tips.map(tip => tip_line(stack, tip))
    if verdict.loading is some(loading) { lines += holdup_lines(stack, loading) }
    sections.push(section("Tipping", lines))
  }

  sections.join("\n")
}

// Lists each rectangle where a carton rests on something, with the exact load that it bears.
pub fn describe_contacts(stack: [Placement], loads: Loads) -> Text {
  var rows: List<List<Text>> = [["carton", "rests on", "x", "y", "length", "width", "load"]]
  for at, placed in stack {
    if placed.contacts.is_empty() { continue }
    pressure = loads.pressure_under(at, placed)
    for contact in placed.contacts {
      rect = contact.rect
      rows.push([
        placed.carton.name,
        support_name(stack, contact.support),
        "{rect.left}",
        "{rect.back}",
        "{rect.right - rect.left}",
        "{rect.front - rect.back}",
        exact_kilograms(pressure.mul_int(rect.area()), loads),
      ])
    }
  }

  table_section("Contacts", rows, [:left, :left, :right, :right, :right, :right])
}

fn summary(stack: [Placement], verdict: Verdict) -> Text {
  proved require verdict.keeps_weight_of(stack)
  claim states_verdict(result, stack, verdict.passes())

  loads = verdict.inspection.loads
  var total = Integer.from_int(0)
  for at, placed in stack {
    invariant total.value()
      == loads.parts_per_gram.value() * stack[..at].sum(done => done.carton.weight.units)

    total = total.add(loads.in_parts(placed.carton.weight))
  }

  spec grams = stack.sum(placed => placed.carton.weight.units)
  prove rounded_up_text(total.value(), loads.parts_per_gram.value()) == kilogram_text(grams) by {
    whole_grams_are_not_rounded(grams, loads.parts_per_gram.value())
  }

  word = if verdict.passes() { "PASS" } else { "FAIL" }
  var text = "{word}: {stack.size.with_noun("carton", "cartons")}\n"
  text += "Total weight: {kilograms(total, loads)} kg\n"
  text += "Load on the pallet: {kilograms(loads.on_pallet, loads)} kg\n"
  prove if verdict.passes() { text == passing_summary(stack) }
  if not loads.stranded.is_zero() {
    text += "Resting on nothing: {kilograms(loads.stranded, loads)} kg\n"
  }

  text
}

fn order_table(stack: [Placement], order: [Size], loads: Loads) -> Text {
  var rows: List<List<Text>> = [["step", "carton", "x", "y", "z", "carries", "limit", "rests on"]]
  for step, at in order {
    placed = stack[at]
    carton = placed.carton
    rows.push([
      "{step + 1}",
      carton.name,
      "{carton.footprint.left}",
      "{carton.footprint.back}",
      "{carton.bottom}",
      kilograms(loads.carried[at], loads),
      weight_text(carton.limit),
      support_names(stack, placed),
    ])
  }

  table_section("Loading order", rows, [:right, :left, :right, :right, :right, :right, :right])
}

fn overhangs(placed: Placement, deck: Rect) -> List<Text> {
  name = placed.carton.name
  overhang_line(name, "the pallet", overhang.past_pallet(placed, deck))
    + overhang_line(name, "its support", overhang.past_supports(placed))
}

fn overhang_line(name: Str, base: Str, sides: [Overhang]) -> List<Text> {
  if sides.is_empty() { return [] }
  distances = sides.map(each => "{each.distance} mm at the {each.side.name}").join(", ")
  ["{name} overhangs {base} by {distances}"]
}

fn overload(placed: Placement, carried: Integer, loads: Loads) -> Text {
  carton = placed.carton
  "{carton.name} carries {kilograms(carried, loads)} kg, over its limit of {weight_text(carton.limit)} kg"
}

fn lack_of_support(stack: [Placement], placed: Placement) -> Text {
  name = placed.carton.name
  if placed.contacts.is_empty() { return "{name} rests on nothing" }
  "{name} has its center on or past the edge of its support ({support_names(stack, placed)})"
}

fn holdup_lines(stack: [Placement], loading: Loading) -> List<Text> {
  var lines = List<Text>()
  match loading {
    :complete(order, waits) => for step, at in order {
      wait = waits.get(at) else continue
      reason = "at step {wait.step} it would tip {stack[wait.tipped].carton.name}"
      lines.push("{stack[at].carton.name} waits for step {step + 1}, since {reason}")
    }
    :stopped(order, holdups) => {
      lines.push("loading stops after step {order.size}")
      for each in holdups {
        lines.push("{stack[each.carton].carton.name} would tip {stack[each.tipped].carton.name}")
      }
    }
  }

  lines
}

fn tip_line(stack: [Placement], tip: Tip) -> Text {
  pile = tip.pile
  weight = grams_as_kilograms(Integer.from_i128(pile.grams))
  center = "x {coordinate(pile.moment_x, pile.grams)}, y {coordinate(pile.moment_y, pile.grams)}"
  "{stack[tip.carton].carton.name} tips with its pile of {weight} kg, centered at {center}"
}

// A coordinate that isn't whole gets a ~. It's rounded to the nearest, and a half to the greater.
fn coordinate(moment: i128, grams: i128) -> Text {
  nearest = (moment + grams).floor_div(2 * grams)
  if nearest * 2 * grams == moment { "{nearest}" } else { "~{nearest}" }
}

fn support_names(stack: [Placement], placed: Placement) -> Text {
  placed.contacts.map(contact => support_name(stack, contact.support)).join(", ")
}

fn support_name(stack: [Placement], support: Support) -> Text {
  match support {
    :pallet => "the pallet"
    :carton(at) => stack[at].carton.name
  }
}

// The first row has the headings.
fn table_section(title: Str, rows: [List<Text>], alignments: [unicode.Align]) -> Text {
  text = unicode.format_table(rows, alignments)
  section("{title} (mm, kg)", text.lines().map(line => "{line}"))
}

fn section(title: Str, lines: [Text]) -> Text {
  if lines.is_empty() { return "{title}: none\n" }
  "{title}:\n" + lines.map(line => "  {line}\n").join("")
}

spec fn rounded_up_text(parts: Int, parts_per_gram: Int) -> [u8] {
  require parts_per_gram >= 1

  grams = kilogram_text(parts.ceil_div(parts_per_gram))
  if parts % parts_per_gram == 0 { grams } else { "~" + grams }
}

proof fn whole_grams_are_not_rounded(grams: Int, parts_per_gram: Int) {
  require grams >= 0, parts_per_gram >= 1
  claim rounded_up_text(parts_per_gram * grams, parts_per_gram) == kilogram_text(grams)
}

// A load that isn't whole grams gets a ~. It's rounded up, so an overload always shows as one.
fn kilograms(parts: Integer, loads: Loads) -> Text {
  claim if parts.value() >= 0 and loads.parts_per_gram.value() >= 1 {
    result == rounded_up_text(parts.value(), loads.parts_per_gram.value())
  }

  division = divide(parts, loads.parts_per_gram)
  if division.remainder.is_zero() { return grams_as_kilograms(division.quotient) }
  "~" + grams_as_kilograms(division.quotient.add_int(1))
}

// A load that isn't whole grams is a fraction in its lowest terms.
fn exact_kilograms(parts: Integer, loads: Loads) -> Text {
  division = divide(parts, loads.parts_per_gram)
  if division.remainder.is_zero() { return grams_as_kilograms(division.quotient) }
  kilogram = loads.in_parts(1)
  common = parts.magnitude.gcd(kilogram.magnitude).to_integer()
  "{divide(parts, common).quotient}/{divide(kilogram, common).quotient}"
}

fn weight_text(weight: Weight) -> Text {
  claim result == kilogram_text(weight.units)

  grams_as_kilograms(Integer.from_int(weight.units))
}

// A total may be too large for a Weight.
fn grams_as_kilograms(grams: Integer) -> Text {
  claim if grams.value() >= 0 { result == kilogram_text(grams.value()) }

  division = divide(grams, Integer.from_int(1000))
  whole = division.quotient.decimal()
  var fraction = division.remainder.to_int() else panic("a remainder is under 1,000"), places = 3
  if fraction == 0 { return whole }
  while fraction % 10 == 0 {
    invariant (places == 3 and fraction == grams.value().floor_mod(1000))
      or (places == 2 and 10 * fraction == grams.value().floor_mod(1000))
      or (places == 1 and 100 * fraction == grams.value().floor_mod(1000))

    fraction /= 10
    places -= 1
  }

  "{whole}.{fraction.zero_pad(places)}"
}

fn divide(dividend: Integer, divisor: Integer) -> big.Division {
  dividend.div_rem_floor(divisor) else panic("a gram has at least one part")
}
