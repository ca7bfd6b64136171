// The report that the slow model expects, a line at a time. It has no indents, and " | " between a
// table's columns. Like the model, it calls none of the program's functions.
import big { Integer }
import ./carton { Carton }
import ./geometry { Rect }
import ./model {
  Grams, carried_by, deck, held_squares, is_crushed, is_sound, squares_on, stands, supports_of,
  whole,
}
import ./model_tipping { is_beneath, load, passes_every_check, pile_of, tips, weighted }

pub fn lines(cartons: [Carton], from_back: Bool) -> List<Text> {
  all = in_order(cartons)
  report(all, if is_sound(all) { buildable(preferred(all, from_back)) } else { none })
}

pub fn lines_with_tipping(cartons: [Carton], from_back: Bool) -> List<Text> {
  all = in_order(cartons)
  if not passes_every_check(all) {
    faults = all.filter(carton => tips(carton, all)).map(carton => tip_line(carton, all))
    return report(all, none) + section("Tipping", faults)
  }

  attempt = load(preferred(all, from_back))
  report(all, if attempt.order.size == all.size { attempt.order } else { none })
    + section("Tipping", attempt.lines)
}

// A stack that fails has no order.
fn report(all: [Carton], order: [Carton]?) -> List<Text> {
  overloads = all.filter(carton => is_crushed(carton, all)).map(carton => {
    load = rounded_up(carried_by(carton, all))
    "{carton.name} carries {load} kg, over its limit of {weight_text(carton.limit.units)} kg"
  })

  summary(all, order is not none)
    + loading_order(all, order)
    + section("Overhangs", all.flat_map(carton => overhang_lines(carton, all)))
    + section("Overloaded", overloads)
    + section("Unsupported", all.filter_map(carton => lack_of_support(carton, all)))
}

pub fn contact_lines(cartons: [Carton]) -> List<Text> {
  all = in_order(cartons)
  var rows: List<Text> = ["carton | rests on | x | y | length | width | load"]
  for carton in all {
    for (name, squares) in bases(carton, all) {
      (x, y) = squares[0]
      (last_x, last_y) = squares[squares.size - 1]
      load = exact(gross(carton, all).share(squares.size, held_squares(carton, all).size))
      rows.push("{carton.name} | {name} | {x} | {y} | {last_x - x + 1} | {last_y - y + 1} | {load}")
    }
  }

  section("Contacts (mm, kg)", rows)
}

// The model's stacks are small enough for one number to rank a corner.
fn in_order(cartons: [Carton]) -> List<Carton> {
  cartons.sorted_by(each => 10_000 * each.bottom + 100 * each.footprint.back + each.footprint.left)
}

pub fn preferred(cartons: [Carton], from_back: Bool) -> List<Carton> {
  if not from_back { return in_order(cartons) }
  cartons.sorted_by(each => 10_000 * each.footprint.back + 100 * each.bottom + each.footprint.left)
}

// Keeps taking the first carton that has none of the rest beneath it.
fn buildable(cartons: [Carton]) -> List<Carton> {
  next =
    cartons.first_where(each => not cartons.any(other => is_beneath(other, each))) else return []
  rest = buildable(cartons.filter(each => each != next))
  [next] + rest
}

// Returns the name of each thing that a carton rests on, and the squares where it does.
fn bases(carton: Carton, all: [Carton]) -> List<(Text, List<(Int, Int)>)> {
  var found: List<(Text, List<(Int, Int)>)> = [("the pallet", squares_on(carton, deck, 0))]
  for other in all {
    found.push((other.name, squares_on(carton, other.footprint, other.top)))
  }

  found.filter(base => not base.1.is_empty())
}

fn base_names(carton: Carton, all: [Carton]) -> Text {
  bases(carton, all).map(base => base.0).join(", ")
}

fn gross(carton: Carton, all: [Carton]) -> Grams {
  whole(carton.weight.units).plus(carried_by(carton, all))
}

fn summary(all: [Carton], passes: Bool) -> List<Text> {
  var total = whole(0), on_pallet = whole(0), stranded = whole(0)
  for carton in all {
    total = total.plus(whole(carton.weight.units))
    if held_squares(carton, all).is_empty() {
      stranded = stranded.plus(gross(carton, all))
    } else if carton.bottom == 0 {
      on_pallet = on_pallet.plus(gross(carton, all))
    }
  }

  verdict = if passes { "PASS" } else { "FAIL" }
  var text: List<Text> = [
    if all.size == 1 { "{verdict}: 1 carton" } else { "{verdict}: {all.size} cartons" },
    "Total weight: {rounded_up(total)} kg",
    "Load on the pallet: {rounded_up(on_pallet)} kg",
  ]

  if stranded.compare(whole(0)) > 0 { text.push("Resting on nothing: {rounded_up(stranded)} kg") }
  text
}

fn loading_order(all: [Carton], order: [Carton]?) -> List<Text> {
  steps = order else return ["", "Loading order: none, since the stack fails"]
  var rows: List<Text> = ["step | carton | x | y | z | carries | limit | rests on"]
  for carton in steps {
    corner = "{carton.footprint.left} | {carton.footprint.back} | {carton.bottom}"
    loads = "{rounded_up(carried_by(carton, all))} | {weight_text(carton.limit.units)}"
    rows.push("{rows.size} | {carton.name} | {corner} | {loads} | {base_names(carton, all)}")
  }

  section("Loading order (mm, kg)", rows)
}

fn overhang_lines(carton: Carton, all: [Carton]) -> List<Text> {
  overhang_line(carton, "the pallet", [deck])
    + overhang_line(carton, "its support", supports_of(carton, all).map(other => other.footprint))
}

fn overhang_line(carton: Carton, name: Str, under: [Rect]) -> List<Text> {
  sides = model.overhangs(carton, under).map(each => "{each.distance} mm at the {each.side.name}")
  if sides.is_empty() { [] } else { ["{carton.name} overhangs {name} by {sides.join(", ")}"] }
}

fn lack_of_support(carton: Carton, all: [Carton]) -> Text? {
  if stands(carton, all) { return none }
  if held_squares(carton, all).is_empty() { return "{carton.name} rests on nothing" }
  "{carton.name} has its center on or past the edge of its support ({base_names(carton, all)})"
}

fn tip_line(carton: Carton, all: [Carton]) -> Text {
  pile = pile_of(carton, all)
  grams = weighted(pile, _ => 1)
  weight = rounded_up(Grams { over: Integer.from_i128(grams), under: Integer.from_int(1) })
  x = nearest(weighted(pile, base => base.left + base.right), 2 * grams)
  y = nearest(weighted(pile, base => base.back + base.front), 2 * grams)
  "{carton.name} tips with its pile of {weight} kg, centered at x {x}, y {y}"
}

// Tries each coordinate that the model's stacks can have. Of two that are as near, the later wins.
fn nearest(over: i128, under: i128) -> Text {
  var best = -20
  for mm in -20..=20 {
    if (under * mm - over).abs() <= (under * best - over).abs() { best = mm }
  }

  if over % under == 0 { "{best}" } else { "~{best}" }
}

fn section(title: Str, items: List<Text>) -> List<Text> {
  heading: List<Text> = ["", if items.is_empty() { "{title}: none" } else { "{title}:" }]
  heading + items
}

fn weight_text(grams: Int) -> Text { rounded_up(whole(grams)) }

fn rounded_up(load: Grams) -> Text {
  grams = load.over.div_rounded(load.under, :ceiling) else panic("a denominator isn't 0")
  kilograms = divided(grams, Integer.from_int(1000))
  var text = "{kilograms.quotient}.{"{kilograms.remainder}".pad_start(3, '0')}"
  while text.ends_with("0") { _ = text.pop() }

  mark = if is_whole(load) { "" } else { "~" }
  "{mark}{text.trim_suffix(".")}"
}

fn exact(load: Grams) -> Text {
  if is_whole(load) { return rounded_up(load) }
  under = load.under.mul_int(1000)
  var common = copy load.over, rest = copy under
  while not rest.is_zero() {
    remainder = divided(common, rest).remainder
    common = replace(edit rest, remainder)
  }

  "{divided(load.over, common).quotient}/{divided(under, common).quotient}"
}

fn is_whole(load: Grams) -> Bool { divided(load.over, load.under).remainder.is_zero() }

fn divided(over: Integer, under: Integer) -> big.Division {
  over.div_rem_truncated(under) else panic("a denominator isn't 0")
}
