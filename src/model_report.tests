// The report that the slow model expects, a line at a time. It has no indents, and " | " between a
// table's columns. Like the model, it calls none of the program's functions.
import big { Integer }
import ./carton { Carton }
import ./geometry { Rect }
import ./model {
  Grams, carried_by, deck, held_squares, is_crushed, is_sound, squares_on, stands, supports_of,
  whole,
}

pub fn lines(cartons: [Carton]) -> List<Text> {
  all = in_order(cartons)
  overloads = all.filter(carton => is_crushed(carton, all)).map(carton => {
    load = rounded_up(carried_by(carton, all))
    "{carton.name} carries {load} kg, over its limit of {plain(carton.limit.units)} kg"
  })

  summary(all)
    + loading_order(all)
    + section("Overhangs", all.flat_map(carton => overhang_lines(carton, all)))
    + section("Overloaded", overloads)
    + section("Unsupported", all.filter_map(carton => lack_of_support(carton, all)))
}

pub fn contact_lines(cartons: [Carton]) -> List<Text> {
  all = in_order(cartons)
  var rows: List<Text> = ["carton | rests on | x | y | length | width | load"]
  for carton in all {
    for (name, squares) in bases(carton, all) {
      (x, y) = squares[0]
      (last_x, last_y) = squares[squares.size - 1]
      load = exact(gross(carton, all).share(squares.size, held_squares(carton, all).size))
      rows.push("{carton.name} | {name} | {x} | {y} | {last_x - x + 1} | {last_y - y + 1} | {load}")
    }
  }

  section("Contacts (mm, kg)", rows)
}

// The model's stacks are small enough for one number to rank a corner.
fn in_order(cartons: [Carton]) -> List<Carton> {
  cartons.sorted_by(each => 10_000 * each.bottom + 100 * each.footprint.back + each.footprint.left)
}

// Returns the name of each thing that a carton rests on, and the squares where it does.
fn bases(carton: Carton, all: [Carton]) -> List<(Text, List<(Int, Int)>)> {
  var found: List<(Text, List<(Int, Int)>)> = [("the pallet", squares_on(carton, deck, 0))]
  for other in all {
    found.push((other.name, squares_on(carton, other.footprint, other.top)))
  }

  found.filter(base => not base.1.is_empty())
}

fn base_names(carton: Carton, all: [Carton]) -> Text {
  bases(carton, all).map(base => base.0).join(", ")
}

fn gross(carton: Carton, all: [Carton]) -> Grams {
  whole(carton.weight.units).plus(carried_by(carton, all))
}

fn summary(all: [Carton]) -> List<Text> {
  var total = whole(0), on_pallet = whole(0), stranded = whole(0)
  for carton in all {
    total = total.plus(whole(carton.weight.units))
    if held_squares(carton, all).is_empty() {
      stranded = stranded.plus(gross(carton, all))
    } else if carton.bottom == 0 {
      on_pallet = on_pallet.plus(gross(carton, all))
    }
  }

  verdict = if is_sound(all) { "PASS" } else { "FAIL" }
  var text: List<Text> = [
    if all.size == 1 { "{verdict}: 1 carton" } else { "{verdict}: {all.size} cartons" },
    "Total weight: {rounded_up(total)} kg",
    "Load on the pallet: {rounded_up(on_pallet)} kg",
  ]

  if stranded.compare(whole(0)) > 0 { text.push("Resting on nothing: {rounded_up(stranded)} kg") }
  text
}

fn loading_order(all: [Carton]) -> List<Text> {
  if not is_sound(all) { return ["", "Loading order: none, since the stack fails"] }
  var rows: List<Text> = ["step | carton | x | y | z | carries | limit | rests on"]
  for carton in all {
    corner = "{carton.footprint.left} | {carton.footprint.back} | {carton.bottom}"
    loads = "{rounded_up(carried_by(carton, all))} | {plain(carton.limit.units)}"
    rows.push("{rows.size} | {carton.name} | {corner} | {loads} | {base_names(carton, all)}")
  }

  section("Loading order (mm, kg)", rows)
}

fn overhang_lines(carton: Carton, all: [Carton]) -> List<Text> {
  overhang_line(carton, "the pallet", [deck])
    + overhang_line(carton, "its support", supports_of(carton, all).map(other => other.footprint))
}

fn overhang_line(carton: Carton, name: Str, under: [Rect]) -> List<Text> {
  sides = model.overhangs(carton, under).map(each => "{each.distance} mm at the {each.side.name}")
  if sides.is_empty() { [] } else { ["{carton.name} overhangs {name} by {sides.join(", ")}"] }
}

fn lack_of_support(carton: Carton, all: [Carton]) -> Text? {
  if stands(carton, all) { return none }
  if held_squares(carton, all).is_empty() { return "{carton.name} rests on nothing" }
  "{carton.name} has its center on or past the edge of its support ({base_names(carton, all)})"
}

fn section(title: Str, items: List<Text>) -> List<Text> {
  heading: List<Text> = ["", if items.is_empty() { "{title}: none" } else { "{title}:" }]
  heading + items
}

fn plain(grams: Int) -> Text { rounded_up(whole(grams)) }

fn rounded_up(load: Grams) -> Text {
  grams = load.over.div_rounded(load.under, :ceiling) else panic("a denominator isn't 0")
  kilograms = divided(grams, Integer.from_int(1000))
  var text = "{kilograms.quotient}.{"{kilograms.remainder}".pad_start(3, '0')}"
  while text.ends_with("0") { _ = text.pop() }

  mark = if is_whole(load) { "" } else { "~" }
  "{mark}{text.trim_suffix(".")}"
}

fn exact(load: Grams) -> Text {
  if is_whole(load) { return rounded_up(load) }
  under = load.under.mul_int(1000)
  var common = copy load.over, rest = copy under
  while not rest.is_zero() {
    remainder = divided(common, rest).remainder
    common = replace(edit rest, remainder)
  }

  "{divided(load.over, common).quotient}/{divided(under, common).quotient}"
}

fn is_whole(load: Grams) -> Bool { divided(load.over, load.under).remainder.is_zero() }

fn divided(over: Integer, under: Integer) -> big.Division {
  over.div_rem_truncated(under) else panic("a denominator isn't 0")
}
