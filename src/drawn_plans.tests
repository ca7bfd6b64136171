// Writes drawn cartons in every way that NOTES.md allows, and reads them back. The headings, the
// limits and the messages are spelled out here, so that none comes from the reader.
import random { Rng }
import ./carton { Carton, Kilograms }
import ./geometry { Rect }
import ./plan { NoCartons, read_cartons }
import ./plan_row { InvalidPlan }

const far = 1_000_000_000
const headings: List<Text> = ["name", "x", "y", "z", "length", "width", "height", "weight", "limit"]

fn pick(edit rng: Rng, choices: [Str]) -> Text { choices[rng.below(choices.size)] }

// Leans toward the ends of the range, and toward small numbers.
fn between(edit rng: Rng, low: Int, high: Int) -> Int {
  match rng.below(6) {
    0 => low
    1 => high
    2 | 3 => (rng.below(4000) - 1000).clamp(low, high)
    else => low + rng.below(max(high - low, 1))
  }
}

fn drawn_span(edit rng: Rng, lowest: Int) -> (Int, Int) {
  start = between(edit rng, lowest, far - 1)
  (start, start + between(edit rng, 1, min(far, far - start)))
}

fn drawn_cartons(edit rng: Rng, count: Int) -> List<Carton> {
  var cartons = List<Carton>()
  for number in 0..count {
    stem = pick(edit rng, ["tea", "Rice  bag", "a, b", `12" tube`, `"`, "Café", "箱", "#", "-"])
    (left, right) = drawn_span(edit rng, -far)
    (back, front) = drawn_span(edit rng, -far)
    (bottom, top) = drawn_span(edit rng, 0)
    weight = Kilograms.units(between(edit rng, 0, Int.max_value()))
    limit = Kilograms.units(between(edit rng, 0, Int.max_value()))
    footprint = Rect { left, right, back, front }
    cartons.push(Carton { name: "{stem}{number}", footprint, bottom, top, weight, limit })
  }

  cartons
}

fn weight_cell(edit rng: Rng, grams: Int) -> Text {
  text = "{grams / 1000}.{(grams % 1000).zero_pad(3)}"
  pick(edit rng, [text, text.without_trailing_zeros(), "{text}00"])
}

// Returns each carton's cells, in the order of `headings`.
fn cells_of(edit rng: Rng, cartons: [Carton]) -> List<List<Text>> {
  cartons.map(carton => {
    base = carton.footprint
    cells: List<Text> = [
      carton.name,
      "{base.left}",
      "{base.back}",
      "{carton.bottom}",
      "{base.right - base.left}",
      "{base.front - base.back}",
      "{carton.top - carton.bottom}",
      weight_cell(edit rng, carton.weight.units),
      weight_cell(edit rng, carton.limit.units),
    ]

    cells
  })
}

// Puts spaces around a cell, and quotes it if it needs that, and sometimes if it doesn't.
fn written_cell(edit rng: Rng, cell: Str) -> Text {
  spaces = ["", "", "", " ", " \t", "\u{a0}"]
  before = pick(edit rng, spaces)
  padded = "{before}{cell}{pick(edit rng, spaces)}"
  if not (cell.has(',') or cell.has('"') or cell.has('\n') or rng.below(4) == 0) { return padded }
  outside = pick(edit rng, spaces[..5])
  "{outside}\"{padded.replace(`"`, `""`)}\"{pick(edit rng, spaces[..5])}"
}

// `lines` has the line on which each row of cells starts.
data Written { text: Text, lines: List<Int> }

fn written(edit rng: Rng, rows: [List<Text>]) -> Written {
  // The positions after the nine are other columns.
  var columns = List.filled_by(9 + rng.below(4), at => at)
  rng.shuffle(edit columns)
  others = ["note", "Note", "", "weights", "x2", "7", "two\nlines", "a, b"]
  header = headings.map(heading => {
    capital = "{heading[..1].upper_ascii()}{heading[1..]}"
    pick(edit rng, [heading, heading.upper_ascii(), capital])
  })

  ending = pick(edit rng, ["\n", "\r\n"])
  var text = pick(edit rng, ["", "\u{feff}"]), lines = List<Int>()
  for at in 0..=rows.size {
    while rng.below(4) == 0 {
      text += pick(edit rng, ["", " ", ",,", ",,,,,,,,", " ,,,,,,,,,,,,,"]) + ending
    }

    if at > 0 { lines.push(text.count("\n") + 1) }
    row = if at == 0 { header } else { rows[at - 1] }
    cells = columns.map(column => if column < 9 { row[column] } else { pick(edit rng, others) })
    text += cells.map(cell => written_cell(edit rng, cell)).join(",")
    if at < rows.size or rng.below(2) == 0 { text += ending }
  }

  Written { text, lines }
}

test "each cell reaches the right field of the right carton, however it's written" (seed: u64) {
  var rng = random.new(seed)
  count = rng.below(6)
  cartons = drawn_cartons(edit rng, count)
  rows = cells_of(edit rng, cartons)
  text = written(edit rng, rows).text
  if count == 0 {
    expect read_cartons(text) fails NoCartons {}
  } else {
    expect read_cartons(text) == cartons
  }
}

// Spoils the row at `at`, and returns what the planner should be told.
fn spoil(edit rng: Rng, edit rows: List<List<Text>>, at: Int) -> Text {
  if at > 0 and rng.below(8) == 0 {
    rows[at][0] = rows[rng.below(at)][0].upper_ascii().replace("é", "É")
    return "there's already a carton called {rows[at][0]}"
  }

  axis = 1 + rng.below(3)
  if rng.below(8) == 0 {
    size = between(edit rng, 1, far)
    rows[at][axis] = "{far + 1 - size}"
    rows[at][axis + 3] = "{size}"
    return "{headings[axis]} plus {headings[axis + 3]} can't be more than {far}"
  }

  column = rng.below(9)
  heading = headings[column]
  if column == 0 {
    rows[at][0] =
      pick(edit rng, ["", "\u{200b}", "a\tb", "a\nb", "\u{1b}[2J", "a\u{7f}", "\u{202e}a"])
    return "name can't be blank or have control characters"
  }

  if column < 7 {
    lowest = [-far, -far, 0, 1, 1, 1][column - 1]
    rows[at][column] =
      pick(edit rng, ["", "{lowest - 1}", "{far + 1}", "1.5", "1 0", "1,000", "5mm"])
    return "{heading} must be whole millimeters, from {lowest} to {far}"
  }

  if rng.below(5) == 0 {
    rows[at][column] = "9223372036854775.808"  // 2^63 grams
    return "{heading} is too large"
  }

  rows[at][column] = pick(edit rng, ["", "-0.001", "1.0005", "1,5", "5kg", "nan"])
  "{heading} must be kilograms, 0 or more, with at most 3 decimal places"
}

test "the first mistake is the one that's reported, with its line" (seed: u64) {
  var rng = random.new(seed)
  count = 1 + rng.below(5)
  cartons = drawn_cartons(edit rng, count)
  var rows = cells_of(edit rng, cartons)
  first = rng.below(count)
  reason = spoil(edit rng, edit rows, first)
  for later in first + 1..count {
    if rng.below(2) == 0 { _ = spoil(edit rng, edit rows, later) }
  }

  plan = written(edit rng, rows)
  bytes = concat([plan.text]) + if rng.below(4) == 0 { concat(["\n"]) + [0xE9] } else { [] }
  _ = read_cartons(bytes) catch InvalidPlan(e) {
    expect e == InvalidPlan { line: plan.lines[first], reason }
    return
  }

  panic("the plan was accepted")
}

// Every way in which Unicode ends a line.
const endings: List<Text> = ["\n", "\r\n", "\r", "\u{b}", "\u{c}", "\u{85}", "\u{2028}", "\u{2029}"]

// Writes a line for each row, as a person would who doesn't know that quotes mean something in CSV.
// Most of the quotes are in the notes, as ditto marks, inch marks, or ones that are never closed.
// Some lines end in `pasted_ending`, as if they came from another file.
fn typed_by_hand(edit rng: Rng, rows: [List<Text>], pasted_ending: Str) -> Text {
  var columns = List.filled_by(10 + rng.below(2), at => at)
  rng.shuffle(edit columns)
  notes = ["", "keep dry", `"`, `"`, ` " `, `""`, `12"`, `"fragile`, `"fragile, keep dry`]
  kinds = if rng.below(3) == 0 { 2 } else { notes.size }  // Some plans' notes have no quotes.
  note_headings = ["note", "note", "note", "note", `"note`, `"`]
  var text =
    columns.map(column => headings.get(column) else pick(edit rng, note_headings)).join(",")
  ending = pick(edit rng, ["\n", "\r\n"])
  for row in rows {
    cells = columns.map(column => {
      if column >= 9 { return pick(edit rng, notes[..kinds]) }
      cell = row[column]
      if rng.below(100) == 0 { pick(edit rng, ["\"{cell}", "{cell}\""]) } else { cell }
    })

    text += if rng.below(2) == 0 { pasted_ending } else { ending }
    text += cells.join(",")
  }

  text
}

test "whatever its quotes and line endings, a plan is refused or has every carton" (seed: u64) {
  var rng = random.new(seed)
  ending = endings[each(0..endings.size)]

  // Most such plans are refused, so each seed tries several.
  for _ in 0..60 {
    count = 1 + rng.below(4)
    var cartons = drawn_cartons(edit rng, count)
    for at in 0..count { cartons[at].name = "c{at}" }

    var rows = cells_of(edit rng, cartons)
    if rng.below(3) == 0 { rows.insert(rng.below(count + 1), List.filled(9, "")) }
    found = read_cartons(typed_by_hand(edit rng, rows, ending)) catch _ { continue }
    expect found == cartons
  }
}
