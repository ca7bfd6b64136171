// Reads a planner's CSV file, which has a row for each carton.
import csv
import unicode
import ./carton { Carton }
import ./plan_row { Column, InvalidPlan, Row, describes_a_carton, invalid, read_carton }

// Nobody needs an empty pallet checked, so the cartons were probably there and weren't read.
pub data NoCartons {}

pub fn read_cartons(bytes: [u8]) -> List<Carton> {
  claim if succeeds { not result.is_empty() }

  if bytes.utf8() is some(text) {
    cartons = read_text(text)
    if cartons.is_empty() { fail NoCartons {} }
    return cartons
  }

  at = bytes.split('\n').list().find_where(line => line.utf8() is none)
    else panic("some line has the invalid bytes")

  // A mistake on an earlier line comes first.
  _ = read_text(bytes.utf8_lossy()) catch e {
    if e.line <= at { fail e }
  }

  fail InvalidPlan { line: at + 1, reason: "the text isn't UTF-8" }
}

fn read_text(text: Str) -> List<Carton> {
  strict = csv.repair(text, ',', csv.Leniency { trim_around_quotes: true })
  read_rows(strict) catch csv.ParseError(e) {
    fail InvalidPlan { line: e.line, reason: "{e.kind.message()}" }
  }
}

fn read_rows(text: Str) -> List<Carton> {
  // csv.named_reader would refuse a blank row of another width, and other columns that share a
  // name.
  var rows = csv.reader(text, ',')
  headings = read_headings(edit rows)
  header_cells = copy rows.row
  header = Row { line: rows.line, headings, cells: header_cells }
  is_doubled = may_be_two_rows(header.cells)
  var hides_a_carton = is_doubled and has_spare_carton(header)
  var cartons = List<Carton>(), names = Set<Text>()
  while next_filled(edit rows) {
    if rows.row.size != headings.size {
      fail csv.ParseError { line: rows.line, kind: :wrong_cell_count }
    }

    row = Row { line: rows.line, headings, cells: rows.row }
    if is_doubled and has_spare_carton(row) { hides_a_carton = true }
    if not describes_a_carton(row) { continue }

    carton = read_carton(row)
    if not names.add(unicode.name_key(carton.name)) {
      fail invalid(row, "there's already a carton called {carton.name}")
    }

    cartons.push(carton)
  }

  // Such a header usually leaves no cartons, or rows of another width, which are plainer faults.
  if hides_a_carton and not cartons.is_empty() {
    fail invalid(header, "the header runs on over what looks like another row")
  }

  cartons
}

// Moves to the next row that isn't blank. A spreadsheet saves a blank row as a line of commas.
fn next_filled(edit rows: csv.Reader) -> Bool {
  while rows.next() {
    if may_hide_a_carton(rows.row) {
      reason = "a quoted cell runs on over what looks like another row"
      fail InvalidPlan { line: rows.line, reason }
    }

    if not rows.row.all(each => each.is_blank()) { return true }
  }

  false
}

// Stray quotes, such as ditto marks, can pair up and run two rows together. The cells then hold a
// line break, a whole row's commas, and numbers between those. Real notes rarely have all three.
fn may_hide_a_carton(cells: [Text]) -> Bool {
  cells.any(text => has_line_break(text))
    and cells.sum(text => text.count(",")) >= Column.all.size - 1
    and cells.any(text => lists_a_number(text))
}

// A row that's run into the header becomes more headings, so later rows fit if they're run together
// too. It has six positions and sizes, or blanks, and only the first can be joined to a heading.
fn may_be_two_rows(header: [Text]) -> Bool {
  pieces = header.flat_map(text => text.split(',').list())
  header.any(text => has_line_break(text))
    and pieces.size >= 2 * Column.all.size - 1
    and pieces.count(piece => piece.is_blank() or is_whole_number(piece)) >= 5
}

// Whether a row has a line break, and a second carton's numbers in the columns that are ignored.
fn has_spare_carton(row: Row) -> Bool {
  var numbers = 0
  for at, text in row.cells {
    if Column.from_name(row.headings[at]) is none {
      numbers += text.split(',').list().count(piece => is_whole_number(piece))
    }
  }

  numbers >= 5 and row.cells.any(text => has_line_break(text))
}

// Only a line feed ends a row, but the program that wrote the plan may end lines with any of these.
fn has_line_break(text: Str) -> Bool {
  text.chars.any(c => c is '\n' | '\r' | '\u{b}' | '\u{c}' | '\u{85}' | '\u{2028}' | '\u{2029}')
}

fn lists_a_number(text: Str) -> Bool {
  text.has(',') and text.split(',').any(piece => is_whole_number(piece))
}

fn is_whole_number(text: Str) -> Bool { unicode.trim(text).to_int() is not none }

fn read_headings(edit rows: csv.Reader) -> List<Text> {
  headings: List<Text> = if next_filled(edit rows) {
    rows.row.map(heading => unicode.trim(heading).lower_ascii())
  } else {
    []
  }

  for column in Column.all {
    count = headings.count(heading => heading == column.name)
    if count > 1 {
      fail csv.ParseError { line: rows.line, kind: :duplicate_column }
    }

    if count == 0 {
      fail InvalidPlan { line: rows.line, reason: "the header has no column called {column.name}" }
    }
  }

  headings
}
