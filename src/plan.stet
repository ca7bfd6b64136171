// Reads a planner's CSV file, which has a row for each carton.
import csv
import unicode
import ./carton { Carton }
import ./joined_rows
import ./plan_row { Column, InvalidPlan, Row, describes_a_carton, invalid, read_carton }

// Nobody needs an empty pallet checked, so the cartons were probably there and weren't read.
pub data NoCartons {}

pub fn read_cartons(bytes: [u8]) -> List<Carton> {
  claim if succeeds { not result.is_empty() }

  if bytes.utf8() is some(text) {
    cartons = read_text(text)
    if cartons.is_empty() { fail NoCartons {} }
    return cartons
  }

  at = bytes.split('\n').list().find_where(line => line.utf8() is none)
    else panic("some line has the invalid bytes")

  // A mistake on an earlier line comes first.
  _ = read_text(bytes.utf8_lossy()) catch e {
    if e.line <= at { fail e }
  }

  fail InvalidPlan { line: at + 1, reason: "the text isn't UTF-8" }
}

fn read_text(text: Str) -> List<Carton> {
  strict = csv.repair(text, ',', csv.Leniency { trim_around_quotes: true })
  read_rows(strict) catch csv.ParseError(e) {
    fail InvalidPlan { line: e.line, reason: "{e.kind.message()}" }
  }
}

fn read_rows(text: Str) -> List<Carton> {
  // csv.named_reader would refuse a blank row of another width, and other columns that share a
  // name.
  var rows = csv.reader(text, ',')
  headings = read_headings(edit rows)
  header_line = rows.line
  cartons = read_body(copy rows, headings)

  // Such a header usually leaves no cartons, or rows of another width, which are plainer faults.
  if not cartons.is_empty() and joined_rows.header_runs_on(rows, headings) {
    reason = "the header runs on over what looks like another row"
    fail InvalidPlan { line: header_line, reason }
  }

  cartons
}

fn read_headings(edit rows: csv.Reader) -> List<Text> {
  var headings = List<Text>()
  if next_filled(edit rows) {
    refuse_run_on_cell(rows)
    headings = rows.row.map(heading => unicode.trim(heading).lower_ascii())
  }

  for column in Column.all {
    count = headings.count(heading => heading == column.name)
    if count > 1 {
      fail csv.ParseError { line: rows.line, kind: :duplicate_column }
    }

    if count == 0 {
      fail InvalidPlan { line: rows.line, reason: "the header has no column called {column.name}" }
    }
  }

  headings
}

// Reads the rows under the header.
fn read_body(take rows: csv.Reader, headings: [Text]) -> List<Carton> {
  var cartons = List<Carton>(), names = Set<Text>()
  while next_filled(edit rows) {
    refuse_run_on_cell(rows)
    if rows.row.size != headings.size {
      fail csv.ParseError { line: rows.line, kind: :wrong_cell_count }
    }

    row = Row { line: rows.line, headings, cells: rows.row }
    if not describes_a_carton(row) { continue }

    carton = read_carton(row)
    if not names.add(unicode.name_key(carton.name)) {
      fail invalid(row, "there's already a carton called {carton.name}")
    }

    cartons.push(carton)
  }

  cartons
}

// Moves to the next row that isn't blank. A spreadsheet saves a blank row as a line of commas.
fn next_filled(edit rows: csv.Reader) -> Bool {
  while rows.next() {
    if not rows.row.all(each => each.is_blank()) { return true }
  }

  false
}

fn refuse_run_on_cell(rows: csv.Reader) {
  if joined_rows.quoted_cell_runs_on(rows.row) {
    reason = "a quoted cell runs on over what looks like another row"
    fail InvalidPlan { line: rows.line, reason }
  }
}
