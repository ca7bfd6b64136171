// Reads a planner's CSV file, which has a row for each carton.
import csv
import unicode
import ./carton { Carton, Kilograms, Weight }
import ./geometry { Rect, max_distance }

type Column = name | x | y | z | length | width | height | weight | limit

pub data InvalidPlan { line: Int, reason: Text }

pub fn read_cartons(bytes: [u8]) -> List<Carton> {
  text = bytes.utf8() else {
    at = bytes.split('\n').list().find_where(line => line.utf8() is none)
      else panic("some line has the invalid bytes")
    fail InvalidPlan { line: at + 1, reason: "the text isn't UTF-8" }
  }

  read_rows(text) catch csv.ParseError(e) {
    fail InvalidPlan { line: e.line, reason: "{e.kind.message()}" }
  }
}

fn read_rows(text: Str) -> List<Carton> {
  var rows = csv.named_reader(text, ',')
  rows.rename_columns(heading => heading.trim().lower_ascii())
  if Column.all.first_where(column => not rows.names.has(column.name)) is some(missing) {
    fail invalid(rows, "the header has no column called {missing.name}")
  }

  var cartons = List<Carton>(), names = Set<Text>()
  while rows.next() {
    // A spreadsheet saves a blank row as a line of commas.
    if rows.row.all(each => each.is_blank()) { continue }

    carton = read_carton(rows)
    if not names.add(unicode.name_key(carton.name)) {
      fail invalid(rows, "there's already a carton called {carton.name}")
    }

    cartons.push(carton)
  }

  cartons
}

fn read_carton(row: csv.Reader) -> Carton {
  name = read_name(row)
  (left, right) = read_span(row, :x, :length, -max_distance)
  (back, front) = read_span(row, :y, :width, -max_distance)
  (bottom, top) = read_span(row, :z, :height, 0)
  weight = read_weight(row, :weight)
  limit = read_weight(row, :limit)
  Carton { name, footprint: Rect { left, right, back, front }, bottom, top, weight, limit }
}

fn read_name(row: csv.Reader) -> Text {
  name = cell(row, :name)
  if name.is_empty() or name.chars.any(c => c.is_unsafe_to_print()) {
    fail invalid(row, "name can't be blank or have control characters")
  }

  name
}

// Returns where a carton starts and ends along one axis.
fn read_span(row: csv.Reader, position: Column, size: Column, lowest: Int) -> (Int, Int) {
  start = read_millimeters(row, position, lowest)
  end = start + read_millimeters(row, size, 1)
  if end > max_distance {
    fail invalid(row, "{position.name} plus {size.name} can't be more than {max_distance}")
  }

  (start, end)
}

fn read_millimeters(row: csv.Reader, column: Column, lowest: Int) -> Int {
  if cell(row, column).to_int() is some(n) and lowest <= n <= max_distance { return n }
  fail invalid(row, "{column.name} must be whole millimeters, from {lowest} to {max_distance}")
}

fn read_weight(row: csv.Reader, column: Column) -> Weight {
  text = cell(row, column)
  if Kilograms.read(text) is some(weight) and weight >= 0 { return weight }
  if text.to_float() is some(roughly) and roughly * 1000.0 >= F64(Int.max_value()) {
    fail invalid(row, "{column.name} is too large")
  }

  fail invalid(row, "{column.name} must be kilograms, 0 or more, with at most 3 decimal places")
}

fn cell(row: csv.Reader, column: Column) -> Str {
  unicode.trim(row.get(column.name) else panic("the header has every column"))
}

fn invalid(row: csv.Reader, reason: Str) -> InvalidPlan { InvalidPlan { line: row.line, reason } }
