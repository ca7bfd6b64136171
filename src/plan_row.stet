// Reads the carton in one row of a plan.
import unicode
import ./carton { Carton, Kilograms, Weight }
import ./geometry { Rect, max_distance }

pub type Column = name | x | y | z | length | width | height | weight | limit

// The headings are trimmed and in lower case, and the cells are as they were written.
pub data Row { line: Int, headings: [Text], cells: [Text] }

pub data InvalidPlan { line: Int, reason: Text }

// A row may have text only in the columns that are ignored, such as a note.
pub fn describes_a_carton(row: Row) -> Bool {
  Column.all.any(column => not cell(row, column).is_blank())
}

pub fn read_carton(row: Row) -> Carton {
  // Each field is exactly what its own cell says.
  claim if succeeds {
    result.name == cell(row, :name)
      and parsed_int(cell(row, :x)) == result.footprint.left
      and parsed_int(cell(row, :y)) == result.footprint.back
      and parsed_int(cell(row, :z)) == result.bottom
      and parsed_int(cell(row, :length)) == result.footprint.right - result.footprint.left
      and parsed_int(cell(row, :width)) == result.footprint.front - result.footprint.back
      and parsed_int(cell(row, :height)) == result.top - result.bottom
      and Kilograms.read(cell(row, :weight)) == result.weight
      and Kilograms.read(cell(row, :limit)) == result.limit
  }

  name = read_name(row)
  (left, right) = read_span(row, :x, :length, -max_distance)
  (back, front) = read_span(row, :y, :width, -max_distance)
  (bottom, top) = read_span(row, :z, :height, 0)
  weight = read_weight(row, :weight)
  limit = read_weight(row, :limit)
  Carton { name, footprint: Rect { left, right, back, front }, bottom, top, weight, limit }
}

fn read_name(row: Row) -> Text {
  name = cell(row, :name)
  if name.is_blank() or name.chars.any(c => c.is_unsafe_to_print()) {
    fail invalid(row, "name can't be blank or have control characters")
  }

  name
}

// Returns where a carton starts and ends along one axis.
fn read_span(row: Row, position: Column, size: Column, lowest: Int) -> (Int, Int) {
  start = read_millimeters(row, position, lowest)
  end = start + read_millimeters(row, size, 1)
  if end > max_distance {
    fail invalid(row, "{position.name} plus {size.name} can't be more than {max_distance}")
  }

  (start, end)
}

fn read_millimeters(row: Row, column: Column, lowest: Int) -> Int {
  if cell(row, column).to_int() is some(n) and lowest <= n <= max_distance { return n }
  fail invalid(row, "{column.name} must be whole millimeters, from {lowest} to {max_distance}")
}

fn read_weight(row: Row, column: Column) -> Weight {
  text = cell(row, column)
  if Kilograms.read(text) is some(weight) and weight >= 0 { return weight }
  if text.to_float() is some(roughly) and roughly * 1000.0 >= F64(Int.max_value()) {
    fail invalid(row, "{column.name} is too large")
  }

  fail invalid(row, "{column.name} must be kilograms, 0 or more, with at most 3 decimal places")
}

fn cell(row: Row, column: Column) -> Str {
  claim any at, heading in row.headings {
    heading == column.name and at < row.cells.size and result == unicode.trim(row.cells[at])
  }

  at = row.headings.find_where(heading => heading == column.name)
    else panic("the header has every column")
  unicode.trim(row.cells[at])
}

pub fn invalid(row: Row, reason: Str) -> InvalidPlan { InvalidPlan { line: row.line, reason } }
