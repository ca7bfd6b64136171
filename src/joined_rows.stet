// Guesses whether stray quotes or odd line endings have joined two rows of a plan into one, which
// would hide a carton. A real note or heading of several lines can look the same.
import csv
import unicode
import ./plan_row { Column }

// A carton has six positions and sizes. When its row is joined to another, the first may merge with
// the cell before it, but the rest can still be seen between commas.
const numbers_left_by_a_carton = 5

// Stray quotes, such as ditto marks, can pair up and run two rows together. The cells then hold a
// line break, a whole row's commas, and numbers between those. Real notes rarely have all three.
pub fn quoted_cell_runs_on(cells: [Text]) -> Bool {
  has_line_break(cells)
    and cells.sum(text => text.count(",")) >= Column.all.size - 1
    and cells.any(text => lists_a_number(text))
}

// A row that's joined to the header becomes more headings, so later rows fit if they're joined in
// pairs. The second carton of each pair is then in columns that are ignored.
//
// `rows` is at the header, and each later row is blank or as wide as that.
pub fn header_runs_on(take rows: csv.Reader, headings: [Text]) -> Bool {
  if not has_a_row_among_headings(rows.row) { return false }

  loop {
    if has_a_carton_in_ignored_columns(rows.row, headings) { return true }
    if not rows.next() { return false }
  }
}

// Blanks count as numbers do, since the row that was joined to the header may have been blank.
fn has_a_row_among_headings(header: [Text]) -> Bool {
  pieces = header.flat_map(text => text.split(',').list())
  numbers_or_blanks = pieces.count(piece => piece.is_blank() or is_whole_number(piece))
  has_line_break(header)
    and pieces.size >= 2 * Column.all.size - 1
    and numbers_or_blanks >= numbers_left_by_a_carton
}

fn has_a_carton_in_ignored_columns(cells: [Text], headings: [Text]) -> Bool {
  if cells.size != headings.size or not has_line_break(cells) { return false }

  var numbers = 0
  for at, text in cells {
    if Column.from_name(headings[at]) is none {
      numbers += text.split(',').list().count(piece => is_whole_number(piece))
    }
  }

  numbers >= numbers_left_by_a_carton
}

// Only a line feed ends a row, but the program that wrote the plan may end lines with any of these.
fn has_line_break(cells: [Text]) -> Bool {
  cells.any(text => {
    text.chars.any(c => c is '\n' | '\r' | '\u{b}' | '\u{c}' | '\u{85}' | '\u{2028}' | '\u{2029}')
  })
}

fn lists_a_number(text: Str) -> Bool {
  text.has(',') and text.split(',').any(piece => is_whole_number(piece))
}

fn is_whole_number(text: Str) -> Bool { unicode.trim(text).to_int() is not none }
