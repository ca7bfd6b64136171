// Reads tables and loads back from a printed report.
import big { Integer }
import /src/carton { Carton }
import /src/model { Grams, whole }

// A table's columns are two or more spaces apart.
pub fn cells(line: Str) -> List<Text> {
  line.split_text("  ").map(cell => "{cell.trim()}").filter(cell => not cell.is_empty())
}

// Returns the cells of each row in one of the report's tables, without the headings.
pub fn table_rows(report: Str, title: Str) -> List<List<Text>> {
  (_, some(rest)) = report.cut_text("{title} (mm, kg):\n") else panic("there's no such table")
  rest.cut_text("\n\n").0.lines()[1..].map(line => cells(line))
}

pub fn printed_order(report: Str, cartons: [Carton]) -> List<Carton> {
  table_rows(report, "Loading order").flat_map(row => cartons.filter(each => each.name == row[1]))
}

// Returns a report's lines with the steps unnumbered and sorted, so that their order doesn't show.
pub fn without_order(report: Str) -> List<Text> {
  (before, some(rest)) = report.cut_text("Loading order (mm, kg):\n") else return [report]
  steps = table_rows(report, "Loading order").map(row => row[1..].join(" | ")).sorted()
  steps + [before, rest.cut_text("\n\n").1 else panic("other sections follow")]
}

// Reads kilograms as they're printed, such as 12, 2.5, ~8.334 or 25/3.
pub fn read_load(text: Str) -> Grams {
  (number, under) = text.trim_prefix("~").cut('/')
  (kilograms, places) = number.cut('.')
  Grams {
    over: read_big("{kilograms}{(places else "").pad_end(3, '0')}"),
    under: read_big(under else "1"),
  }
}

fn read_big(text: Str) -> Integer {
  Integer.parse_decimal(text) else panic("that isn't a number")
}

// Returns the load on the line that starts with `label`, or 0 if there's none.
pub fn summary_load(report: Str, label: Str) -> Text {
  (_, some(rest)) = report.cut_text("\n{label}: ") else return "0"
  rest.cut(' ').0
}

// Adds up the loads that --contacts lists on one support.
pub fn listed_on(support: Str, report: Str) -> Grams {
  var total = whole(0)
  for row in table_rows(report, "Contacts") {
    if row[1] == support { total = total.plus(read_load(row[6])) }
  }

  total
}
