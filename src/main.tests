// These tests run the real main on a simulated machine.
import big { Integer }
import random
import server/scenarios { CommandResult }
import ./carton { Carton, Kilograms }
import ./command/runner { check_plan, header, refusal }
import ./model { Grams, whole }
import ./model_report
import ./model_tipping { is_beneath, passes_every_check, random_seesaw }

data Flags { tipping: Bool = false, from_back: Bool = false, contacts: Bool = false }

fn Flags.options(self) -> Text {
  var options = List<Text>()
  if @tipping { options.push("--tipping") }
  if @from_back { options.push("--from-back") }
  if @contacts { options.push("--contacts") }
  options.join(" ")
}

// Returns at least one carton, since an empty stack gets no report.
fn drawn_stack(seed: u64, only_sound: Bool) -> List<Carton> {
  var rng = random.new(seed), cartons = model.random_stack(seed, only_sound)
  while cartons.is_empty() { cartons = model.random_stack(rng.next(), only_sound) }

  // The model's weights are a few grams. These factors give them every kind of decimal place, and
  // totals that are too large for 64 bits.
  factors = [1, 10, 37, 250, 1000, 1001, 600_000_000_000_000_001]
  factor = factors[Int(seed % 7)]
  cartons.map(carton => Carton {
    ..carton,
    weight: Kilograms.units(carton.weight.units * factor),
    limit: Kilograms.units(carton.limit.units * factor),
  })
}

fn check_drawn(cartons: [Carton], flags: Flags = Flags {}) -> CommandResult {
  rows = cartons.map(carton => {
    base = carton.footprint
    corner = "{base.left},{base.back},{carton.bottom}"
    size = "{base.right - base.left},{base.front - base.back},{carton.top - carton.bottom}"
    "{carton.name},{corner},{size},{carton.weight},{carton.limit}\n"
  })

  check_plan("{header}\n{rows.join("")}", flags.options(), "{model.deck.right}x{model.deck.front}")
}

test "an empty stack is refused, whatever the options" with scenarios {
  flags = Flags {
    tipping: each(false, true),
    from_back: each(false, true),
    contacts: each(false, true),
  }

  expect check_drawn([], flags) == refusal("the plan has no cartons")
}

// A table's columns are two or more spaces apart.
fn cells(line: Str) -> List<Text> {
  line.split_text("  ").map(cell => "{cell.trim()}").filter(cell => not cell.is_empty())
}

// Runs the command, compares all that it does with the model, and returns its report.
fn expect_model(cartons: [Carton], flags: Flags) -> Text {
  var expected = if flags.tipping {
    model_report.lines_with_tipping(cartons, flags.from_back)
  } else {
    model_report.lines(cartons, flags.from_back)
  }

  if flags.contacts { expected += model_report.contact_lines(cartons) }

  ended = check_drawn(cartons, flags)
  expect ended.stdout.lines().map(line => cells(line).join(" | ")) == expected
  expect ended.exit_code == if expected[0].starts_with("PASS") { 0 } else { 1 }
  expect ended.stderr == ""
  ended.stdout
}

test "the whole report and the exit code match the model" (
  seed: u64,
  only_sound: Bool,
  contacts: Bool,
  from_back: Bool,
) with scenarios {
  _ = expect_model(drawn_stack(seed, only_sound), Flags { from_back, contacts })
}

test "with --tipping, the whole report and the exit code match the model" (
  seed: u64,
  only_sound: Bool,
  from_back: Bool,
) with scenarios {
  cartons = drawn_stack(seed, only_sound)
  _ = expect_model(cartons, Flags { tipping: true, from_back, contacts: true })
}

test "seesaws match the model, and many of them wait or stop" with scenarios {
  set_time_limit(120s)
  flags = Flags { tipping: true, from_back: each(false, true), contacts: true }
  reports = List.filled_by(300, seed => expect_model(random_seesaw(u64(seed)), flags))
  expect reports.count(report => report.contains(" waits for step ")) >= 100
  expect reports.count(report => report.contains("loading stops")) >= 20
}

test "with --tipping, a loader can stop at any step, and never has to reach under a carton" (
  seed: u64,
  from_back: Bool,
) with scenarios {
  cartons = random_seesaw(seed)
  report = check_drawn(cartons, Flags { tipping: true, from_back }).stdout
  if report.contains("loading stops") { return }
  order = printed_order(report, cartons)
  expect order.size == cartons.size and cartons.all(carton => order.has(carton))
  for step, carton in order {
    expect not order[..step].any(earlier => is_beneath(carton, earlier))
    expect passes_every_check(order[..step + 1])
    expect check_drawn(order[..step + 1], Flags { tipping: true, from_back }).exit_code == 0
  }
}

test "--tipping only adds an empty section if nothing tips in the usual order" (
  seed: u64,
  from_back: Bool,
) with scenarios {
  cartons = random_seesaw(seed)
  usual = check_drawn(cartons, Flags { from_back }).stdout
  order = printed_order(usual, cartons)
  is_steady = List.filled_by(order.size, step => passes_every_check(order[..step + 1]))
  expect (check_drawn(cartons, Flags { tipping: true, from_back }).stdout
      == usual + "\nTipping: none\n")
    == not is_steady.has(false)
}

fn reaches_under(order: [Carton]) -> Bool {
  for step, carton in order {
    if order[..step].any(earlier => is_beneath(carton, earlier)) { return true }
  }

  false
}

test "--from-back is a plain sort, except where a loader would have to reach under a carton"
    with scenarios {
  set_time_limit(120s)
  var clashes = 0
  for seed in 0..300 {
    cartons = drawn_stack(u64(seed), true)
    sorted = model_report.preferred(cartons, true)
    order = printed_order(check_drawn(cartons, Flags { from_back: true }).stdout, cartons)
    expect not reaches_under(order)
    if reaches_under(sorted) { clashes += 1 } else { expect order == sorted }
  }

  expect 30 <= clashes <= 270
}

fn printed_order(report: Str, cartons: [Carton]) -> List<Carton> {
  table_rows(report, "Loading order").flat_map(row => cartons.filter(each => each.name == row[1]))
}

// The tests below ask the model for no answers, and check what's printed against itself.

// Returns the cells of each row in one of the report's tables, without the headings.
fn table_rows(report: Str, title: Str) -> List<List<Text>> {
  (_, some(rest)) = report.cut_text("{title} (mm, kg):\n") else panic("there's no such table")
  rest.cut_text("\n\n").0.lines()[1..].map(line => cells(line))
}

// Reads kilograms as they're printed, such as 12, 2.5, ~8.334 or 25/3.
fn read_load(text: Str) -> Grams {
  (number, under) = text.trim_prefix("~").cut('/')
  (kilograms, places) = number.cut('.')
  Grams {
    over: read_big("{kilograms}{(places else "").pad_end(3, '0')}"),
    under: read_big(under else "1"),
  }
}

fn read_big(text: Str) -> Integer {
  Integer.parse_decimal(text) else panic("that isn't a number")
}

// Returns the load on the line that starts with `label`, or 0 if there's none.
fn summary_load(report: Str, label: Str) -> Text {
  (_, some(rest)) = report.cut_text("\n{label}: ") else return "0"
  rest.cut(' ').0
}

// Adds up the loads that --contacts lists on one support.
fn listed_on(support: Str, report: Str) -> Grams {
  var total = whole(0)
  for row in table_rows(report, "Contacts") {
    if row[1] == support { total = total.plus(read_load(row[6])) }
  }

  total
}

// A load is printed exactly, or else has a ~ and is less than a gram too high.
fn shows(printed: Str, load: Grams) -> Bool {
  shown = read_load(printed)
  if not printed.starts_with("~") { return shown.compare(load) == 0 }
  shown.compare(load) > 0 and shown.compare(load.plus(whole(1))) < 0
}

test "the printed loads on the pallet add up to the printed total" (seed: u64, only_sound: Bool)
    with scenarios {
  cartons = drawn_stack(seed, only_sound)
  var weight = whole(0)
  for carton in cartons { weight = weight.plus(whole(carton.weight.units)) }

  report = check_drawn(cartons, Flags { contacts: true }).stdout
  total = summary_load(report, "Total weight")
  on_pallet = listed_on("the pallet", report)
  expect shows(total, weight) and not total.starts_with("~")
  expect shows(summary_load(report, "Load on the pallet"), on_pallet)
  if report.contains(" rests on nothing\n") {
    expect shows(summary_load(report, "Resting on nothing"), weight.plus(on_pallet.share(-1, 1)))
  } else {
    expect on_pallet.compare(read_load(total)) == 0 and not report.contains("Resting on nothing")
  }
}

test "a loader who follows the printed order can stop at any step" (seed: u64, from_back: Bool)
    with scenarios {
  cartons = drawn_stack(seed, true)
  report = check_drawn(cartons, Flags { from_back, contacts: true }).stdout
  var loaded = List<Carton>()
  for row in table_rows(report, "Loading order") {
    [_, name, _, _, _, carries, limit, rests_on] = row else panic("a step has eight cells")
    for support in rests_on.split_text(", ") {
      expect support == "the pallet" or loaded.any(carton => carton.name == support)
    }

    expect shows(carries, listed_on(name, report))
    expect read_load(carries).compare(read_load(limit)) <= 0
    loaded.extend(cartons.filter(carton => carton.name == name))
    expect check_drawn(loaded).exit_code == 0
  }

  expect loaded.sorted_by(carton => carton.name[..]) == cartons.sorted_by(carton => carton.name[..])
}

// Returns a report's lines with the steps unnumbered and sorted, so that their order doesn't show.
fn without_order(report: Str) -> List<Text> {
  (before, some(rest)) = report.cut_text("Loading order (mm, kg):\n") else return [report]
  steps = table_rows(report, "Loading order").map(row => row[1..].join(" | ")).sorted()
  steps + [before, rest.cut_text("\n\n").1 else panic("other sections follow")]
}

test "--from-back changes nothing but the order of the table's rows" (seed: u64, only_sound: Bool)
    with scenarios {
  cartons = drawn_stack(seed, only_sound)
  usual = check_drawn(cartons, Flags { contacts: true })
  from_back = check_drawn(cartons, Flags { from_back: true, contacts: true })
  expect from_back.exit_code == usual.exit_code
  expect without_order(from_back.stdout) == without_order(usual.stdout)
}

test "with --from-back, the order of a plan's rows doesn't matter" (seed: u64, tipping: Bool)
    with scenarios {
  cartons = random_seesaw(seed)
  flags = Flags { tipping, from_back: true }
  expect check_drawn(cartons, flags) == check_drawn(cartons.reversed(), flags)
}
