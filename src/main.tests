// These tests run the real main on a simulated machine.
import big { Integer }
import server/scenarios { CommandResult }
import ./carton { Carton, Kilograms }
import ./command/runner { check_plan, header, plan_of, refusal, run_main }
import ./model { Grams, whole }
import ./model_report
import ./model_tipping { is_beneath, passes_every_check, random_seesaw }

test "a sound stack gets a loading order" with scenarios {
  rows = [
    "top,200,0,200,300,300,200,10,0", "b,400,0,0,400,300,200,8.5,50", "a,0,0,0,400,300,200,12,50",
  ]
  stdout = """
    PASS: 3 cartons
    Total weight: 30.5 kg
    Load on the pallet: 30.5 kg

    Loading order (mm, kg):
      step  carton    x  y    z  carries  limit  rests on
         1  a         0  0    0   ~6.667     50  the pallet
         2  b       400  0    0   ~3.334     50  the pallet
         3  top     200  0  200        0      0  a, b

    Overhangs: none

    Overloaded: none

    Unsupported: none

    """

  expect check_plan(plan_of(rows)) == CommandResult { stdout }
}

test "a failing stack gets all of its faults, and no order" with scenarios {
  rows = [
    "a,0,0,0,400,300,200,12,9.999", "half,200,0,200,400,300,200,10,0",
    "air,800,0,1,100,100,100,0.05,0",
  ]
  stdout = """
    FAIL: 3 cartons
    Total weight: 22.05 kg
    Load on the pallet: 22 kg
    Resting on nothing: 0.05 kg

    Loading order: none, since the stack fails

    Overhangs:
      half overhangs its support by 200 mm at the right

    Overloaded:
      a carries 10 kg, over its limit of 9.999 kg

    Unsupported:
      air rests on nothing
      half has its center on or past the edge of its support (a)

    """

  expect check_plan(plan_of(rows)) == CommandResult { exit_code: 1, stdout }
}

test "overhangs are listed for each side and height, and don't fail the stack" with scenarios {
  rows = ["base,-1,-3,0,1203,807,100,1,9", "lid,-11,0,100,1211,824,100,1,9"]
  overhangs = """
    Overhangs:
      base overhangs the pallet by 1 mm at the left, 2 mm at the right, 3 mm at the back, 4 mm at the front
      lid overhangs the pallet by 11 mm at the left, 24 mm at the front
      lid overhangs its support by 10 mm at the left, 20 mm at the front

    Overloaded: none
    """

  ended = check_plan(plan_of(rows))
  expect ended.exit_code == 0 and ended.stdout.contains(overhangs)
}

test "--contacts adds the rectangles, with loads that add up exactly" with scenarios {
  plan = plan_of([
    "a,-10,0,0,410,300,9,12,50", "b,400,0,0,400,300,9,8,50", "top,200,5,9,300,200,9,9.5,1",
    "lid,200,5,18,9,8,9,0.5,0",
  ])
  contacts = """

    Contacts (mm, kg):
      carton  rests on      x  y  length  width  load
      a       the pallet    0  0     400    300  56/3
      b       the pallet  400  0     400    300  34/3
      top     a           200  5     200    200  20/3
      top     b           400  5     100    200  10/3
      lid     top         200  5       9      8  0.5

    """

  stdout = check_plan(plan).stdout + contacts
  expect check_plan(plan, "--contacts") == CommandResult { stdout }
}

test "crossed slats of unequal length get exact loads" with scenarios {
  rows = [
    "s1,0,0,0,100,800,20,1,99", "s2,300,0,0,110,700,20,1,99", "s3,600,0,0,120,790,20,1,99",
    "t1,0,0,20,720,100,20,1,99", "t2,0,650,20,650,130,20,2,99", "u,250,0,40,100,770,20,7,0",
  ]
  stdout = """
    PASS: 6 cartons
    Total weight: 13 kg
    Load on the pallet: 13 kg

    Loading order (mm, kg):
      step  carton    x    y   z  carries  limit  rests on
         1  s1        0    0   0   ~4.293     99  the pallet
         2  s2      300    0   0   ~2.674     99  the pallet
         3  s3      600    0   0   ~3.034     99  the pallet
         4  t1        0    0  20   ~3.182     99  s1, s2, s3
         5  t2        0  650  20   ~3.819     99  s1, s2, s3
         6  u       250    0  40        0      0  t1, t2

    Overhangs: none

    Overloaded: none

    Unsupported: none

    Contacts (mm, kg):
      carton  rests on      x    y  length  width  load
      s1      the pallet    0    0     100    800  48031/9075
      s2      the pallet  300    0     110    700  3031/825
      s3      the pallet  600    0     120    790  12201/3025
      t1      s1            0    0     100    100  460/363
      t1      s2          300    0     110    100  46/33
      t1      s3          600    0     120    100  184/121
      t2      s1            0  650     100    130  832/275
      t2      s2          300  650     110     50  1.28
      t2      s3          600  650      50    130  416/275
      u       t1          250    0     100    100  35/11
      u       t2          250  650     100    120  42/11

    """

  expect check_plan(plan_of(rows), "--contacts") == CommandResult { stdout }
}

test "a load just over its limit is never printed as equal to it" with scenarios {
  rows = ["a,0,0,0,999,9,9,1,9", "b,999,0,0,1,9,9,1,0.001", "lid,0,0,9,1000,9,9,1.001,0"]
  ended = check_plan(plan_of(rows))
  expect ended.exit_code == 1
  expect ended.stdout.contains("b carries ~0.002 kg, over its limit of 0.001 kg\n")
}

test "a plan in which no carton is found is refused" with scenarios {
  plan = each(
    "{header}\n",
    "{header},note\n,,,,,,,,,\n,,,,,,,,,wrap twice\n",
    "{header},note\u{85}a,0,0,0,600,400,300,10,5,dry\u{85}b,0,0,300,600,400,300,50,5,dry\u{85}",
    "id,name,x,y,z,length,width,height,weight,limit,\"note\n1\",a,0,0,5,1,1,1,1,1,dry\n",
  )

  options = each("", "--tipping", "--from-back --contacts")
  expect check_plan(plan, options) == refusal("the plan has no cartons")
}

test "one carton is enough, even if it weighs nothing" with scenarios {
  plan = "{header},note\n,,,,,,,,,wrap twice\nfoam,0,0,0,600,400,300,0,0,\n"
  stdout = """
    PASS: 1 carton
    Total weight: 0 kg
    Load on the pallet: 0 kg

    Loading order (mm, kg):
      step  carton  x  y  z  carries  limit  rests on
         1  foam    0  0  0        0      0  the pallet

    Overhangs: none

    Overloaded: none

    Unsupported: none

    """

  expect check_plan(plan) == CommandResult { stdout }
}

test "the heaviest cartons add up exactly" with scenarios {
  rows = ["a,0,0,0,1,1,1,9223372036854775.807,0", "b,1,0,0,1,1,1,9223372036854775.807,0"]
  expect check_plan(plan_of(rows)).stdout.contains("pallet: 18446744073709551.614 kg\n")
}

test "a pile's center is rounded to the nearest mm, and a half to the greater" with scenarios {
  rows = ["base,-2,-1,0,5,3,9,1,9", "top,-3,-9,9,3,11,9,1,9"]
  expect check_plan(plan_of(rows), "--tipping").stdout
    .ends_with("Tipping:\n  base tips with its pile of 2 kg, centered at x ~0, y ~-1\n")
}

test "--tipping passes the three unsafe stacks that README.md warns of" with scenarios {
  interlocked: List<Text> = [
    "a,0,0,0,400,400,300,10,200", "b,0,400,0,400,400,300,10,200", "left,0,0,300,250,800,100,1,200",
    "right,250,0,300,250,800,100,1,200", "c,200,0,400,540,400,100,1,200",
    "d,200,400,400,540,400,100,1,200", "heavy,540,0,500,200,800,200,100,0",
  ]
  over_eggs: List<Text> = [
    "drum,0,0,0,600,400,300,20,200", "eggs,1100,0,0,100,400,300,2,20",
    "board,0,0,300,1200,400,20,2,200", "heavy,1100,0,320,100,400,200,100,0",
  ]
  on_corners: List<Text> = [
    "a,0,0,0,210,110,300,5,100", "b,790,690,0,210,110,300,5,100",
    "top,200,100,300,600,600,300,40,0",
  ]

  rows = each(interlocked, over_eggs, on_corners)
  ended = check_plan(plan_of(rows.map(row => row[..])), "--tipping")
  expect ended.exit_code == 0 and ended.stdout.ends_with("Tipping: none\n")
}

test "a stop names the lowest carton that would tip by then" with scenarios {
  // Until the ballast is placed, left would tip only the stub and the plank.
  rows = [
    "post,500,0,0,200,9,1,99,99", "tray,0,0,1,1200,9,1,10,99", "stand,0,0,2,100,9,9,0,99",
    "stub,550,0,2,100,9,1,0,99", "plank,400,0,3,400,9,1,1,99", "left,400,0,4,100,9,1,10,0",
    "right,700,0,4,100,9,1,10,0", "ballast,0,0,11,100,9,1,2,0",
  ]

  expect check_plan(plan_of(rows), "--tipping").stdout
    .ends_with("stops after step 6\n  left would tip tray\n  right would tip stub\n")
}

test "a plan that can't be checked exits with 2" with scenarios {
  expect check_plan(plan_of(["a,0,0,0,9,9,9,1,1", "b,8,8,8,9,9,9,1,1"]))
    == refusal("a and b take up some of the same space")
  expect check_plan(plan_of(["a,0,0,0,9,9,9,1,1", "a,9,0,0,9,9,9,1,1"]))
    == refusal("line 3: there's already a carton called a")
  expect run_main("--pallet 1x1 missing") == refusal("\"missing\": no such file or folder")
}

test "ditto marks in the notes don't hide a carton that would crush another" with scenarios {
  plan = """
    name,x,y,z,length,width,height,weight,limit,note
    eggs,0,0,0,400,300,200,5,10,keep dry
    rice,400,0,0,400,300,200,20,60,"
    cans,0,0,200,400,300,200,24,120,"
    """

  expect check_plan(plan)
    == refusal("line 3: a quoted cell runs on over what looks like another row")
}

test "ditto marks don't hide a carton after any other kind of line break" with scenarios {
  ending = each("\r", "\u{b}", "\u{c}", "\u{85}", "\u{2028}", "\u{2029}")
  plan = "{header},note\na,0,0,0,600,400,300,10,5,\"{ending}b,0,0,300,600,400,300,50,5,\"\n"
  expect check_plan(plan, each("", "--tipping"))
    == refusal("line 2: a quoted cell runs on over what looks like another row")
}

test "a header that took in a carton is refused, even if a later row is as wide" with scenarios {
  plan = """
    id,name,x,y,z,length,width,height,weight,limit,"note
    1",a,0,0,5,1,1,1,1,1,dry
    2,b,0,0,0,600,400,300,10,5,"
    3",c,0,0,300,600,400,300,50,5,dry
    """

  expect check_plan(plan) == refusal("line 1: the header runs on over what looks like another row")
}

test "a note may have a line break, and another may list numbers" with scenarios {
  ending = each("\n", "\r", "\u{b}", "\u{c}", "\u{85}", "\u{2028}", "\u{2029}")
  plan = """
    {header},note
    a,0,0,0,600,400,300,10,5,"keep{ending}dry"
    b,0,0,300,600,400,300,50,5,"sizes 1,2,3,4,5,6,7,8,9"

    """

  stdout = """
    FAIL: 2 cartons
    Total weight: 60 kg
    Load on the pallet: 60 kg

    Loading order: none, since the stack fails

    Overhangs: none

    Overloaded:
      a carries 50 kg, over its limit of 5 kg

    Unsupported: none

    """

  expect check_plan(plan) == CommandResult { exit_code: 1, stdout }
}

test "the pallet needs a length and a width" with scenarios {
  arguments = each("", "--pallet 1200", "--pallet 0x800", "--pallet 1x1000000001")
  ended = run_main(arguments, plan_of([]))
  expect ended.exit_code == 2 and ended.stdout == "" and ended.stderr.contains("--pallet")
}

// The model's weights are a few grams. These factors give them every kind of decimal place, and
// totals that are too large for 64 bits.
fn drawn_stack(seed: u64, only_sound: Bool) -> List<Carton> {
  factors = [1, 10, 37, 250, 1000, 1001, 600_000_000_000_000_001]
  factor = factors[Int(seed % 7)]
  model.random_stack(seed, only_sound).map(carton => Carton {
    ..carton,
    weight: Kilograms.units(carton.weight.units * factor),
    limit: Kilograms.units(carton.limit.units * factor),
  })
}

fn check_drawn(cartons: [Carton], options: Str) -> CommandResult {
  rows = cartons.map(carton => {
    base = carton.footprint
    corner = "{base.left},{base.back},{carton.bottom}"
    size = "{base.right - base.left},{base.front - base.back},{carton.top - carton.bottom}"
    "{carton.name},{corner},{size},{carton.weight},{carton.limit}\n"
  })

  check_plan("{header}\n{rows.join("")}", options, "{model.deck.right}x{model.deck.front}")
}

// A drawn stack may be empty, and then the only right answer is a refusal.
fn is_refused_as_empty(cartons: [Carton], options: Str) -> Bool {
  if not cartons.is_empty() { return false }
  expect check_drawn(cartons, options) == refusal("the plan has no cartons")
  true
}

fn direction(from_back: Bool) -> Str {
  if from_back { "--from-back" } else { "" }
}

// A table's columns are two or more spaces apart.
fn cells(line: Str) -> List<Text> {
  line.split_text("  ").map(cell => "{cell.trim()}").filter(cell => not cell.is_empty())
}

test "the whole report and the exit code match the model" (
  seed: u64,
  only_sound: Bool,
  contacts: Bool,
  from_back: Bool,
) with scenarios {
  cartons = drawn_stack(seed, only_sound)
  expected = model_report.lines(cartons, from_back)
    + if contacts { model_report.contact_lines(cartons) } else { [] }
  options = direction(from_back) + if contacts { " --contacts" } else { "" }
  if is_refused_as_empty(cartons, options) { return }
  ended = check_drawn(cartons, options)
  expect ended.stdout.lines().map(line => cells(line).join(" | ")) == expected
  expect ended.exit_code == if model.is_sound(cartons) { 0 } else { 1 }
  expect ended.stderr == ""
}

// Returns the report.
fn expect_model_with_tipping(cartons: [Carton], from_back: Bool) -> Text {
  expected =
    model_report.lines_with_tipping(cartons, from_back) + model_report.contact_lines(cartons)
  ended = check_drawn(cartons, "--tipping --contacts {direction(from_back)}")
  expect ended.stdout.lines().map(line => cells(line).join(" | ")) == expected
  expect ended.exit_code == if expected[0].starts_with("PASS") { 0 } else { 1 }
  expect ended.stderr == ""
  ended.stdout
}

test "with --tipping, the whole report and the exit code match the model" (
  seed: u64,
  only_sound: Bool,
  from_back: Bool,
) with scenarios {
  cartons = drawn_stack(seed, only_sound)
  if is_refused_as_empty(cartons, "--tipping --contacts {direction(from_back)}") { return }
  _ = expect_model_with_tipping(cartons, from_back)
}

test "seesaws match the model, and many of them wait or stop" with scenarios {
  set_time_limit(120s)
  from_back = each(false, true)
  reports =
    List.filled_by(300, seed => expect_model_with_tipping(random_seesaw(u64(seed)), from_back))
  expect reports.count(report => report.contains(" waits for step ")) >= 100
  expect reports.count(report => report.contains("loading stops")) >= 20
}

test "with --tipping, a loader can stop at any step, and never has to reach under a carton" (
  seed: u64,
  from_back: Bool,
) with scenarios {
  cartons = random_seesaw(seed)
  report = check_drawn(cartons, "--tipping {direction(from_back)}").stdout
  if report.contains("loading stops") { return }
  order = printed_order(report, cartons)
  expect order.size == cartons.size and cartons.all(carton => order.has(carton))
  for step, carton in order {
    expect not order[..step].any(earlier => is_beneath(carton, earlier))
    expect passes_every_check(order[..step + 1])
    expect check_drawn(order[..step + 1], "--tipping {direction(from_back)}").exit_code == 0
  }
}

test "--tipping only adds an empty section if nothing tips in the usual order" (
  seed: u64,
  from_back: Bool,
) with scenarios {
  cartons = random_seesaw(seed)
  usual = check_drawn(cartons, direction(from_back)).stdout
  order = printed_order(usual, cartons)
  is_steady = List.filled_by(order.size, step => passes_every_check(order[..step + 1]))
  expect (check_drawn(cartons, "--tipping {direction(from_back)}").stdout
      == usual + "\nTipping: none\n")
    == not is_steady.has(false)
}

fn reaches_under(order: [Carton]) -> Bool {
  for step, carton in order {
    if order[..step].any(earlier => is_beneath(carton, earlier)) { return true }
  }

  false
}

test "--from-back is a plain sort, except where a loader would have to reach under a carton"
    with scenarios {
  set_time_limit(120s)
  var clashes = 0
  for seed in 0..300 {
    cartons = drawn_stack(u64(seed), true)
    if is_refused_as_empty(cartons, "--from-back") { continue }
    sorted = model_report.preferred(cartons, true)
    order = printed_order(check_drawn(cartons, "--from-back").stdout, cartons)
    expect not reaches_under(order)
    if reaches_under(sorted) { clashes += 1 } else { expect order == sorted }
  }

  expect 30 <= clashes <= 270
}

fn printed_order(report: Str, cartons: [Carton]) -> List<Carton> {
  table_rows(report, "Loading order").flat_map(row => cartons.filter(each => each.name == row[1]))
}

// The tests below ask the model for no answers, and check what's printed against itself.

// Returns the cells of each row in one of the report's tables, without the headings.
fn table_rows(report: Str, title: Str) -> List<List<Text>> {
  (_, some(rest)) = report.cut_text("{title} (mm, kg):\n") else panic("there's no such table")
  rest.cut_text("\n\n").0.lines()[1..].map(line => cells(line))
}

// Reads kilograms as they're printed, such as 12, 2.5, ~8.334 or 25/3.
fn read_load(text: Str) -> Grams {
  (number, under) = text.trim_prefix("~").cut('/')
  (kilograms, places) = number.cut('.')
  Grams {
    over: read_big("{kilograms}{(places else "").pad_end(3, '0')}"),
    under: read_big(under else "1"),
  }
}

fn read_big(text: Str) -> Integer {
  Integer.parse_decimal(text) else panic("that isn't a number")
}

// Returns the load on the line that starts with `label`, or 0 if there's none.
fn summary_load(report: Str, label: Str) -> Text {
  (_, some(rest)) = report.cut_text("\n{label}: ") else return "0"
  rest.cut(' ').0
}

// Adds up the loads that --contacts lists on one support.
fn listed_on(support: Str, report: Str) -> Grams {
  var total = whole(0)
  for row in table_rows(report, "Contacts") {
    if row[1] == support { total = total.plus(read_load(row[6])) }
  }

  total
}

// A load is printed exactly, or else has a ~ and is less than a gram too high.
fn shows(printed: Str, load: Grams) -> Bool {
  shown = read_load(printed)
  if not printed.starts_with("~") { return shown.compare(load) == 0 }
  shown.compare(load) > 0 and shown.compare(load.plus(whole(1))) < 0
}

test "the printed loads on the pallet add up to the printed total" (seed: u64, only_sound: Bool)
    with scenarios {
  cartons = drawn_stack(seed, only_sound)
  var weight = whole(0)
  for carton in cartons { weight = weight.plus(whole(carton.weight.units)) }

  if is_refused_as_empty(cartons, "--contacts") { return }
  report = check_drawn(cartons, "--contacts").stdout
  total = summary_load(report, "Total weight")
  on_pallet = listed_on("the pallet", report)
  expect shows(total, weight) and not total.starts_with("~")
  expect shows(summary_load(report, "Load on the pallet"), on_pallet)
  if report.contains(" rests on nothing\n") {
    expect shows(summary_load(report, "Resting on nothing"), weight.plus(on_pallet.share(-1, 1)))
  } else {
    expect on_pallet.compare(read_load(total)) == 0 and not report.contains("Resting on nothing")
  }
}

test "a loader who follows the printed order can stop at any step" (seed: u64, from_back: Bool)
    with scenarios {
  cartons = drawn_stack(seed, true)
  if is_refused_as_empty(cartons, "--contacts {direction(from_back)}") { return }
  report = check_drawn(cartons, "--contacts {direction(from_back)}").stdout
  var loaded = List<Carton>()
  for row in table_rows(report, "Loading order") {
    [_, name, _, _, _, carries, limit, rests_on] = row else panic("a step has eight cells")
    for support in rests_on.split_text(", ") {
      expect support == "the pallet" or loaded.any(carton => carton.name == support)
    }

    expect shows(carries, listed_on(name, report))
    expect read_load(carries).compare(read_load(limit)) <= 0
    loaded.extend(cartons.filter(carton => carton.name == name))
    expect check_drawn(loaded, "").exit_code == 0
  }

  expect loaded.sorted_by(carton => carton.name[..]) == cartons.sorted_by(carton => carton.name[..])
}

// Returns a report's lines with the steps unnumbered and sorted, so that their order doesn't show.
fn without_order(report: Str) -> List<Text> {
  (before, some(rest)) = report.cut_text("Loading order (mm, kg):\n") else return [report]
  steps = table_rows(report, "Loading order").map(row => row[1..].join(" | ")).sorted()
  steps + [before, rest.cut_text("\n\n").1 else panic("other sections follow")]
}

test "--from-back changes nothing but the order of the table's rows" (seed: u64, only_sound: Bool)
    with scenarios {
  cartons = drawn_stack(seed, only_sound)
  usual = check_drawn(cartons, "--contacts")
  from_back = check_drawn(cartons, "--contacts --from-back")
  expect from_back.exit_code == usual.exit_code
  expect without_order(from_back.stdout) == without_order(usual.stdout)
}

test "with --from-back, the order of a plan's rows doesn't matter" (seed: u64, tipping: Bool)
    with scenarios {
  cartons = random_seesaw(seed)
  options = if tipping { "--from-back --tipping" } else { "--from-back" }
  expect check_drawn(cartons, options) == check_drawn(cartons.reversed(), options)
}
