// Compares the command's reports and orders with the slow model, on drawn stacks.
import server/scenarios
import /src/carton { Carton }
import /src/model_report
import /src/model_tipping { is_beneath, passes_every_check, random_seesaw }
import ./drawn_stacks { Flags, check_drawn, drawn_stack }
import ./report_reader { cells, printed_order }

// Runs the command, compares all that it does with the model, and returns its report.
fn expect_model(cartons: [Carton], flags: Flags) -> Text {
  var expected = if flags.tipping {
    model_report.lines_with_tipping(cartons, flags.from_back)
  } else {
    model_report.lines(cartons, flags.from_back)
  }

  if flags.contacts { expected += model_report.contact_lines(cartons) }

  ended = check_drawn(cartons, flags)
  expect ended.stdout.lines().map(line => cells(line).join(" | ")) == expected
  expect ended.exit_code == if expected[0].starts_with("PASS") { 0 } else { 1 }
  expect ended.stderr == ""
  ended.stdout
}

test "the whole report and the exit code match the model" (
  seed: u64,
  only_sound: Bool,
  contacts: Bool,
  from_back: Bool,
) with scenarios {
  _ = expect_model(drawn_stack(seed, only_sound), Flags { from_back, contacts })
}

test "with --tipping, the whole report and the exit code match the model" (
  seed: u64,
  only_sound: Bool,
  from_back: Bool,
) with scenarios {
  cartons = drawn_stack(seed, only_sound)
  _ = expect_model(cartons, Flags { tipping: true, from_back, contacts: true })
}

test "seesaws match the model, and many of them wait or stop" with scenarios {
  set_time_limit(120s)
  flags = Flags { tipping: true, from_back: each(false, true), contacts: true }
  reports = List.filled_by(300, seed => expect_model(random_seesaw(u64(seed)), flags))
  expect reports.count(report => report.contains(" waits for step ")) >= 100
  expect reports.count(report => report.contains("loading stops")) >= 20
}

test "with --tipping, a loader can stop at any step, and never has to reach under a carton" (
  seed: u64,
  from_back: Bool,
) with scenarios {
  cartons = random_seesaw(seed)
  report = check_drawn(cartons, Flags { tipping: true, from_back }).stdout
  if report.contains("loading stops") { return }
  order = printed_order(report, cartons)
  expect order.size == cartons.size and cartons.all(carton => order.has(carton))
  for step, carton in order {
    expect not order[..step].any(earlier => is_beneath(carton, earlier))
    expect passes_every_check(order[..step + 1])
    expect check_drawn(order[..step + 1], Flags { tipping: true, from_back }).exit_code == 0
  }
}

test "--tipping only adds an empty section if nothing tips in the usual order" (
  seed: u64,
  from_back: Bool,
) with scenarios {
  cartons = random_seesaw(seed)
  usual = check_drawn(cartons, Flags { from_back }).stdout
  order = printed_order(usual, cartons)
  is_steady = List.filled_by(order.size, step => passes_every_check(order[..step + 1]))
  expect (check_drawn(cartons, Flags { tipping: true, from_back }).stdout
      == usual + "\nTipping: none\n")
    == not is_steady.has(false)
}

fn reaches_under(order: [Carton]) -> Bool {
  for step, carton in order {
    if order[..step].any(earlier => is_beneath(carton, earlier)) { return true }
  }

  false
}

test "--from-back is a plain sort, except where a loader would have to reach under a carton"
    with scenarios {
  set_time_limit(120s)
  var clashes = 0
  for seed in 0..300 {
    cartons = drawn_stack(u64(seed), true)
    sorted = model_report.preferred(cartons, true)
    order = printed_order(check_drawn(cartons, Flags { from_back: true }).stdout, cartons)
    expect not reaches_under(order)
    if reaches_under(sorted) { clashes += 1 } else { expect order == sorted }
  }

  expect 30 <= clashes <= 270
}
