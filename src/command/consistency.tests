// Checks what the command prints against itself, on drawn stacks. The model gives no answers here.
import server/scenarios
import /src/carton { Carton }
import /src/model { Grams, whole }
import /src/model_tipping { random_seesaw }
import ./drawn_stacks { Flags, check_drawn, drawn_stack }
import ./report_reader { listed_on, read_load, summary_load, table_rows, without_order }

// A load is printed exactly, or else has a ~ and is less than a gram too high.
fn shows(printed: Str, load: Grams) -> Bool {
  shown = read_load(printed)
  if not printed.starts_with("~") { return shown.compare(load) == 0 }
  shown.compare(load) > 0 and shown.compare(load.plus(whole(1))) < 0
}

test "the printed loads on the pallet add up to the printed total" (seed: u64, only_sound: Bool)
    with scenarios {
  cartons = drawn_stack(seed, only_sound)
  var weight = whole(0)
  for carton in cartons { weight = weight.plus(whole(carton.weight.units)) }

  report = check_drawn(cartons, Flags { contacts: true }).stdout
  total = summary_load(report, "Total weight")
  on_pallet = listed_on("the pallet", report)
  expect shows(total, weight) and not total.starts_with("~")
  expect shows(summary_load(report, "Load on the pallet"), on_pallet)
  if report.contains(" rests on nothing\n") {
    expect shows(summary_load(report, "Resting on nothing"), weight.plus(on_pallet.share(-1, 1)))
  } else {
    expect on_pallet.compare(read_load(total)) == 0 and not report.contains("Resting on nothing")
  }
}

test "a loader who follows the printed order can stop at any step" (seed: u64, from_back: Bool)
    with scenarios {
  cartons = drawn_stack(seed, true)
  report = check_drawn(cartons, Flags { from_back, contacts: true }).stdout
  var loaded = List<Carton>()
  for row in table_rows(report, "Loading order") {
    [_, name, _, _, _, carries, limit, rests_on] = row else panic("a step has eight cells")
    for support in rests_on.split_text(", ") {
      expect support == "the pallet" or loaded.any(carton => carton.name == support)
    }

    expect shows(carries, listed_on(name, report))
    expect read_load(carries).compare(read_load(limit)) <= 0
    loaded.extend(cartons.filter(carton => carton.name == name))
    expect check_drawn(loaded).exit_code == 0
  }

  expect loaded.sorted_by(carton => carton.name[..]) == cartons.sorted_by(carton => carton.name[..])
}

test "--from-back changes nothing but the order of the table's rows" (seed: u64, only_sound: Bool)
    with scenarios {
  cartons = drawn_stack(seed, only_sound)
  usual = check_drawn(cartons, Flags { contacts: true })
  from_back = check_drawn(cartons, Flags { from_back: true, contacts: true })
  expect from_back.exit_code == usual.exit_code
  expect without_order(from_back.stdout) == without_order(usual.stdout)
}

test "with --from-back, the order of a plan's rows doesn't matter" (seed: u64, tipping: Bool)
    with scenarios {
  cartons = random_seesaw(seed)
  flags = Flags { tipping, from_back: true }
  expect check_drawn(cartons, flags) == check_drawn(cartons.reversed(), flags)
}
