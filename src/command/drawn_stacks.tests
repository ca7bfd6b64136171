// Draws stacks for the model's small pallet, and gives them to the command.
import random
import server/scenarios { CommandResult }
import /src/carton { Carton, Kilograms }
import /src/model
import ./runner { check_plan, header }

pub data Flags { tipping: Bool = false, from_back: Bool = false, contacts: Bool = false }

fn Flags.options(self) -> Text {
  var options = List<Text>()
  if @tipping { options.push("--tipping") }
  if @from_back { options.push("--from-back") }
  if @contacts { options.push("--contacts") }
  options.join(" ")
}

// Returns at least one carton, since an empty stack gets no report.
pub fn drawn_stack(seed: u64, only_sound: Bool) -> List<Carton> {
  var rng = random.new(seed), cartons = model.random_stack(seed, only_sound)
  while cartons.is_empty() { cartons = model.random_stack(rng.next(), only_sound) }

  // The model's weights are a few grams. These factors give them every kind of decimal place, and
  // totals that are too large for 64 bits.
  factors = [1, 10, 37, 250, 1000, 1001, 600_000_000_000_000_001]
  factor = factors[Int(seed % 7)]
  cartons.map(carton => Carton {
    ..carton,
    weight: Kilograms.units(carton.weight.units * factor),
    limit: Kilograms.units(carton.limit.units * factor),
  })
}

pub fn check_drawn(cartons: [Carton], flags: Flags = Flags {}) -> CommandResult {
  rows = cartons.map(carton => {
    base = carton.footprint
    corner = "{base.left},{base.back},{carton.bottom}"
    size = "{base.right - base.left},{base.front - base.back},{carton.top - carton.bottom}"
    "{carton.name},{corner},{size},{carton.weight},{carton.limit}\n"
  })

  check_plan("{header}\n{rows.join("")}", flags.options(), "{model.deck.right}x{model.deck.front}")
}
