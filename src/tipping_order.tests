import ./carton { Carton, Kilograms }
import ./model { deck, stretched }
import ./model_tipping { random_seesaw }
import ./stack { arrange }

test "a seesaw loads in the same way at the largest size and weight" (
  seed: u64,
  preference: Preference,
) {
  cartons = random_seesaw(seed)
  giants = cartons.map(carton => Carton {
    ..carton,
    footprint: stretched(carton.footprint),
    weight: Kilograms.units(carton.weight.units * (Int.max_value() / 19)),
  })

  expect choose_tipping_order(arrange(giants, stretched(deck)), preference)
    == choose_tipping_order(arrange(cartons, deck), preference)
}
