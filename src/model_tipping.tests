// The slow model's rules for --tipping. It works each pile out afresh from the cartons that it's
// given, and calls none of the program's functions.
import random
import ./carton { Carton, Kilograms }
import ./geometry { Rect }
import ./model { dropped, held_squares, is_sound, max_side, squares, stands, supports_of }

pub fn pile_of(carton: Carton, all: [Carton]) -> List<Carton> {
  var pile: List<Carton> = [carton]
  for other in all.sorted_by(each => each.bottom) {
    if other.bottom <= carton.bottom { continue }
    supports = supports_of(other, all)
    if not supports.is_empty() and supports.all(support => pile.has(support)) { pile.push(other) }
  }

  pile
}

// Adds up each carton's grams times some measure of its footprint.
pub fn weighted(pile: [Carton], measure: fn(Rect) -> Int) -> i128 {
  var total: i128 = 0
  for carton in pile {
    total += i128(carton.weight.units) * measure(carton.footprint)
  }

  total
}

pub fn tips(carton: Carton, all: [Carton]) -> Bool {
  pile = pile_of(carton, all)
  grams = weighted(pile, _ => 1)
  if grams == 0 { return false }
  held = held_squares(carton, all)
  for dx in -max_side..=max_side {
    for dy in -max_side..=max_side {
      if dx == 0 and dy == 0 { continue }
      moment = weighted(pile, base => dx * (base.left + base.right) + dy * (base.back + base.front))
      if not held.any(
        ((x, y)) => grams * 2 * (dx * x + dy * y + max(dx, 0) + max(dy, 0)) > moment
      ) {
        return stands(carton, all)
      }
    }
  }

  false
}

pub fn passes_every_check(all: [Carton]) -> Bool {
  is_sound(all) and not all.any(each => tips(each, all))
}

pub fn is_beneath(lower: Carton, upper: Carton) -> Bool {
  lower.bottom < upper.bottom
    and Set.of(squares(lower.footprint)).has_any(Set.of(squares(upper.footprint)))
}

// `lines` is the Tipping section. If loading stopped, `order` lacks some cartons.
pub data Attempt { order: List<Carton>, lines: List<Text> }

// `all` is in the preferred order, and passes every check.
pub fn load(all: [Carton]) -> Attempt {
  var order = List<Carton>(), reasons = Map<Text, Text>()
  while order.size < all.size {
    left = all.filter(each => not order.has(each))
    ready = left.filter(each => not left.any(other => is_beneath(other, each)))
    victims = ready.map(each => lowest_tipping(order + [each]))
    first = victims.find("") else {
      var lines: List<Text> = ["loading stops after step {order.size}"]
      for at, each in ready { lines.push("{each.name} would tip {victims[at]}") }

      return Attempt { order, lines }
    }

    for at, each in ready[..first] {
      if not reasons.has(each.name) {
        reasons[each.name] = "at step {order.size + 1} it would tip {victims[at]}"
      }
    }

    order.push(ready[first])
  }

  var lines = List<Text>()
  for at, each in order {
    if reasons.get(each.name) is some(reason) {
      lines.push("{each.name} waits for step {at + 1}, since {reason}")
    }
  }

  Attempt { order, lines }
}

// Returns a name, or "" if nothing tips.
fn lowest_tipping(all: [Carton]) -> Text {
  all.filter(each => tips(each, all)).min_by(each => each.bottom)?.name else ""
}

// Returns cartons on a wide tray on a narrow post, where the order often matters. Of the stacks
// that a run of drops makes, it's the last that passes every check.
pub fn random_seesaw(seed: u64) -> List<Carton> {
  var rng = random.new(seed)
  post = Carton {
    name: "post",
    footprint: Rect { left: 1 + rng.below(2), right: 3 + rng.below(2), back: 1, front: 4 },
    bottom: 0,
    top: 1,
    weight: Kilograms.units(rng.below(20)),
    limit: 1,
  }

  footprint = Rect { left: 0, right: max_side, back: 0, front: max_side }
  weight = Kilograms.units(rng.below(3))
  var cartons: List<Carton> = [
    post,
    Carton { name: "tray", footprint, bottom: 1, top: 2, weight, limit: 1 },
  ]
  for _ in 0..rng.below(60) {
    carton = Carton { ..dropped(edit rng, cartons, 2 + rng.below(2)), limit: 1 }
    if stands(carton, cartons) { cartons.push(carton) }
  }

  while cartons.any(each => tips(each, cartons)) { _ = cartons.pop() }

  rng.shuffle(edit cartons)
  cartons
}
