// Compares the program with a slow model, which is written from the spec and works a square
// millimeter at a time. The model calls none of the program's functions.
import big { Integer }
import random
import ./carton { Carton, Kilograms }
import ./geometry { Rect }
import ./inspection { inspect }
import ./overhang { Overhang, past_pallet, past_supports }
import ./stack { arrange }

pub const deck = Rect { left: 0, right: 6, back: 0, front: 5 }
pub const max_side = 5

pub data Grams { over: Integer, under: Integer }

pub fn whole(grams: Int) -> Grams {
  Grams { over: Integer.from_int(grams), under: Integer.from_int(1) }
}

pub fn Grams.plus(self, other: Grams) -> Grams {
  Grams { over: @over.mul(other.under).add(other.over.mul(@under)), under: @under.mul(other.under) }
}

pub fn Grams.share(self, part: Int, total: Int) -> Grams {
  Grams { over: @over.mul_int(part), under: @under.mul_int(total) }
}

pub fn Grams.compare(self, other: Grams) -> Int {
  @over.mul(other.under).compare(other.over.mul(@under))
}

pub fn squares(rect: Rect) -> List<(Int, Int)> {
  var all = List<(Int, Int)>()
  for x in rect.left..rect.right {
    for y in rect.back..rect.front { all.push((x, y)) }
  }

  all
}

pub fn squares_on(carton: Carton, surface: Rect, z: Int) -> List<(Int, Int)> {
  if carton.bottom != z { return [] }
  squares(carton.footprint).filter(square => squares(surface).has(square))
}

pub fn held_squares(carton: Carton, all: [Carton]) -> List<(Int, Int)> {
  squares_on(carton, deck, 0)
    + all.flat_map(other => squares_on(carton, other.footprint, other.top))
}

// A point is strictly inside a hull if the hull reaches past it in every direction. These
// directions include the one straight out through any edge that such a small hull can have.
pub fn stands(carton: Carton, all: [Carton]) -> Bool {
  base = carton.footprint
  held = held_squares(carton, all)
  for dx in -max_side..=max_side {
    for dy in -max_side..=max_side {
      if dx == 0 and dy == 0 { continue }
      twice_center = dx * (base.left + base.right) + dy * (base.back + base.front)
      if not held.any(((x, y)) => 2 * (dx * x + dy * y + max(dx, 0) + max(dy, 0)) > twice_center) {
        return false
      }
    }
  }

  true
}

pub fn carried_by(carton: Carton, all: [Carton]) -> Grams {
  var total = whole(0)
  for upper in all {
    touching = squares_on(upper, carton.footprint, carton.top).size
    if touching == 0 { continue }
    gross = whole(upper.weight.units).plus(carried_by(upper, all))
    total = total.plus(gross.share(touching, held_squares(upper, all).size))
  }

  total
}

pub fn is_crushed(carton: Carton, all: [Carton]) -> Bool {
  carried_by(carton, all).compare(whole(carton.limit.units)) > 0
}

pub fn is_sound(all: [Carton]) -> Bool {
  all.all(each => stands(each, all) and not is_crushed(each, all))
}

pub fn supports_of(carton: Carton, all: [Carton]) -> List<Carton> {
  all.filter(other => not squares_on(carton, other.footprint, other.top).is_empty())
}

// Counts the carton's rows of squares that are beyond every square of the bases, on each side.
pub fn overhangs(carton: Carton, bases: [Rect]) -> List<Overhang> {
  if bases.is_empty() { return [] }
  under = bases.flat_map(base => squares(base))
  xs = Set.of(squares(carton.footprint).map(square => square.0))
  ys = Set.of(squares(carton.footprint).map(square => square.1))
  sides: List<Overhang> = [
    Overhang { side: :left, distance: xs.count(x => under.all(square => x < square.0)) },
    Overhang { side: :right, distance: xs.count(x => under.all(square => x > square.0)) },
    Overhang { side: :back, distance: ys.count(y => under.all(square => y < square.1)) },
    Overhang { side: :front, distance: ys.count(y => under.all(square => y > square.1)) },
  ]

  sides.filter(each => each.distance > 0)
}

// Returns a carton that's dropped onto the others, and now and then stops just short of them.
pub fn dropped(edit rng: random.Rng, others: [Carton], longest: Int = max_side) -> Carton {
  left = rng.below(6) - 1
  back = rng.below(5) - 1
  footprint = Rect {
    left,
    right: left + 1 + rng.below(longest),
    back,
    front: back + 1 + rng.below(longest),
  }

  below =
    others.filter(other => Set.of(squares(other.footprint)).has_any(Set.of(squares(footprint))))
  gap = if rng.below(12) == 0 { 1 } else { 0 }
  bottom = (below.map(other => Int(other.top)).max() else 0) + gap
  Carton {
    name: "c{others.size}",
    footprint,
    bottom,
    top: bottom + if rng.below(5) == 0 { 2 } else { 1 },
    weight: Kilograms.units(rng.below(6)),
    limit: Kilograms.units(rng.below(16)),
  }
}

// With `only_sound`, leaves out each carton that would make the stack fail.
pub fn random_stack(seed: u64, only_sound: Bool) -> List<Carton> {
  var rng = random.new(seed), cartons = List<Carton>()
  for _ in 0..rng.below(16) {
    cartons.push(dropped(edit rng, cartons))
    if only_sound and not is_sound(cartons) { _ = cartons.pop() }
  }

  rng.shuffle(edit cartons)
  cartons
}

test "the loads and the faults match the model" (seed: u64, only_sound: Bool) {
  cartons = random_stack(seed, only_sound)
  stack = arrange(cartons, deck)
  found = inspect(stack)
  expect stack.size == cartons.size and found.passes() == is_sound(cartons)

  under = found.loads.parts_per_gram
  for at, placed in stack {
    carried = Grams { over: found.loads.carried[at], under }
    expect carried.compare(carried_by(placed.carton, cartons)) == 0
    expect found.unsupported.has(at) == not stands(placed.carton, cartons)
    expect found.overloaded.has(at) == is_crushed(placed.carton, cartons)
  }

  ended = Grams { over: found.loads.on_pallet.add(found.loads.stranded), under }
  expect ended.compare(whole(cartons.sum(each => each.weight.units))) == 0
}

test "the overhangs match the model" (seed: u64, only_sound: Bool) {
  cartons = random_stack(seed, only_sound)
  for placed in arrange(cartons, deck) {
    below = supports_of(placed.carton, cartons).map(support => support.footprint)
    expect past_pallet(placed, deck) == overhangs(placed.carton, [deck])
    expect past_supports(placed) == overhangs(placed.carton, below)
  }
}

test "the model and the program pass a sound stack wherever the loader stops" (seed: u64) {
  order = arrange(random_stack(seed, true), deck).map(placed => placed.carton)
  for count in 0..=order.size {
    expect is_sound(order[..count])
    expect inspect(arrange(order[..count], deck)).passes()
  }
}

test "the order of a plan's rows doesn't matter" (seed: u64) {
  cartons = random_stack(seed, false)
  expect arrange(cartons, deck) == arrange(cartons.reversed(), deck)
}

test "a plan of just the first cartons, in any order, gives that much of the stack" (seed: u64) {
  stack = arrange(random_stack(seed, false), deck)
  var rng = random.new(seed)
  for count in 0..=stack.size {
    var loaded = stack[..count].map(placed => placed.carton)
    rng.shuffle(edit loaded)
    expect arrange(loaded, deck) == stack[..count]
  }
}

// Stretching and moving a stack keeps its shares and its hulls. These factors take the model's
// cartons to the largest size, where the arithmetic is closest to overflowing.
pub fn stretched(rect: Rect) -> Rect {
  along = 166_666_666
  across = 200_000_000
  Rect {
    left: (rect.left - 4) * along,
    right: (rect.right - 4) * along,
    back: (rect.back - 4) * across,
    front: (rect.front - 4) * across,
  }
}

test "a stack that's stretched to 1,000 km has the model's loads and faults" (
  seed: u64,
  only_sound: Bool,
) {
  cartons = random_stack(seed, only_sound)
  giants = cartons.map(carton => Carton { ..carton, footprint: stretched(carton.footprint) })
  stack = arrange(giants, stretched(deck))
  found = inspect(stack)
  for at, placed in stack {
    carton = cartons.first_where(each => each.name == placed.carton.name) else panic("it was drawn")
    carried = Grams { over: found.loads.carried[at], under: found.loads.parts_per_gram }
    expect carried.compare(carried_by(carton, cartons)) == 0
    expect found.unsupported.has(at) == not stands(carton, cartons)
  }
}
