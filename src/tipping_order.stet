// Chooses the loading order for --tipping, in which nothing tips at any step. Cartons are given by
// their positions in the stack, which is in the usual order.
import ./geometry { Rect }
import ./loading_order {
  Holdup, Loading, Preference, has_each_once, is_buildable, ready_steps_are_buildable,
}
import ./piles { Piles, Pivot, is_lowest_to_tip, is_steady, order_is_ignored, tipped_by_adding }
import ./readiness { Progress, is_ready }
import ./ready_order { is_ready_order }
import ./stack { Placement, is_arranged, is_built_upward, usual_order }

part proofs/tipping_order

pub spec fn can_place(stack: [Placement], loaded: [Size], at: Size) -> Bool {
  is_ready(stack, loaded, at) and is_steady(stack, loaded + [at])
}

pub spec fn is_next(stack: [Placement], preference: Preference, loaded: [Size], at: Size) -> Bool {
  can_place(stack, loaded, at) and every other: Size {
    not (preference.prefers(stack, other, at) and can_place(stack, loaded, other))
  }
}

pub spec fn follows_rule(stack: [Placement], preference: Preference, order: [Size]) -> Bool {
  every step, at in order { is_next(stack, preference, order[..step], at) }
}

// Whether these are just the cartons that are ready, each with the lowest that it would tip.
pub spec fn explains_stop(stack: [Placement], order: [Size], holdups: [Holdup]) -> Bool {
  (every at in 0..stack.size {
    is_ready(stack, order, at) == any each in holdups { each.carton == at }
  }) and every each in holdups { is_lowest_to_tip(stack, order + [each.carton], each.tipped) }
}

pub spec fn is_right_loading(stack: [Placement], preference: Preference, loading: Loading) -> Bool {
  match loading {
    :complete(order, _) => follows_rule(stack, preference, order) and order.size == stack.size
    :stopped(order, holdups) => follows_rule(stack, preference, order)
      and order.size < stack.size
      and explains_stop(stack, order, holdups)
  }
}

// Each step places the most preferred carton that's ready and tips nothing. No step is ever taken
// back.
pub fn choose_tipping_order(stack: [Placement], preference: Preference) -> Loading {
  proved require is_built_upward(stack)
  claim is_right_loading(stack, preference, result)

  ranked = preference.rank(stack)
  var loader = Loader(stack)
  for step in 0..stack.size {
    invariant loader.is_valid(stack) and loader.progress.order.size == step

    next = loader.choose_next(stack, ranked, proof_only(preference)) else {
      holdups = loader.holdups(stack, ranked)
      return :stopped(loader.progress.order, holdups)
    }

    loader.place(stack, next)
  }

  :complete(loader.progress.order, loader.waits)
}

// What a loader relies on: the order can be built, and nothing tips wherever the loader stops.
pub spec fn is_safe(stack: [Placement], order: [Size]) -> Bool {
  is_buildable(stack, order) and is_always_steady(stack, order)
}

pub spec fn is_always_steady(stack: [Placement], order: [Size]) -> Bool {
  every count in 0..=order.size { is_steady(stack, order[..count]) }
}

pub proof fn complete_order_is_safe(
  stack: [Placement],
  deck: Rect,
  preference: Preference,
  order: [Size],
) {
  require is_arranged(stack, deck), follows_rule(stack, preference, order), order.size == stack.size
  claim is_safe(stack, order)

  ready_steps_are_buildable(stack, deck, order)
}

pub proof fn steady_order_is_kept(
  stack: [Placement],
  preference: Preference,
  ready_order: [Size],
  loading: Loading,
) {
  require is_ready_order(stack, preference, ready_order), is_always_steady(stack, ready_order)
  require is_right_loading(stack, preference, loading)
  claim loading is :complete(order, _) and order == ready_order

  steps = match loading {
    :complete(order, _) => order
    :stopped(order, _) => order
  }

  starts_as_ready_order(stack, preference, ready_order, steps, steps.size)
}

type Loader {
  progress: Progress,
  waits: Map<Size, Holdup> = Map(),
  piles: Piles,
  // For each carton, the edge that last held it up.
  pivots: List<Pivot?>,
}

fn Loader.new(stack: [Placement]) -> Loader {
  proved require is_built_upward(stack)
  claim result.is_valid(stack) and result.progress.order.is_empty()

  Loader { progress: Progress(stack), piles: Piles(stack), pivots: List.filled(stack.size, none) }
}

fn Loader.choose_next(
  edit self,
  stack: [Placement],
  ranked: [Size],
  preference: ProofOnly<Preference>,
) -> Size? {
  proved require @is_valid(stack), preference.is_ranking(stack, ranked)
  claim @is_valid(stack) and @progress.order == old @progress.order
  claim if result is some(at) {
    is_next(stack, preference, @progress.order, at)
  } else {
    is_stuck(stack, @progress.order)
  }

  for count, at in ranked {
    invariant every i in 0..count { not can_place(stack, @progress.order, ranked[i]) }

    proof tipped_by_adding(@piles, stack, @progress.order, at)
    if not @progress.is_ready(stack, at) { continue }

    // Thousands of cartons may wait for thousands of steps, and nearly always for the same reason.
    if @pivots[at] is some(last) and @piles.would_tip_over(stack, at, last) { continue }

    pivot = @piles.lowest_pivot(stack, at) else return at
    @pivots[at] = pivot
    if not @waits.has(at) { @waits[at] = @holdup(at, pivot) }
  }

  none
}

fn Loader.place(edit self, stack: [Placement], at: Size) {
  proved require @is_valid(stack), can_place(stack, @progress.order, at)
  claim @is_valid(stack) and @progress.order == old @progress.order + [at]

  @progress.place(at, proof_only(stack))
  @piles.add(stack, at)
}

// This doesn't use `pivots`, since by now a carton may tip a lower one as well.
fn Loader.holdups(edit self, stack: [Placement], ranked: [Size]) -> List<Holdup> {
  proved require @is_valid(stack), is_stuck(stack, @progress.order), has_each_once(stack, ranked)
  claim @progress.order == old @progress.order and explains_stop(stack, @progress.order, result)

  var holdups = List<Holdup>()
  for count, at in ranked {
    invariant every other in 0..stack.size {
      (ranked[..count].has(other) and is_ready(stack, @progress.order, other))
        == any each in holdups { each.carton == other }
    }

    proof tipped_by_adding(@piles, stack, @progress.order, at)
    if @progress.is_ready(stack, at) and @piles.lowest_pivot(stack, at) is some(pivot) {
      holdups.push(@holdup(at, pivot))
    }
  }

  holdups
}

fn Loader.holdup(self, at: Size, pivot: Pivot) -> Holdup {
  Holdup { carton: at, step: @progress.order.size + 1, tipped: pivot.base }
}
