// Chooses the loading order when tipping isn't checked. Each step places the most preferred carton
// that's ready. Cartons are given by their positions in the stack, which is in the usual order.
import ./loading_order { Preference, is_buildable }
import ./readiness { Progress, is_ready }
import ./stack { Placement, usual_order }

pub spec fn is_first_ready(
  stack: [Placement],
  preference: Preference,
  loaded: [Size],
  at: Size,
) -> Bool {
  is_ready(stack, loaded, at) and every other: Size {
    not (preference.prefers(stack, other, at) and is_ready(stack, loaded, other))
  }
}

pub spec fn is_ready_order(stack: [Placement], preference: Preference, order: [Size]) -> Bool {
  order.size == stack.size
    and every step, at in order { is_first_ready(stack, preference, order[..step], at) }
}

// A carton that reaches further back than one beneath it is put off until that one is placed.
pub fn choose_ready_order(stack: [Placement], preference: Preference) -> List<Size> {
  claim is_ready_order(stack, preference, result)
  claim if preference is :usual { result == usual_order(stack.size) }

  ranked = preference.rank(stack)
  if preference is :usual { return ranked }  // It already goes from the bottom up.

  var progress = Progress(stack)
  for step in 0..stack.size {
    invariant progress.is_valid(stack) and progress.order.size == step
    invariant every done, at in progress.order {
      is_first_ready(stack, preference, progress.order[..done], at)
    }

    next = first_ready(edit progress, stack, ranked) else panic("the lowest that's left is ready")
    progress.place(next, proof_only(stack))
  }

  progress.order
}

fn first_ready(edit progress: Progress, stack: [Placement], ranked: [Size]) -> Size? {
  proved require progress.is_valid(stack), every at in ranked { at < stack.size }
  claim progress.is_valid(stack) and progress.order == old progress.order
  claim if result is some(at) {
    every preference: Preference {
      if preference.is_ranking(stack, ranked) {
        is_first_ready(stack, preference, progress.order, at)
      }
    }
  }

  for count, at in ranked {
    invariant every i in 0..count { not is_ready(stack, progress.order, ranked[i]) }

    if progress.is_ready(stack, at) { return at }
  }

  none
}

// If the preferred order can be built as it is, no carton is put off.
pub proof fn buildable_ranking_is_kept(
  stack: [Placement],
  preference: Preference,
  ranked: [Size],
  order: [Size],
  count: Size,
) {
  require preference.is_ranking(stack, ranked), is_buildable(stack, ranked)
  require is_ready_order(stack, preference, order), count <= stack.size
  claim order[..count] == ranked[..count]
  decreases count

  if count > 0 {
    buildable_ranking_is_kept(stack, preference, ranked, order, count - 1)
    prove is_first_ready(stack, preference, ranked[..count - 1], ranked[count - 1])
  }
}
