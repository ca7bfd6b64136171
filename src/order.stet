// The order that a loader would like, and the nearest that can be built. Cartons are given by their
// positions in the stack, which is in the usual order.
import ./geometry { Rect }
import ./readiness { Progress, is_ready }
import ./stack { Placement, is_arranged, usual_order }

pub type Preference = usual | from_back

// Whether a loader would rather place `one` than `other`. Two cartons with the same corner would
// collide, so only the usual order ever goes by position.
pub spec fn Preference.prefers(self, stack: [Placement], one: Size, other: Size) -> Bool {
  if self is :from_back and one < stack.size and other < stack.size {
    (a, b) = (stack[one].carton, stack[other].carton)
    if a.footprint.back != b.footprint.back { return a.footprint.back < b.footprint.back }
    if a.bottom != b.bottom { return a.bottom < b.bottom }
    if a.footprint.left != b.footprint.left { return a.footprint.left < b.footprint.left }
  }

  one < other
}

pub spec fn Preference.is_ranking(self, stack: [Placement], ranked: [Size]) -> Bool {
  has_each_once(stack, ranked) and every j, later in ranked {
    every i in 0..j { @prefers(stack, ranked[i], later) }
  }
}

pub spec fn has_each_once(stack: [Placement], order: [Size]) -> Bool {
  order.size == stack.size
    and order.all_distinct(at => at)
    and (every at in order { at < stack.size })
    and every at in 0..stack.size { order.has(at) }
}

// Each carton comes once, and none has to go under or support one that's already there.
pub spec fn is_buildable(stack: [Placement], order: [Size]) -> Bool {
  has_each_once(stack, order) and every i, one in order {
    every j, other in order {
      j < i
        or (not stack[other].carton.is_beneath(stack[one].carton)
          and stack[one].carton.contact_with(stack[other].carton) is none)
    }
  }
}

pub spec fn is_first_ready(
  stack: [Placement],
  preference: Preference,
  loaded: [Size],
  at: Size,
) -> Bool {
  is_ready(stack, loaded, at) and every other: Size {
    not (preference.prefers(stack, other, at) and is_ready(stack, loaded, other))
  }
}

pub spec fn is_plain_order(stack: [Placement], preference: Preference, order: [Size]) -> Bool {
  order.size == stack.size
    and every step, at in order { is_first_ready(stack, preference, order[..step], at) }
}

// Returns every carton, the most preferred first.
pub fn Preference.rank(self, stack: [Placement]) -> List<Size> {
  claim @is_ranking(stack, result)
  claim if self is :usual { result == usual_order(stack.size) }

  all = List.filled_by(stack.size, at => Size(at))
  match self {
    :usual => all
    :from_back => all.sorted_by(at => {
      carton = stack[at].carton
      (carton.footprint.back, carton.bottom, carton.footprint.left)
    })
  }
}

// Returns the order when tipping isn't checked. Each step places the first carton that's ready, so
// one that reaches further back than a carton beneath it is put off until that one is placed.
pub fn plain_order(stack: [Placement], preference: Preference) -> List<Size> {
  claim is_plain_order(stack, preference, result)
  claim if preference is :usual { result == usual_order(stack.size) }

  ranked = preference.rank(stack)
  if preference is :usual { return ranked }  // It already goes from the bottom up.

  var progress = Progress(stack)
  for step in 0..stack.size {
    invariant progress.is_valid(stack) and progress.order.size == step
    invariant every done, at in progress.order {
      is_first_ready(stack, preference, progress.order[..done], at)
    }

    next = first_ready(edit progress, stack, ranked) else panic("the lowest that's left is ready")
    progress.place(next, proof_only(stack))
  }

  progress.order
}

fn first_ready(edit progress: Progress, stack: [Placement], ranked: [Size]) -> Size? {
  proved require progress.is_valid(stack), every at in ranked { at < stack.size }
  claim progress.is_valid(stack) and progress.order == old progress.order
  claim if result is some(at) {
    every preference: Preference {
      if preference.is_ranking(stack, ranked) {
        is_first_ready(stack, preference, progress.order, at)
      }
    }
  }

  for count, at in ranked {
    invariant every i in 0..count { not is_ready(stack, progress.order, ranked[i]) }

    if progress.is_ready(stack, at) { return at }
  }

  none
}

pub proof fn ready_steps_are_buildable(stack: [Placement], deck: Rect, order: [Size]) {
  require is_arranged(stack, deck), order.size == stack.size
  require every step, at in order { is_ready(stack, order[..step], at) }
  claim is_buildable(stack, order)

  pigeonhole_in_range(order, at => at, 0, stack.size)
}

// If the preferred order can be built as it is, no carton is put off.
pub proof fn buildable_ranking_is_kept(
  stack: [Placement],
  preference: Preference,
  ranked: [Size],
  order: [Size],
  count: Size,
) {
  require preference.is_ranking(stack, ranked), is_buildable(stack, ranked)
  require is_plain_order(stack, preference, order), count <= stack.size
  claim order[..count] == ranked[..count]
  decreases count

  if count > 0 {
    buildable_ranking_is_kept(stack, preference, ranked, order, count - 1)
    prove is_first_ready(stack, preference, ranked[..count - 1], ranked[count - 1])
  }
}
