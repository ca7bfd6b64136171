// What ready_order.stet and tipping_order.stet share: which order a loader would like, and which
// can be built. Cartons are given by their positions in the stack, which is in the usual order.
import ./geometry { Rect }
import ./readiness { is_ready }
import ./stack { Placement, is_arranged, usual_order }

pub type Preference = usual | from_back

// `carton` was ready at this step, counting from 1, but would have tipped the carton `tipped`.
pub data Holdup { carton: Size, step: Int, tipped: Size }

// How far a loader gets. Only tipping ever makes a carton wait, or stops the loading.
pub type Loading =
  // `waits` has the first holdup of each carton that was passed over.
  | complete(order: List<Size>, waits: Map<Size, Holdup>)
  // After these steps, every carton that's ready is held up.
  | stopped(order: List<Size>, holdups: List<Holdup>)

// Whether a loader would rather place `one` than `other`. Two cartons with the same corner would
// collide, so only the usual order ever goes by position.
pub spec fn Preference.prefers(self, stack: [Placement], one: Size, other: Size) -> Bool {
  if self is :from_back and one < stack.size and other < stack.size {
    (a, b) = (stack[one].carton, stack[other].carton)
    if a.footprint.back != b.footprint.back { return a.footprint.back < b.footprint.back }
    if a.bottom != b.bottom { return a.bottom < b.bottom }
    if a.footprint.left != b.footprint.left { return a.footprint.left < b.footprint.left }
  }

  one < other
}

pub spec fn Preference.is_ranking(self, stack: [Placement], ranked: [Size]) -> Bool {
  has_each_once(stack, ranked) and every j, later in ranked {
    every i in 0..j { @prefers(stack, ranked[i], later) }
  }
}

pub spec fn has_each_once(stack: [Placement], order: [Size]) -> Bool {
  order.size == stack.size
    and order.all_distinct(at => at)
    and (every at in order { at < stack.size })
    and every at in 0..stack.size { order.has(at) }
}

// Each carton comes once, and none has to go under or support one that's already there.
pub spec fn is_buildable(stack: [Placement], order: [Size]) -> Bool {
  has_each_once(stack, order) and every i, one in order {
    every j, other in order {
      j < i
        or (not stack[other].carton.is_beneath(stack[one].carton)
          and stack[one].carton.contact_with(stack[other].carton) is none)
    }
  }
}

// Returns every carton, the most preferred first.
pub fn Preference.rank(self, stack: [Placement]) -> List<Size> {
  claim @is_ranking(stack, result)
  claim if self is :usual { result == usual_order(stack.size) }

  all = List.filled_by(stack.size, at => Size(at))
  match self {
    :usual => all
    :from_back => all.sorted_by(at => {
      carton = stack[at].carton
      (carton.footprint.back, carton.bottom, carton.footprint.left)
    })
  }
}

pub proof fn ready_steps_are_buildable(stack: [Placement], deck: Rect, order: [Size]) {
  require is_arranged(stack, deck), order.size == stack.size
  require every step, at in order { is_ready(stack, order[..step], at) }
  claim is_buildable(stack, order)

  pigeonhole_in_range(order, at => at, 0, stack.size)
}
