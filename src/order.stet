// The order that a loader would like, and the nearest that can be built. Cartons are given by their
// positions in the stack, which is in the usual order.
import ./readiness { Progress }
import ./stack { Placement }

pub type Preference = usual | from_back

// Returns every carton, the most preferred first.
pub fn Preference.rank(self, stack: [Placement]) -> List<Size> {
  all = List.filled_by(stack.size, at => Size(at))
  match self {
    :usual => all
    :from_back => all.sorted_by(at => {
      carton = stack[at].carton
      (carton.footprint.back, carton.bottom, carton.footprint.left)
    })
  }
}

// Returns the order when tipping isn't checked. Each step places the first carton that's ready, so
// one that reaches further back than a carton beneath it is put off until that one is placed.
pub fn plain_order(stack: [Placement], preference: Preference) -> List<Size> {
  ranked = preference.rank(stack)
  if preference is :usual { return ranked }  // It already goes from the bottom up.

  var progress = Progress(stack)
  for _ in 0..stack.size {
    next = first_ready(edit progress, stack, ranked) else panic("the lowest that's left is ready")
    progress.place(next, proof_only(stack))
  }

  progress.order
}

fn first_ready(edit progress: Progress, stack: [Placement], ranked: [Size]) -> Size? {
  for at in ranked {
    if progress.is_ready(stack, at) { return at }
  }

  none
}
