// Tracks which cartons a loader may place next. Cartons are given by their positions in the stack,
// which is in the usual order.
import ./stack { Placement }

// Whether a carton is still to be placed, and every carton beneath it has been. Those are all
// earlier in the stack.
pub spec fn is_ready(stack: [Placement], loaded: [Size], at: Size) -> Bool {
  at < stack.size and not loaded.has(at) and every other in 0..at {
    loaded.has(other) or not stack[other].carton.is_beneath(stack[at].carton)
  }
}

pub type Progress {
  pub readonly order: List<Size> = [],
  is_placed: List<Bool>,
  // For each carton, how many of the first cartons are known to be placed or not beneath it.
  cleared: List<Size>,
}

// Whether all that's remembered is true.
pub spec fn Progress.is_valid(self, stack: [Placement]) -> Bool {
  @is_placed.size == stack.size
    and @cleared.size == stack.size
    and (every at, is_placed in @is_placed { is_placed == @order.has(at) })
    and every at, count in @cleared {
      count <= at and every other in 0..count {
        @is_placed[other] or not stack[other].carton.is_beneath(stack[at].carton)
      }
    }
}

pub fn Progress.new(stack: [Placement]) -> Progress {
  claim result.is_valid(stack) and result.order.is_empty()

  Progress { is_placed: List.filled(stack.size, false), cleared: List.filled(stack.size, 0) }
}

pub fn Progress.place(edit self, at: Size, stack: ProofOnly<List<Placement>>) {
  proved require at < stack.size, @is_valid(stack)
  claim @is_valid(stack) and @order == old @order + [at]

  @order.push(at)
  @is_placed[at] = true
}

pub fn Progress.is_ready(edit self, stack: [Placement], at: Size) -> Bool {
  proved require at < stack.size, @is_valid(stack)
  claim @is_valid(stack) and @order == old @order
  claim result == is_ready(stack, @order, at)

  if @is_placed[at] { return false }
  for other in @cleared[at]..at {
    if not @is_placed[other] and stack[other].carton.is_beneath(stack[at].carton) {
      @cleared[at] = other
      return false
    }
  }

  @cleared[at] = at
  true
}
