// Chooses an order in which nothing tips at any step. Cartons are given by their positions in the
// stack, which is in the usual order.
import ./piles { Piles }
import ./stack { Placement }

// `carton` was ready at this step, counting from 1, but would have tipped the carton `tipped`.
pub data Holdup { carton: Size, step: Int, tipped: Size }

pub type Loading =
  // `waits` has the first holdup of each carton that was passed over.
  | complete(order: List<Size>, waits: Map<Size, Holdup>)
  // After these steps, every carton that's ready is held up.
  | stopped(order: List<Size>, holdups: List<Holdup>)

// Each step places the first carton that's ready and tips nothing. No step is ever taken back.
pub fn choose_order(stack: [Placement]) -> Loading {
  var progress = Progress(stack), piles = Piles(stack)
  var order = List<Size>(), waits = Map<Size, Holdup>()
  for step in 1..stack.size + 1 {
    var holdups = List<Holdup>(), chosen: Size? = none
    for at in 0..stack.size {
      if not progress.is_ready(stack, at) { continue }
      tipped = piles.lowest_tipped_by(stack, at) else {
        chosen = at
        break
      }

      holdups.push(Holdup { carton: at, step, tipped })
    }

    next = chosen else return :stopped(order, holdups)
    for holdup in holdups { _ = waits.get_or_insert(holdup.carton, holdup) }

    progress.is_placed[next] = true
    piles.add(stack, next)
    order.push(next)
  }

  :complete(order, waits)
}

type Progress {
  is_placed: List<Bool>,
  // For each carton, how many of the first cartons are known to be placed or not beneath it.
  cleared: List<Size>,
}

fn Progress.new(stack: [Placement]) -> Progress {
  Progress { is_placed: List.filled(stack.size, false), cleared: List.filled(stack.size, 0) }
}

// Whether a carton is still to be placed, and every carton beneath it has been.
fn Progress.is_ready(edit self, stack: [Placement], at: Size) -> Bool {
  if @is_placed[at] { return false }
  for other in @cleared[at]..at {
    if not @is_placed[other] and stack[other].carton.is_beneath(stack[at].carton) {
      @cleared[at] = other
      return false
    }
  }

  @cleared[at] = at
  true
}
