// Chooses an order in which nothing tips at any step. Cartons are given by their positions in the
// stack, which is in the usual order.
import ./piles { Piles, Pivot }
import ./stack { Placement }

// `carton` was ready at this step, counting from 1, but would have tipped the carton `tipped`.
pub data Holdup { carton: Size, step: Int, tipped: Size }

pub type Loading =
  // `waits` has the first holdup of each carton that was passed over.
  | complete(order: List<Size>, waits: Map<Size, Holdup>)
  // After these steps, every carton that's ready is held up.
  | stopped(order: List<Size>, holdups: List<Holdup>)

// Each step places the first carton that's ready and tips nothing. No step is ever taken back.
pub fn choose_order(stack: [Placement]) -> Loading {
  var loader = Loader(stack)
  for _ in 0..stack.size {
    next = loader.choose_next(stack) else {
      holdups = loader.holdups(stack)
      return :stopped(loader.order, holdups)
    }

    loader.place(stack, next)
  }

  :complete(loader.order, loader.waits)
}

type Loader {
  order: List<Size> = [],
  waits: Map<Size, Holdup> = Map(),
  piles: Piles,
  is_placed: List<Bool>,
  // For each carton, how many of the first cartons are known to be placed or not beneath it.
  cleared: List<Size>,
  // For each carton, the edge that last held it up.
  pivots: List<Pivot?>,
}

fn Loader.new(stack: [Placement]) -> Loader {
  Loader {
    piles: Piles(stack),
    is_placed: List.filled(stack.size, false),
    cleared: List.filled(stack.size, 0),
    pivots: List.filled(stack.size, none),
  }
}

fn Loader.choose_next(edit self, stack: [Placement]) -> Size? {
  for at in 0..stack.size {
    if not @is_ready(stack, at) { continue }

    // Thousands of cartons may wait for thousands of steps, and nearly always for the same reason.
    if @pivots[at] is some(last) and @piles.would_tip_over(stack, at, last) { continue }

    pivot = @piles.lowest_pivot(stack, at) else return at
    @pivots[at] = pivot
    if not @waits.has(at) { @waits[at] = @holdup(at, pivot) }
  }

  none
}

fn Loader.place(edit self, stack: [Placement], at: Size) {
  @order.push(at)
  @is_placed[at] = true
  @piles.add(stack, at)
}

// This doesn't use `pivots`, since by now a carton may tip a lower one as well.
fn Loader.holdups(edit self, stack: [Placement]) -> List<Holdup> {
  var holdups = List<Holdup>()
  for at in 0..stack.size {
    if @is_ready(stack, at) and @piles.lowest_pivot(stack, at) is some(pivot) {
      holdups.push(@holdup(at, pivot))
    }
  }

  holdups
}

fn Loader.holdup(self, at: Size, pivot: Pivot) -> Holdup {
  Holdup { carton: at, step: @order.size + 1, tipped: pivot.base }
}

// Whether a carton is still to be placed, and every carton beneath it has been.
fn Loader.is_ready(edit self, stack: [Placement], at: Size) -> Bool {
  if @is_placed[at] { return false }
  for other in @cleared[at]..at {
    if not @is_placed[other] and stack[other].carton.is_beneath(stack[at].carton) {
      @cleared[at] = other
      return false
    }
  }

  @cleared[at] = at
  true
}
