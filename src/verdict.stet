// Decides whether a stack passes, and if it does, in which order to load it.
import ./carton { Carton }
import ./geometry { Rect }
import ./inspection {
  Inspection, Tip, are_tips_of, every_step_of_a_buildable_order_passes, finished_tips, inspect,
}
import ./loading_order { Loading, Preference, is_buildable, ready_steps_are_buildable }
import ./piles { is_steady }
import ./ready_order { choose_ready_order, is_ready_order }
import ./stack { Placement, arrange, is_built_upward, partial_plan_is_a_prefix }
import ./tipping_order {
  choose_tipping_order, complete_order_is_safe, finished_stack_is_steady, is_always_steady,
  is_right_loading, steady_order_is_kept,
}

pub data Verdict {
  inspection: Inspection,
  tips: List<Tip>?,   // None if tipping wasn't checked.
  loading: Loading?,  // None if the finished stack fails, since no order is looked for then.
}

pub fn Verdict.passes(self) -> Bool { @loading is some(:complete(_, _)) }

// If the stack passes, all of its weight reaches the pallet.
pub spec fn Verdict.keeps_weight_of(self, stack: [Placement]) -> Bool {
  @inspection.keeps_weight_of(stack) and if @passes() { @inspection.passes() }
}

pub fn judge(stack: [Placement], preference: Preference, checks_tipping: Bool) -> Verdict {
  proved require is_built_upward(stack)
  claim result.inspection == inspect(stack) and result.keeps_weight_of(stack)
  claim if checks_tipping {
    result.tips is some(listed)
      and are_tips_of(stack, listed)
      and (result.loading is not none) == (inspect(stack).passes() and listed.is_empty())
      and if result.loading is some(loading) { is_right_loading(stack, preference, loading) }
  } else {
    result.tips is none
      and if result.loading is some(loading) {
        loading is :complete(order, _) and is_ready_order(stack, preference, order)
      }
  }

  // Rule 8: --tipping never passes a stack that fails without it. If nothing tips at any step of
  // the order that's given without it, the stack still passes, in that order.
  claim result.passes() == (inspect(stack).passes() and result.loading is some(:complete(_, _)))
  claim every ready_order: [Size] {
    if checks_tipping
        and inspect(stack).passes()
        and is_ready_order(stack, preference, ready_order)
        and is_always_steady(stack, ready_order) {
      result.passes() and result.loading is some(:complete(order, _)) and order == ready_order
    }
  }

  // Rule 9: without --tipping, the preference doesn't change whether a stack passes.
  claim if not checks_tipping { result.passes() == inspect(stack).passes() }

  inspection = inspect(stack)
  if not checks_tipping {
    if not inspection.passes() { return Verdict { inspection, tips: none, loading: none } }
    order = choose_ready_order(stack, preference)
    return Verdict { inspection, tips: none, loading: :complete(order, Map()) }
  }

  tips = finished_tips(stack)
  prove every ready_order: [Size] {
    if is_ready_order(stack, preference, ready_order) and is_always_steady(stack, ready_order) {
      tips.is_empty()
    }
  } by {
    finished_stack_is_steady(stack, preference, ready_order)
  }

  if not inspection.passes() or not tips.is_empty() {
    return Verdict { inspection, tips, loading: none }
  }

  loading = choose_tipping_order(stack, preference)
  prove every ready_order: [Size] {
    if is_ready_order(stack, preference, ready_order) and is_always_steady(stack, ready_order) {
      loading is :complete(order, _) and order == ready_order
    }
  } by {
    steady_order_is_kept(stack, preference, ready_order, loading)
  }

  Verdict { inspection, tips, loading }
}

// Rule 1: the order has each carton once, and after every carton that supports it or is beneath it.
pub proof fn every_order_is_buildable(
  cartons: [Carton],
  deck: Rect,
  stack: [Placement],
  preference: Preference,
  checks_tipping: Bool,
  order: [Size],
) {
  require arrange(cartons, deck) returns whole and whole == stack
  require judge(stack, preference, checks_tipping) returns _
  require judge(stack, preference, checks_tipping).loading is some(:complete(chosen, _))
    and chosen == order
  claim is_buildable(stack, order)

  if checks_tipping {
    complete_order_is_safe(stack, deck, preference, order)
  } else {
    ready_steps_are_buildable(stack, deck, order)
  }
}

// Rule 2: take the cartons up to any step of the order, as a plan of their own. It's accepted, and
// none of them is unsupported or overloaded. If tipping is checked, none of them tips.
pub proof fn every_step_passes(
  cartons: [Carton],
  deck: Rect,
  stack: [Placement],
  preference: Preference,
  checks_tipping: Bool,
  order: [Size],
  count: Int,
  loaded: [Carton],
) {
  require arrange(cartons, deck) returns whole and whole == stack
  require judge(stack, preference, checks_tipping) returns _
  require judge(stack, preference, checks_tipping).loading is some(:complete(chosen, _))
    and chosen == order
  require 0 <= count <= order.size
  require is_permutation(loaded, order[..count].map(at => stack[at].carton))
  claim arrange(loaded, deck) returns partial
    and if inspect(partial) returns found { found.passes() }
  claim if checks_tipping { is_steady(stack, order[..count]) }

  every_order_is_buildable(cartons, deck, stack, preference, checks_tipping, order)
  every_step_of_a_buildable_order_passes(cartons, deck, stack, order, count, loaded)
  if checks_tipping { complete_order_is_safe(stack, deck, preference, order) }
}

// Rule 3: a plan's rows give the same stack in any order, and `judge` sees only that stack.
pub proof fn order_of_rows_is_ignored(cartons: [Carton], shuffled: [Carton], deck: Rect) {
  require is_permutation(shuffled, cartons)
  claim if arrange(cartons, deck) returns stack { arrange(shuffled, deck) == stack }

  if arrange(cartons, deck) returns stack {
    partial_plan_is_a_prefix(cartons, deck, stack, stack.size, shuffled)
  }
}
