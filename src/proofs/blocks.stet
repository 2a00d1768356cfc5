// Lemmas about rewriting a block that events can interrupt.
import ../during { During }
import ../orders { Lens, Order, allows }
import ../term { Action, Step, Term, Way }
import ./rewriting { head_of, is_complete, is_sound, opens, use_complete, use_sound }

pub spec fn term_of(block: During) -> Term { :during(Frozen.of(block)) }

// The term is the same block, with this much of its work left.
pub spec fn has_left(work: Term, block: During, rest: Term) -> Bool {
  if rest is :done { return work is :done }

  work is :during(next) and next.plan.work == block.plan.work and next.rest == rest
}

pub proof fn sound_in_work(
  block: During,
  action: Action,
  skipped: [Step],
  rest: Term,
  after: Term,
) {
  require has_left(after, block, rest)
  require rest == block.plan.work
    or rest == block.rest
    or is_sound(block.rest, action, skipped, rest)
  claim is_sound(term_of(block), action, skipped, after)

  prove every lens: Lens {
    every order: Order {
      if lens.overlooks(skipped) and allows(lens, after, order.steps) {
        allows(lens, term_of(block), order.steps)
          or allows(lens, term_of(block), head_of(lens, action) + order.steps)
      }
    }
  } by {
    if allows(lens, rest, order.steps) and is_sound(block.rest, action, skipped, rest) {
      use_sound(block.rest, action, skipped, rest, lens, order.steps)
    }
  }
}

// `outer` is the way `inner` through the work of a block that was waiting for no response.
pub spec fn is_uninterrupted(block: During, inner: Way, outer: Way) -> Bool {
  outer.skipped == inner.skipped
    and has_left(outer.rest, block, inner.rest)
    and (outer.rest is :done or (outer.rest is :during(next) and next.responses.is_empty()))
}

pub proof fn complete_in_work(block: During, action: Action, inner: [Way], ways: [Way]) {
  require is_complete(block.rest, action, inner)
  require action is :event(_) or not block.responses.is_empty() or every way in inner {
    any outer in ways { is_uninterrupted(block, way, outer) }
  }

  claim is_complete(term_of(block), action, ways)

  if action is :step(step) {
    prove every order: Order {
      if allows(:exact, term_of(block), [step] + order.steps) { opens(ways, order.steps) }
    } by {
      use_complete(block.rest, step, inner, order.steps)
    }
  }
}
