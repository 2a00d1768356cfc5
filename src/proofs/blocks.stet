// Lemmas about rewriting a block that events can interrupt.
import ../during { During }
import ../orders
import ../term { Action, Step, Term, Way }
import ./rewriting { is_sound }

pub spec fn term_of(block: During) -> Term { :during(Frozen.of(block)) }

// The term is the same block, with this much of its work left.
pub spec fn has_left(work: Term, block: During, rest: Term) -> Bool {
  if rest is :done { return work is :done }

  work is :during(next) and next.plan.work == block.plan.work and next.rest == rest
}

pub proof fn sound_in_work(
  block: During,
  action: Action,
  skipped: [Step],
  rest: Term,
  after: Term,
) {
  require has_left(after, block, rest)
  require rest == block.plan.work
    or rest == block.rest
    or is_sound(block.rest, action, skipped, rest)
  claim is_sound(term_of(block), action, skipped, after)
}

// `outer` is the way `inner` through the work of a block that was waiting for no response.
pub spec fn is_uninterrupted(block: During, inner: Way, outer: Way) -> Bool {
  outer.skipped == inner.skipped
    and has_left(outer.rest, block, inner.rest)
    and (outer.rest is :done or (outer.rest is :during(next) and next.responses.is_empty()))
}
