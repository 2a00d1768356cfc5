// A step that the work can't do without is in every order that it allows.
import ../orders { Lens, Order, allows, allows_all, includes, is_within, needs, weight }
import ../term { Kind, Step, Term }
import ./grouping { Share, is_mix, is_share, split }

proof fn mix_has(order: [Step], mine: [Step], others: [Step], step: Step) {
  require is_mix(order, mine, others), mine.has(step) or others.has(step)
  claim order.has(step)

  if mine.size > 0 and mine[0] == order[0] and is_mix(order[1..], mine[1..], others) {
    if order[0] != step { mix_has(order[1..], mine[1..], others, step) }
  } else if order[0] != step {
    mix_has(order[1..], mine, others[1..], step)
  }
}

// Every order that the work allows has the step.
spec fn always_has(lens: Lens, work: Term, step: Step) -> Bool {
  opaque
  every order: Order {
    if allows(lens, work, order.steps) { order.steps.has(step) }
  }
}

proof fn block_has(lens: Lens, kind: Kind, parts: [Term], at: Int, step: Step, order: [Step]) {
  require 0 <= at < parts.size,
    always_has(lens, parts[at], step),
    allows_all(lens, kind, parts, order)
  decreases parts.size
  claim order.has(step)

  split(lens, kind, parts, order)
  prove every share: Share {
    if is_share(lens, kind, parts, order, share) { order.has(step) }
  } by {
    if share.first != at {
      later_at = if at < share.first { at } else { at - 1 }
      block_has(lens, kind, parts.without(share.first), later_at, step, share.others)
    }

    if kind is :interleave { mix_has(order, share.mine, share.others, step) }
  }
}

proof fn needed_is_always_there(lens: Lens, work: Term, step: Step) {
  require lens.sees(step), needs(work, step)
  decreases weight(work)
  claim always_has(lens, work, step)

  prove every order: Order {
    if allows(lens, work, order.steps) { order.steps.has(step) }
  } by {
    if work is :one_of(parts) {
      prove every part in parts.value {
        if allows(lens, part, order.steps) { order.steps.has(step) }
      } by {
        needed_is_always_there(lens, part, step)
      }
    }

    if work is :in_order(parts) | :any_order(parts) | :interleave(parts) {
      kind: Kind = if work is :in_order(_) {
        :in_order
      } else if work is :any_order(_) {
        :any_order
      } else {
        :interleave
      }

      prove every at, part in parts.value {
        if needs(part, step) { order.steps.has(step) }
      } by {
        needed_is_always_there(lens, part, step)
        block_has(lens, kind, parts.value, at, step, order.steps)
      }
    }

    if work is :repeat(body, rounds) { needed_is_always_there(lens, body.value, step) }

    if work is :during(block) {
      inner = if allows(lens, block.rest, order.steps) { block.rest } else { block.plan.work }
      needed_is_always_there(lens, inner, step)
    }
  }
}

proof fn within_has(order: [Step], steps: [Step], step: Step) {
  require is_within(order, steps), order.has(step)
  decreases steps.size
  claim steps.has(step)

  if is_within(order, steps[1..]) {
    within_has(order, steps[1..], step)
  } else if order[0] != step {
    within_has(order[1..], steps[1..], step)
  }
}

pub proof fn needed_is_done(lens: Lens, work: Term, step: Step, steps: [Step]) {
  require lens.sees(step), needs(work, step), includes(lens, work, steps)
  claim steps.has(step)

  needed_is_always_there(lens, work, step)
  prove every order: Order {
    if allows(lens, work, order.steps) and is_within(order.steps, steps) { steps.has(step) }
  } by {
    within_has(order.steps, steps, step)
  }
}
