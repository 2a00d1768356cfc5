// What a procedure means: the orders of steps that it allows when no event comes. This follows the
// table in README.md, and is only for claims. It doesn't rewrite anything, so it shares nothing
// with the code that it judges.
import ./term { Kind, Rounds, Step, Term, Thing }

// What a claim looks at. The two loose lenses also take a block that's under way from its start,
// since an event may restart it. That makes no difference to a procedure as it was written.
pub type Lens = exact | all_steps | critical_steps

pub spec fn Lens.sees(self, step: Step) -> Bool { self is not :critical_steps or step.is_critical }

// A loose lens that sees none of the steps.
pub spec fn Lens.overlooks(self, steps: [Step]) -> Bool {
  self is not :exact and every step in steps { not @sees(step) }
}

// Whether the work allows an order that looks like this through the lens.
pub spec fn allows(lens: Lens, work: Term, order: [Step]) -> Bool {
  decreases (weight(work), order.size)

  match work {
    :done => order.is_empty()
    :step(step) => if lens.sees(step) { order == [step] } else { order.is_empty() }
    :one_of(parts) => any part in parts.value { allows(lens, part, order) }
    :in_order(parts) => allows_all(lens, :in_order, parts.value, order)
    :any_order(parts) => allows_all(lens, :any_order, parts.value, order)
    :interleave(parts) => allows_all(lens, :interleave, parts.value, order)
    :repeat(body, rounds) => allows_rounds(lens, body.value, rounds, order)
    :during(block) => if lens is :exact {
      block.responses.is_empty() and allows(lens, block.rest, order)
    } else {
      allows(lens, block.rest, order) or allows(lens, block.plan.work, order)
    }
  }
}

// One part takes its share of the order, and the other parts take the rest.
pub spec fn allows_all(lens: Lens, kind: Kind, parts: [Term], order: [Step]) -> Bool {
  decreases (1 + parts.sum(part => weight(part)), order.size)

  if parts.is_empty() { return order.is_empty() }

  any first in 0..parts.size {
    (first == 0 or kind is :any_order) and any split in splits(kind, order) {
      allows(lens, parts[first], split.mine)
        and allows_all(lens, kind, parts.without(first), split.others)
    }
  }
}

pub spec data Split { mine: List<Step>, others: List<Step> }

pub spec fn splits(kind: Kind, order: [Step]) -> [Split] {
  if kind is :interleave { return mixes(order) }

  range_list(0, order.size + 1).map(cut => Split { mine: order[..cut], others: order[cut..] })
}

// Every way to deal the steps into two hands.
pub spec fn mixes(order: [Step]) -> [Split] {
  step = order.first() else return [Split { mine: [], others: [] }]
  later = mixes(order[1..])
  later.map(split => Split { ..split, mine: [step] + split.mine })
    + later.map(split => Split { ..split, others: [step] + split.others })
}

pub spec fn allows_rounds(lens: Lens, body: Term, rounds: Rounds, order: [Step]) -> Bool {
  decreases (1 + weight(body), order.size)

  if order.is_empty() { return rounds.least == 0 or allows(lens, body, []) }

  rounds.most != 0 and any cut in 1..=order.size {
    allows(lens, body, order[..cut]) and allows_rounds(lens, body, one_fewer(rounds), order[cut..])
  }
}

pub spec fn one_fewer(rounds: Rounds) -> Rounds {
  most = rounds.most else return Rounds { least: max(rounds.least - 1, 0), most: none }
  Rounds { least: max(rounds.least - 1, 0), most: some(max(most - 1, 0)) }
}

pub spec data Order { steps: List<Step> }

// Whether the steps hold an allowed order, perhaps with other steps in between.
pub spec fn includes(lens: Lens, work: Term, steps: [Step]) -> Bool {
  any order: Order {
    allows(lens, work, order.steps) and is_within(order.steps, steps)
  }
}

pub spec fn is_within(order: [Step], steps: [Step]) -> Bool {
  if order.is_empty() { return true }
  if steps.is_empty() { return false }

  (order[0] == steps[0] and is_within(order[1..], steps[1..])) or is_within(order, steps[1..])
}

// There's no way round the step: it isn't optional, and no alternative is without it.
pub spec fn needs(work: Term, step: Step) -> Bool {
  match work {
    :done => false
    :step(due) => due == step
    :one_of(parts) => every part in parts.value { needs(part, step) }
    :in_order(parts) | :any_order(parts) | :interleave(parts) => any part in parts.value {
      needs(part, step)
    }
    :repeat(body, rounds) => rounds.least > 0 and needs(body.value, step)
    :during(block) => needs(block.rest, step) and needs(block.plan.work, step)
  }
}

// There's no way to finish what's left without some step for the thing.
pub spec fn needs_thing(work: Term, thing: Thing) -> Bool {
  match work {
    :done => false
    :step(step) => step.thing == thing
    :one_of(parts) => every part in parts.value { needs_thing(part, thing) }
    :in_order(parts) | :any_order(parts) | :interleave(parts) => any part in parts.value {
      needs_thing(part, thing)
    }
    :repeat(body, rounds) => rounds.least > 0 and needs_thing(body.value, thing)
    :during(block) => needs_thing(block.rest, thing)
  }
}

// This only shows that the definitions above end.
pub spec fn weight(work: Term) -> Int {
  claim result > 0

  match work {
    :done | :step(_) => 1
    :in_order(parts) | :one_of(parts) | :any_order(parts) | :interleave(parts) =>
      2 + parts.value.sum(part => weight(part))
    :repeat(body, _) => 2 + weight(body.value)
    :during(block) => 1 + weight(block.rest) + weight(block.plan.work)
  }
}
