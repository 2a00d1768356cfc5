// Lemmas about telling a block which things the trainee goes back to, or putting it back under way.
import ../orders { Lens, Order, allows, allows_all, includes, is_within }
import ../term { Event, Step, Term }
import ./grouping { Share, is_group, is_share }
import ./rewriting { is_sound }

// Whatever finishes `after` would finish `before`, through either loose lens.
pub spec fn keeps_work(before: Term, after: Term) -> Bool {
  opaque
  every lens: Lens {
    every later: Order {
      if lens is not :exact and includes(lens, after, later.steps) {
        includes(lens, before, later.steps)
      }
    }
  }
}

pub proof fn sound_keeps_work(before: Term, event: Event, after: Term) {
  require is_sound(before, :event(event), [], after)
  claim keeps_work(before, after)
}

proof fn end_is_within(front: [Step], back: [Step], steps: [Step]) {
  require is_within(front + back, steps)
  decreases steps.size
  claim is_within(back, steps)

  if front.is_empty() or steps.is_empty() { return }

  if is_within(front + back, steps[1..]) {
    end_is_within(front, back, steps[1..])
  } else {
    end_is_within(front[1..], back, steps[1..])
  }
}

proof fn back_is_included(lens: Lens, front: Term, back: Term, order: [Step], steps: [Step]) {
  require allows_all(lens, :in_order, [front, back], order), is_within(order, steps)
  claim includes(lens, back, steps)

  grouping.split(lens, :in_order, [front, back], order)
  prove every share: Share {
    if is_share(lens, :in_order, [front, back], order, share) { includes(lens, back, steps) }
  } by {
    end_is_within(share.mine, share.others, steps)
  }
}

pub proof fn work_in_front_keeps_work(front: Term, back: Term, both: Term) {
  require is_group(both, :in_order, [front, back])
  claim keeps_work(back, both)

  prove every lens: Lens {
    every later: Order {
      every order: Order {
        if allows(lens, both, order.steps) and is_within(order.steps, later.steps) {
          includes(lens, back, later.steps)
        }
      }
    }
  } by {
    grouping.group_allows(lens, both, :in_order, [front, back], order.steps)
    back_is_included(lens, front, back, order.steps, later.steps)
  }
}
