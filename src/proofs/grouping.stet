// Lemmas about the blocks that need all of their parts.
import ../orders { Lens, Split, allows, allows_all, mixes, splits }
import ../term { Kind, Step, Term }

pub spec fn divides(kind: Kind, order: [Step], mine: [Step], others: [Step]) -> Bool {
  if kind is :interleave { is_mix(order, mine, others) } else { order == mine + others }
}

pub spec fn is_mix(order: [Step], mine: [Step], others: [Step]) -> Bool {
  if order.is_empty() { return mine.is_empty() and others.is_empty() }

  (mine.size > 0 and mine[0] == order[0] and is_mix(order[1..], mine[1..], others))
    or (others.size > 0 and others[0] == order[0] and is_mix(order[1..], mine, others[1..]))
}

proof fn mix_is_listed(order: [Step], mine: [Step], others: [Step]) {
  require is_mix(order, mine, others)
  claim mixes(order).has(Split { mine, others })

  if order.is_empty() { return }
  if mine.size > 0 and mine[0] == order[0] and is_mix(order[1..], mine[1..], others) {
    mix_is_listed(order[1..], mine[1..], others)
  } else {
    mix_is_listed(order[1..], mine, others[1..])
  }
}

proof fn listed_is_mix(order: [Step], at: Int) {
  require 0 <= at < mixes(order).size
  claim is_mix(order, mixes(order)[at].mine, mixes(order)[at].others)

  if order.is_empty() { return }
  half = mixes(order[1..]).size
  listed_is_mix(order[1..], if at < half { at } else { at - half })
}

// The steps of an order that belong to the part at `first`, and those that belong to the others.
pub spec data Share { first: Int, mine: List<Step>, others: List<Step> }

pub spec fn is_share(lens: Lens, kind: Kind, parts: [Term], order: [Step], share: Share) -> Bool {
  0 <= share.first < parts.size
    and (share.first == 0 or kind is :any_order)
    and divides(kind, order, share.mine, share.others)
    and allows(lens, parts[share.first], share.mine)
    and allows_all(lens, kind, parts.without(share.first), share.others)
}

pub proof fn join(lens: Lens, kind: Kind, parts: [Term], order: [Step], share: Share) {
  require is_share(lens, kind, parts, order, share)
  claim allows_all(lens, kind, parts, order)

  if kind is :interleave {
    mix_is_listed(order, share.mine, share.others)
  } else {
    prove splits(kind, order)[share.mine.size] == Split { mine: share.mine, others: share.others }
  }
}

proof fn witness(lens: Lens, kind: Kind, parts: [Term], order: [Step], share: Share) {
  require is_share(lens, kind, parts, order, share)
  claim any found: Share { is_share(lens, kind, parts, order, found) }
}

pub proof fn split(lens: Lens, kind: Kind, parts: [Term], order: [Step]) {
  require not parts.is_empty(), allows_all(lens, kind, parts, order)
  claim any share: Share { is_share(lens, kind, parts, order, share) }

  prove every first in 0..parts.size {
    every at, each in splits(kind, order) {
      if (first == 0 or kind is :any_order)
          and allows(lens, parts[first], each.mine)
          and allows_all(lens, kind, parts.without(first), each.others) {
        any share: Share { is_share(lens, kind, parts, order, share) }
      }
    }
  } by {
    if kind is :interleave { listed_is_mix(order, at) }
    witness(lens, kind, parts, order, Share { first, mine: each.mine, others: each.others })
  }
}

pub proof fn divide_with_nothing(kind: Kind, order: [Step], steps: [Step]) {
  claim divides(kind, order, [], steps) == (order == steps)
  claim divides(kind, order, steps, []) == (order == steps)
}

pub proof fn can_all_end(lens: Lens, kind: Kind, parts: [Term]) {
  decreases parts.size
  claim allows_all(lens, kind, parts, []) == every part in parts { allows(lens, part, []) }

  if parts.is_empty() { return }
  if allows_all(lens, kind, parts, []) {
    split(lens, kind, parts, [])
    prove every share: Share {
      if is_share(lens, kind, parts, [], share) {
        every part in parts { allows(lens, part, []) }
      }
    } by {
      can_all_end(lens, kind, parts.without(share.first))
    }
  }

  if every part in parts { allows(lens, part, []) } { can_all_end(lens, kind, parts.without(0)) }
}

pub proof fn only_part(lens: Lens, kind: Kind, parts: [Term], order: [Step]) {
  require parts.size == 1
  claim allows_all(lens, kind, parts, order) == allows(lens, parts[0], order)

  if allows(lens, parts[0], order) {
    join(lens, kind, parts, order, Share { first: 0, mine: order, others: [] })
  }

  if allows_all(lens, kind, parts, order) { split(lens, kind, parts, order) }
  prove every share: Share {
    if is_share(lens, kind, parts, order, share) { allows(lens, parts[0], order) }
  } by {
    divide_with_nothing(kind, order, share.mine)
  }
}

// A part that may be left out can be added anywhere.
pub proof fn add_idle_part(lens: Lens, kind: Kind, parts: [Term], at: Int, order: [Step]) {
  require 0 <= at < parts.size, allows(lens, parts[at], [])
  require allows_all(lens, kind, parts.without(at), order)
  decreases parts.size
  claim allows_all(lens, kind, parts, order)

  if at == 0 or kind is :any_order {
    join(lens, kind, parts, order, Share { first: at, mine: [], others: order })
    return
  }

  split(lens, kind, parts.without(at), order)
  prove every share: Share {
    if is_share(lens, kind, parts.without(at), order, share) {
      allows_all(lens, kind, parts, order)
    }
  } by {
    add_idle_part(lens, kind, parts.without(0), at - 1, share.others)
    join(lens, kind, parts, order, share)
  }
}

proof fn drop_done_part(lens: Lens, kind: Kind, parts: [Term], at: Int, order: [Step]) {
  require 0 <= at < parts.size, parts[at] is :done, allows_all(lens, kind, parts, order)
  decreases parts.size
  claim allows_all(lens, kind, parts.without(at), order)

  split(lens, kind, parts, order)
  prove every share: Share {
    if is_share(lens, kind, parts, order, share) {
      allows_all(lens, kind, parts.without(at), order)
    }
  } by {
    if share.first == at {
      divide_with_nothing(kind, order, share.others)
    } else {
      later_at = if share.first < at { at - 1 } else { at }
      first = if share.first < at { share.first } else { share.first - 1 }
      drop_done_part(lens, kind, parts.without(share.first), later_at, share.others)
      join(lens, kind, parts.without(at), order, Share { ..share, first })
    }
  }
}

pub spec fn unfinished(parts: [Term]) -> [Term] { parts.filter(part => part is not :done) }

proof fn drop_done_parts(lens: Lens, kind: Kind, parts: [Term], order: [Step]) {
  decreases parts.size
  claim allows_all(lens, kind, unfinished(parts), order) == allows_all(lens, kind, parts, order)

  if parts.find_where(part => part is :done) is some(at) {
    prove unfinished(parts.without(at)) == unfinished(parts)
    drop_done_parts(lens, kind, parts.without(at), order)
    if allows_all(lens, kind, parts, order) { drop_done_part(lens, kind, parts, at, order) }
    if allows_all(lens, kind, parts.without(at), order) {
      add_idle_part(lens, kind, parts, at, order)
    }
  }
}

// The term is a block of these parts, less the finished ones.
pub spec fn is_group(work: Term, kind: Kind, parts: [Term]) -> Bool {
  left = unfinished(parts)
  if left.is_empty() { return work is :done }
  if left.size == 1 { return work == left[0] }

  match kind {
    :in_order => work is :in_order(kept) and kept.value == left
    :any_order => work is :any_order(kept) and kept.value == left
    :interleave => work is :interleave(kept) and kept.value == left
  }
}

pub proof fn group_allows(lens: Lens, work: Term, kind: Kind, parts: [Term], order: [Step]) {
  require is_group(work, kind, parts)
  claim allows(lens, work, order) == allows_all(lens, kind, parts, order)

  drop_done_parts(lens, kind, parts, order)
  if unfinished(parts).size == 1 { only_part(lens, kind, unfinished(parts), order) }
}
