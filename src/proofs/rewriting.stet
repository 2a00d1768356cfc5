// What it means for rewriting to be right, and lemmas that carry that from parts to a whole.
import ../orders { Lens, Order, allows, allows_all, allows_rounds, one_fewer }
import ../term { Action, Event, Kind, Parts, Rounds, Step, Term, Way }
import ./grouping {
  Share, add_idle_part, can_all_end, divides, group_allows, is_group, is_share, join, only_part,
  split,
}

// What the action adds to an order.
pub spec fn head_of(lens: Lens, action: Action) -> [Step] {
  claim result.size <= 1

  if action is :step(step) and lens.sees(step) { [step] } else { [] }
}

// Rewriting lost none of the work but the skipped steps and the action. The action may also have
// been outside the work, as a response is.
pub spec fn is_sound(before: Term, action: Action, skipped: [Step], after: Term) -> Bool {
  opaque
  every lens: Lens {
    every order: Order {
      if lens.overlooks(skipped) and allows(lens, after, order.steps) {
        allows(lens, before, order.steps)
          or allows(lens, before, head_of(lens, action) + order.steps)
      }
    }
  }
}

pub spec fn are_sound(before: Term, action: Action, ways: [Way]) -> Bool {
  every way in ways { is_sound(before, action, way.skipped, way.rest) }
}

// One of the ways skips nothing, and allows the order next.
pub spec fn opens(ways: [Way], order: [Step]) -> Bool {
  any way in ways { way.skipped.is_empty() and allows(:exact, way.rest, order) }
}

// The ways keep open every allowed order that begins with the action.
pub spec fn is_complete(before: Term, action: Action, ways: [Way]) -> Bool {
  opaque
  if action is :step(step) {
    every order: Order {
      if allows(:exact, before, [step] + order.steps) { opens(ways, order.steps) }
    }
  } else {
    true
  }
}

// The steps finish the parts, and there are none if none are needed.
pub spec fn finishes(steps: [Step], parts: [Term]) -> Bool {
  (every lens: Lens {
    if lens.overlooks(steps) {
      every part in parts { allows(lens, part, []) }
    }
  }) and (steps.is_empty() or any part in parts { not allows(:exact, part, []) })
}

pub proof fn use_complete(before: Term, step: Step, ways: [Way], steps: [Step]) {
  require is_complete(before, :step(step), ways), allows(:exact, before, [step] + steps)
  claim opens(ways, steps)
}

pub spec fn block_of(kind: Kind, parts: [Term]) -> Term {
  match kind {
    :in_order => :in_order(Frozen.of(parts))
    :any_order => :any_order(Frozen.of(parts))
    :interleave => :interleave(Frozen.of(parts))
  }
}

pub spec fn one_then(lens: Lens, first: Term, second: Term, order: [Step]) -> Bool {
  any cut in 0..=order.size {
    allows(lens, first, order[..cut]) and allows(lens, second, order[cut..])
  }
}

pub proof fn pair_allows(lens: Lens, work: Term, first: Term, second: Term, order: [Step]) {
  require is_group(work, :in_order, [first, second])
  claim allows(lens, work, order) == one_then(lens, first, second, order)

  pair: [Term] = [first, second]
  group_allows(lens, work, :in_order, pair, order)
  if allows(lens, work, order) {
    prove every share: Share {
      if is_share(lens, :in_order, pair, order, share) { one_then(lens, first, second, order) }
    } by {
      only_part(lens, :in_order, pair.without(0), share.others)
      prove order[..share.mine.size] == share.mine and order[share.mine.size..] == share.others
    }
  }
}

// Whether a block allows the order, once its part at `at` has been rewritten into `inner`.
pub spec fn goes_on(
  lens: Lens,
  kind: Kind,
  parts: [Term],
  at: Int,
  inner: Term,
  order: [Step],
) -> Bool {
  if not (0 <= at < parts.size) { return false }

  match kind {
    :in_order => allows_all(lens, kind, [inner] + parts[at + 1..], order)
    :interleave => allows_all(lens, kind, parts[..at] + [inner] + parts[at + 1..], order)
    :any_order => any cut in 0..=order.size {
      allows(lens, inner, order[..cut]) and allows_all(lens, kind, parts.without(at), order[cut..])
    }
  }
}

pub spec fn is_rewritten(kind: Kind, parts: [Term], at: Int, inner: Term, rest: Term) -> Bool {
  opaque
  every lens: Lens {
    every order: Order {
      allows(lens, rest, order.steps) == goes_on(lens, kind, parts, at, inner, order.steps)
    }
  }
}

pub proof fn rewrite_in_front(parts: [Term], at: Int, inner: Term, others: Term, rest: Term) {
  require 0 <= at < parts.size
  require is_group(others, :any_order, parts.without(at)),
    is_group(rest, :in_order, [inner, others])
  claim is_rewritten(:any_order, parts, at, inner, rest)

  prove every lens: Lens {
    every order: Order {
      allows(lens, rest, order.steps) == goes_on(lens, :any_order, parts, at, inner, order.steps)
    }
  } by {
    pair_allows(lens, rest, inner, others, order.steps)
    prove every cut in 0..=order.steps.size {
      allows(lens, others, order.steps[cut..])
        == allows_all(lens, :any_order, parts.without(at), order.steps[cut..])
    } by {
      group_allows(lens, others, :any_order, parts.without(at), order.steps[cut..])
    }
  }
}

// The parts that have to be finished before the one at `at` begins.
pub spec fn in_front(kind: Kind, parts: [Term], at: Int) -> [Term] {
  if kind is :in_order and 0 <= at <= parts.size { parts[..at] } else { [] }
}

proof fn put_head_first(
  lens: Lens,
  kind: Kind,
  parts: [Term],
  head: [Step],
  order: [Step],
  share: Share,
) {
  require head.size <= 1, 0 <= share.first < parts.size, share.first == 0 or kind is :any_order
  require divides(kind, order, share.mine, share.others)
  require allows(lens, parts[share.first], head + share.mine)
  require allows_all(lens, kind, parts.without(share.first), share.others)
  claim allows_all(lens, kind, parts, head + order)

  join(lens, kind, parts, head + order, Share { ..share, mine: head + share.mine })
}

proof fn sound_for_order(
  lens: Lens,
  kind: Kind,
  parts: [Term],
  at: Int,
  action: Action,
  way: Way,
  order: [Step],
) {
  require 0 <= at < parts.size,
    is_sound(parts[at], action, way.skipped, way.rest),
    lens.overlooks(way.skipped)
  require every part in in_front(kind, parts, at) { allows(lens, part, []) }
  require goes_on(lens, kind, parts, at, way.rest, order)
  decreases at
  claim allows_all(lens, kind, parts, order)
    or allows_all(lens, kind, parts, head_of(lens, action) + order)

  head = head_of(lens, action)
  holds = allows_all(lens, kind, parts, order) or allows_all(lens, kind, parts, head + order)
  if kind is :any_order {
    prove every cut in 0..=order.size {
      if allows(lens, way.rest, order[..cut])
          and allows_all(lens, kind, parts.without(at), order[cut..]) {
        holds
      }
    } by {
      share = Share { first: at, mine: order[..cut], others: order[cut..] }
      if not allows(lens, parts[at], share.mine) {
        put_head_first(lens, kind, parts, head, order, share)
      }
    }

    return
  }

  if kind is :in_order and at > 0 {
    sound_for_order(lens, kind, parts.without(0), at - 1, action, way, order)
    if allows_all(lens, kind, parts.without(0), order) {
      add_idle_part(lens, kind, parts, 0, order)
    }

    return
  }

  left = parts[..at] + [way.rest] + parts[at + 1..]
  split(lens, kind, left, order)
  prove every share: Share {
    if is_share(lens, kind, left, order, share) { holds }
  } by {
    if at == 0 {
      if allows(lens, parts[at], share.mine) {
        join(lens, kind, parts, order, share)
      } else {
        put_head_first(lens, kind, parts, head, order, share)
      }
    } else {
      later = parts.without(0)
      sound_for_order(lens, kind, later, at - 1, action, way, share.others)
      if allows_all(lens, kind, later, share.others) {
        join(lens, kind, parts, order, share)
      } else {
        join(lens, kind, parts, head + order, Share { ..share, others: head + share.others })
      }
    }
  }
}

// `outer` is a way through a block, by the way `inner` through its part at `at`.
pub spec fn is_placed(kind: Kind, parts: [Term], at: Int, inner: Way, outer: Way) -> Bool {
  is_rewritten(kind, parts, at, inner.rest, outer.rest)
    and (outer.skipped.is_empty()
      or not inner.skipped.is_empty()
      or any part in in_front(kind, parts, at) { not allows(:exact, part, []) })
}

pub proof fn sound_in_block(
  kind: Kind,
  parts: [Term],
  at: Int,
  action: Action,
  skipped: [Step],
  way: Way,
  rest: Term,
) {
  require 0 <= at < parts.size, is_sound(parts[at], action, way.skipped, way.rest)
  require finishes(skipped, in_front(kind, parts, at)),
    is_rewritten(kind, parts, at, way.rest, rest)
  claim is_sound(block_of(kind, parts), action, skipped + way.skipped, rest)

  prove every lens: Lens {
    every order: Order {
      if lens.overlooks(skipped + way.skipped) and allows(lens, rest, order.steps) {
        allows(lens, block_of(kind, parts), order.steps)
          or allows(lens, block_of(kind, parts), head_of(lens, action) + order.steps)
      }
    }
  } by {
    sound_for_order(lens, kind, parts, at, action, way, order.steps)
  }
}

// A way through the part at `at`.
spec data Place { at: Int, way: Way }

spec fn is_open(
  kind: Kind,
  parts: [Term],
  inner: [List<Way>],
  order: [Step],
  place: Place,
) -> Bool {
  0 <= place.at < inner.size
    and inner[place.at].has(place.way)
    and place.way.skipped.is_empty()
    and (every part in in_front(kind, parts, place.at) { allows(:exact, part, []) })
    and goes_on(:exact, kind, parts, place.at, place.way.rest, order)
}

spec fn has_open(kind: Kind, parts: [Term], inner: [List<Way>], order: [Step]) -> Bool {
  any place: Place { is_open(kind, parts, inner, order, place) }
}

proof fn found_open(kind: Kind, parts: [Term], inner: [List<Way>], order: [Step], place: Place) {
  require is_open(kind, parts, inner, order, place)
  claim has_open(kind, parts, inner, order)
}

// The step belongs to the part that takes its share first.
proof fn open_first(
  kind: Kind,
  parts: [Term],
  inner: [List<Way>],
  order: [Step],
  share: Share,
  way: Way,
) {
  require inner.size == parts.size,
    0 <= share.first < parts.size,
    share.first == 0 or kind is :any_order
  require inner[share.first].has(way), way.skipped.is_empty(), allows(:exact, way.rest, share.mine)
  require divides(kind, order, share.mine, share.others)
  require allows_all(:exact, kind, parts.without(share.first), share.others)
  claim has_open(kind, parts, inner, order)

  if kind is :any_order {
    prove order[..share.mine.size] == share.mine and order[share.mine.size..] == share.others
  } else {
    left = [way.rest] + parts[1..]
    prove left.without(0) == parts.without(0) and parts[..0] + [way.rest] + parts[1..] == left
    join(:exact, kind, left, order, share)
  }

  found_open(kind, parts, inner, order, Place { at: share.first, way })
}

// The step belongs to one of the others.
proof fn open_later(
  kind: Kind,
  parts: [Term],
  inner: [List<Way>],
  order: [Step],
  share: Share,
  place: Place,
) {
  require inner.size == parts.size,
    0 <= share.first < parts.size,
    share.first == 0 or kind is :any_order
  require allows(:exact, parts[share.first], share.mine),
    share.mine.is_empty() or kind is :interleave
  require divides(kind, order, share.mine, share.others)
  require is_open(kind, parts.without(share.first), inner.without(share.first), share.others, place)
  claim has_open(kind, parts, inner, order)

  later = parts.without(share.first)
  at = if place.at < share.first { place.at } else { place.at + 1 }
  rest = place.way.rest
  prove inner[at] == inner.without(share.first)[place.at]
  if kind is :in_order {
    prove later[place.at + 1..] == parts[at + 1..]
    prove in_front(kind, parts, at) == [parts[0]] + in_front(kind, later, place.at)
  } else if kind is :interleave {
    left = parts[..at] + [rest] + parts[at + 1..]
    prove left.without(0) == later[..place.at] + [rest] + later[place.at + 1..]
    join(:exact, kind, left, order, share)
  } else {
    first = if place.at < share.first { share.first - 1 } else { share.first }
    prove parts.without(at).without(first) == later.without(place.at)
    prove every cut in 0..=order.size {
      if allows_all(:exact, kind, later.without(place.at), order[cut..]) {
        allows_all(:exact, kind, parts.without(at), order[cut..])
      }
    } by {
      add_idle_part(:exact, kind, parts.without(at), first, order[cut..])
    }
  }

  found_open(kind, parts, inner, order, Place { at, way: place.way })
}

proof fn complete_for_order(
  kind: Kind,
  parts: [Term],
  inner: [List<Way>],
  step: Step,
  order: [Step],
) {
  require inner.size == parts.size,
    every at, part in parts { is_complete(part, :step(step), inner[at]) }
  require allows_all(:exact, kind, parts, [step] + order)
  decreases parts.size
  claim has_open(kind, parts, inner, order)

  split(:exact, kind, parts, [step] + order)
  prove every share: Share {
    if is_share(:exact, kind, parts, [step] + order, share) { has_open(kind, parts, inner, order) }
  } by {
    if share.mine.size > 0
        and share.mine[0] == step
        and divides(kind, order, share.mine[1..], share.others) {
      mine = share.mine[1..]
      prove every way in inner[share.first] {
        if way.skipped.is_empty() and allows(:exact, way.rest, mine) {
          has_open(kind, parts, inner, order)
        }
      } by {
        open_first(kind, parts, inner, order, Share { ..share, mine }, way)
      }
    } else {
      others = share.others[1..]
      complete_for_order(kind, parts.without(share.first), inner.without(share.first), step, others)
      prove every place: Place {
        if is_open(kind, parts.without(share.first), inner.without(share.first), others, place) {
          has_open(kind, parts, inner, order)
        }
      } by {
        open_later(kind, parts, inner, order, Share { ..share, others }, place)
      }
    }
  }
}

// Each of the ways through the part at `at` gave one of the ways through the block.
pub spec fn are_placed(kind: Kind, parts: [Term], at: Int, inner: [Way], ways: [Way]) -> Bool {
  every way in inner {
    any outer in ways { is_placed(kind, parts, at, way, outer) }
  }
}

pub proof fn complete_in_block(
  kind: Kind,
  parts: [Term],
  inner: [List<Way>],
  action: Action,
  ways: [Way],
) {
  require inner.size == parts.size
  require every at, part in parts {
    is_complete(part, action, inner[at]) and are_placed(kind, parts, at, inner[at], ways)
  }

  claim is_complete(block_of(kind, parts), action, ways)

  if action is :step(step) {
    prove every order: Order {
      if allows(:exact, block_of(kind, parts), [step] + order.steps) { opens(ways, order.steps) }
    } by {
      complete_for_order(kind, parts, inner, step, order.steps)
    }
  }
}

// The term is these rounds of the body, unless there's nothing to them.
pub spec fn is_repeat(work: Term, body: Term, rounds: Rounds) -> Bool {
  if body is :done or rounds.most == 0 {
    work is :done
  } else {
    work is :repeat(kept, kept_rounds) and kept.value == body and kept_rounds == rounds
  }
}

// A round that may be left out can be added.
proof fn add_idle_round(lens: Lens, body: Term, rounds: Rounds, order: [Step]) {
  require allows(lens, body, []), allows_rounds(lens, body, one_fewer(rounds), order)
  decreases order.size
  claim allows_rounds(lens, body, rounds, order)

  prove every cut in 1..=order.size {
    if allows_rounds(lens, body, one_fewer(one_fewer(rounds)), order[cut..]) {
      allows_rounds(lens, body, one_fewer(rounds), order[cut..])
    }
  } by {
    add_idle_round(lens, body, one_fewer(rounds), order[cut..])
  }
}

proof fn add_round(lens: Lens, body: Term, rounds: Rounds, round: [Step], later: [Step]) {
  require rounds.most != 0,
    allows(lens, body, round),
    allows_rounds(lens, body, one_fewer(rounds), later)
  claim allows_rounds(lens, body, rounds, round + later)

  if round.is_empty() { add_idle_round(lens, body, rounds, later) }
  prove (round + later)[..round.size] == round and (round + later)[round.size..] == later
}

// `outer` finishes the round that `inner` began, and goes on to the later ones.
pub spec fn is_in_round(inner: Way, later: Term, outer: Way) -> Bool {
  outer.skipped == inner.skipped and is_group(outer.rest, :in_order, [inner.rest, later])
}

pub proof fn sound_in_rounds(
  body: Frozen<Term>,
  rounds: Rounds,
  later: Term,
  action: Action,
  inner: Way,
  outer: Way,
) {
  require rounds.most != 0,
    is_repeat(later, body.value, one_fewer(rounds)),
    is_in_round(inner, later, outer)
  require is_sound(body.value, action, inner.skipped, inner.rest)
  claim is_sound(:repeat(body, rounds), action, outer.skipped, outer.rest)

  prove every lens: Lens {
    every order: Order {
      if lens.overlooks(outer.skipped) and allows(lens, outer.rest, order.steps) {
        allows_rounds(lens, body.value, rounds, order.steps)
          or allows_rounds(lens, body.value, rounds, head_of(lens, action) + order.steps)
      }
    }
  } by {
    steps = order.steps
    head = head_of(lens, action)
    pair_allows(lens, outer.rest, inner.rest, later, steps)
    prove every cut in 0..=steps.size {
      if allows(lens, inner.rest, steps[..cut]) and allows(lens, later, steps[cut..]) {
        allows_rounds(lens, body.value, rounds, steps)
          or allows_rounds(lens, body.value, rounds, head + steps)
      }
    } by {
      round = if allows(lens, body.value, steps[..cut]) {
        steps[..cut]
      } else {
        head + steps[..cut]
      }

      add_round(lens, body.value, rounds, round, steps[cut..])
    }
  }
}

pub proof fn complete_in_rounds(
  body: Frozen<Term>,
  rounds: Rounds,
  later: Term,
  action: Action,
  inner: [Way],
  ways: [Way],
) {
  require is_repeat(later, body.value, one_fewer(rounds)), is_complete(body.value, action, inner)
  require ways.size == inner.size, every at, way in inner { is_in_round(way, later, ways[at]) }
  claim is_complete(:repeat(body, rounds), action, ways)

  if action is :step(step) {
    prove every order: Order {
      if allows_rounds(:exact, body.value, rounds, [step] + order.steps) {
        opens(ways, order.steps)
      }
    } by {
      steps = order.steps
      whole = [step] + steps
      prove every cut in 1..=whole.size {
        if allows(:exact, body.value, whole[..cut])
            and allows_rounds(:exact, body.value, one_fewer(rounds), whole[cut..]) {
          opens(ways, steps)
        }
      } by {
        prove whole[..cut] == [step] + steps[..cut - 1] and whole[cut..] == steps[cut - 1..]
        use_complete(body.value, step, inner, steps[..cut - 1])
        prove every at, way in inner {
          if allows(:exact, way.rest, steps[..cut - 1]) { allows(:exact, ways[at].rest, steps) }
        } by {
          pair_allows(:exact, ways[at].rest, way.rest, later, steps)
        }
      }
    }
  }
}

pub proof fn sound_skipping_more(
  before: Term,
  action: Action,
  skipped: [Step],
  more: [Step],
  after: Term,
) {
  require is_sound(before, action, skipped, after), every step in skipped { more.has(step) }
  claim is_sound(before, action, more, after)
}

// Skipping a step is like doing it.
pub proof fn sound_forgetting(
  before: Term,
  step: Step,
  between: Term,
  action: Action,
  after: Term,
) {
  require is_sound(before, :step(step), [], between), is_sound(between, action, [], after)
  claim is_sound(before, action, [step], after)
}

pub proof fn group_can_end(work: Term, kind: Kind, parts: [Term]) {
  require is_group(work, kind, parts)
  claim every lens: Lens {
    allows(lens, work, []) == every part in parts { allows(lens, part, []) }
  } by {
    group_allows(lens, work, kind, parts, [])
    can_all_end(lens, kind, parts)
  }
}

pub proof fn block_can_end(work: Term, parts: Parts) {
  require work == :in_order(parts) or work == :any_order(parts) or work == :interleave(parts)
  claim every lens: Lens {
    allows(lens, work, []) == every part in parts.value { allows(lens, part, []) }
  } by {
    can_all_end(lens, :in_order, parts.value)
    can_all_end(lens, :any_order, parts.value)
    can_all_end(lens, :interleave, parts.value)
  }
}

pub proof fn sound_after_event(
  before: Term,
  event: Event,
  skipped: [Step],
  between: Term,
  more: [Step],
  after: Term,
) {
  require is_sound(before, :event(event), skipped, between),
    is_sound(between, :event(event), more, after)
  claim is_sound(before, :event(event), skipped + more, after)
}

proof fn each_for_order(
  lens: Lens,
  kind: Kind,
  parts: [Term],
  event: Event,
  changed: [Term],
  order: [Step],
) {
  require changed.size == parts.size, lens is not :exact, allows_all(lens, kind, changed, order)
  require every at, part in parts { is_sound(part, :event(event), [], changed[at]) }
  decreases parts.size
  claim allows_all(lens, kind, parts, order)

  if parts.is_empty() { return }
  split(lens, kind, changed, order)
  prove every share: Share {
    if is_share(lens, kind, changed, order, share) { allows_all(lens, kind, parts, order) }
  } by {
    each_for_order(
      lens,
      kind,
      parts.without(share.first),
      event,
      changed.without(share.first),
      share.others,
    )
    join(lens, kind, parts, order, share)
  }
}

pub proof fn sound_in_each(kind: Kind, parts: [Term], event: Event, changed: [Term], after: Term) {
  require changed.size == parts.size, is_group(after, kind, changed)
  require every at, part in parts { is_sound(part, :event(event), [], changed[at]) }
  claim is_sound(block_of(kind, parts), :event(event), [], after)

  prove every lens: Lens {
    every order: Order {
      if lens is not :exact and allows(lens, after, order.steps) {
        allows(lens, block_of(kind, parts), order.steps)
      }
    }
  } by {
    group_allows(lens, after, kind, changed, order.steps)
    each_for_order(lens, kind, parts, event, changed, order.steps)
  }
}
