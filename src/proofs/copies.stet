// Lemmas that equal parts of an `any order` or an `interleave` can stand for each other.
import ../orders { Lens, Order, allows_all }
import ../term { Kind, Step, Term, Way }
import ./grouping { Share, is_mix, is_share, join, split }
import ./rewriting { are_placed, goes_on, is_rewritten }

// The order is dealt into `first` and `others`, and `others` into `second` and the rest. This is
// the order without `second`.
spec fn without_second(
  order: [Step],
  first: [Step],
  others: [Step],
  second: [Step],
  rest: [Step],
) -> [Step] {
  decreases order.size

  if order.is_empty() { return [] }
  if first.size > 0 and first[0] == order[0] and is_mix(order[1..], first[1..], others) {
    return [order[0]] + without_second(order[1..], first[1..], others, second, rest)
  }

  if others.is_empty() { return [] }
  if second.size > 0 and second[0] == others[0] and is_mix(others[1..], second[1..], rest) {
    return without_second(order[1..], first, others[1..], second[1..], rest)
  }

  if rest.is_empty() { return [] }
  [order[0]] + without_second(order[1..], first, others[1..], second, rest[1..])
}

proof fn deal_second_first(
  order: [Step],
  first: [Step],
  others: [Step],
  second: [Step],
  rest: [Step],
) {
  require is_mix(order, first, others), is_mix(others, second, rest)
  decreases order.size
  claim is_mix(order, second, without_second(order, first, others, second, rest))
  claim is_mix(without_second(order, first, others, second, rest), first, rest)

  if order.is_empty() { return }
  if first.size > 0 and first[0] == order[0] and is_mix(order[1..], first[1..], others) {
    deal_second_first(order[1..], first[1..], others, second, rest)
  } else if second.size > 0 and second[0] == others[0] and is_mix(others[1..], second[1..], rest) {
    deal_second_first(order[1..], first, others[1..], second[1..], rest)
  } else {
    deal_second_first(order[1..], first, others[1..], second, rest[1..])
  }
}

spec fn swapped(parts: [Term], low: Int, high: Int) -> [Term] {
  if not (0 <= low < high < parts.size) { return parts }

  parts[..low] + [parts[high]] + parts[low + 1..high] + [parts[low]] + parts[high + 1..]
}

proof fn swap_first_two(lens: Lens, parts: [Term], order: [Step]) {
  require parts.size >= 2, allows_all(lens, :interleave, parts, order)
  claim allows_all(lens, :interleave, swapped(parts, 0, 1), order)

  turned = swapped(parts, 0, 1)
  split(lens, :interleave, parts, order)
  prove every first: Share {
    if is_share(lens, :interleave, parts, order, first) {
      allows_all(lens, :interleave, turned, order)
    }
  } by {
    split(lens, :interleave, parts.without(0), first.others)
    prove every second: Share {
      if is_share(lens, :interleave, parts.without(0), first.others, second) {
        allows_all(lens, :interleave, turned, order)
      }
    } by {
      others = without_second(order, first.mine, first.others, second.mine, second.others)
      deal_second_first(order, first.mine, first.others, second.mine, second.others)
      join(lens, :interleave, turned.without(0), others, Share { ..first, others: second.others })
      join(lens, :interleave, turned, order, Share { ..second, others })
    }
  }
}

proof fn swap_parts(lens: Lens, parts: [Term], low: Int, high: Int, order: [Step]) {
  require 0 <= low < high < parts.size, allows_all(lens, :interleave, parts, order)
  decreases (high, high - low)
  claim allows_all(lens, :interleave, swapped(parts, low, high), order)

  turned = swapped(parts, low, high)
  if low > 0 {
    split(lens, :interleave, parts, order)
    prove every share: Share {
      if is_share(lens, :interleave, parts, order, share) {
        allows_all(lens, :interleave, turned, order)
      }
    } by {
      swap_parts(lens, parts.without(0), low - 1, high - 1, share.others)
      join(lens, :interleave, turned, order, share)
    }

    return
  }

  if high == 1 { return }

  second = swapped(parts, 0, 1)
  swap_parts(lens, second, 1, high, order)
  swap_first_two(lens, swapped(second, 1, high), order)
}

// It doesn't matter which of two equal parts has been taken out of an `any order`.
proof fn take_other_copy(lens: Lens, parts: [Term], from: Int, to: Int, order: [Step]) {
  require 0 <= from < parts.size, 0 <= to < parts.size, from != to, parts[from] == parts[to]
  require allows_all(lens, :any_order, parts.without(from), order)
  decreases parts.size
  claim allows_all(lens, :any_order, parts.without(to), order)

  split(lens, :any_order, parts.without(from), order)
  prove every share: Share {
    if is_share(lens, :any_order, parts.without(from), order, share) {
      allows_all(lens, :any_order, parts.without(to), order)
    }
  } by {
    at = if share.first < from { share.first } else { share.first + 1 }
    if at == to {
      first = place_without(from, to)
      join(lens, :any_order, parts.without(to), order, Share { ..share, first })
    } else {
      first = place_without(at, to)
      later = parts.without(at)
      take_other_copy(lens, later, place_without(from, at), place_without(to, at), share.others)
      join(lens, :any_order, parts.without(to), order, Share { ..share, first })
    }
  }
}

// Where the part at `at` is, once the one at `removed` is gone.
spec fn place_without(at: Int, removed: Int) -> Int {
  if at < removed { at } else { at - 1 }
}

proof fn go_on_in_copy(
  lens: Lens,
  kind: Kind,
  parts: [Term],
  from: Int,
  to: Int,
  inner: Term,
  order: [Step],
) {
  require 0 <= from < parts.size, 0 <= to < parts.size, from != to, parts[from] == parts[to]
  require kind is not :in_order, goes_on(lens, kind, parts, from, inner, order)
  claim goes_on(lens, kind, parts, to, inner, order)

  if kind is :interleave {
    left = parts[..from] + [inner] + parts[from + 1..]
    swap_parts(lens, left, min(from, to), max(from, to), order)
    return
  }

  prove every cut in 0..=order.size {
    if allows_all(lens, kind, parts.without(from), order[cut..]) {
      allows_all(lens, kind, parts.without(to), order[cut..])
    }
  } by {
    take_other_copy(lens, parts, from, to, order[cut..])
  }
}

proof fn rewritten_in_copy(
  kind: Kind,
  parts: [Term],
  first: Int,
  at: Int,
  inner: Term,
  rest: Term,
) {
  require 0 <= first < at < parts.size, parts[first] == parts[at], kind is not :in_order
  require is_rewritten(kind, parts, first, inner, rest)
  claim is_rewritten(kind, parts, at, inner, rest)

  prove every lens: Lens {
    every order: Order {
      goes_on(lens, kind, parts, first, inner, order.steps)
        == goes_on(lens, kind, parts, at, inner, order.steps)
    }
  } by {
    if goes_on(lens, kind, parts, first, inner, order.steps) {
      go_on_in_copy(lens, kind, parts, first, at, inner, order.steps)
    }

    if goes_on(lens, kind, parts, at, inner, order.steps) {
      go_on_in_copy(lens, kind, parts, at, first, inner, order.steps)
    }
  }
}

// The ways through the part at `first` serve for its copy at `at` too.
pub proof fn placed_in_copy(
  kind: Kind,
  parts: [Term],
  first: Int,
  at: Int,
  inner: [Way],
  ways: [Way],
) {
  require 0 <= first < at < parts.size, parts[first] == parts[at], kind is not :in_order
  require are_placed(kind, parts, first, inner, ways)
  claim are_placed(kind, parts, at, inner, ways)

  prove every way in inner {
    every outer in ways {
      if is_rewritten(kind, parts, first, way.rest, outer.rest) {
        is_rewritten(kind, parts, at, way.rest, outer.rest)
      }
    }
  } by {
    rewritten_in_copy(kind, parts, first, at, way.rest, outer.rest)
  }
}
