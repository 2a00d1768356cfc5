// Pairs a stray with a place where its step was skipped, so that the two make one mistake.
import ./attempt { Account, steps_taken_in }
import ./fronts { steps_in_front }
import ./term { Step, Term }
import ./trail { Entry }

// The skips that no stray accounts for yet: for each step, where it was due, in order.
pub type Skips = Map<Step, List<Size>>

// The step's first skip in `skips` is a real one, at `from` or later.
pub spec fn is_waiting(account: Account, skips: Skips, step: Step, from: Int) -> Bool {
  skips.get(step) is some(places)
    and places.first() is some(at)
    and from <= at <= account.entries.size
    and account.skipped_before(at).has(step)
}

pub fn skips_in(account: Account) -> Skips {
  claim every at in 0..=account.entries.size {
    every step in account.skipped_before(at) { is_waiting(account, result, step, 0) }
  }

  var skips = Skips()
  for at in 0..account.entries.size + 1 {
    invariant every step: Step {
      if skips.has(step) { is_waiting(account, skips, step, 0) }
    }

    invariant every earlier in 0..at {
      every step in account.skipped_before(earlier) { skips.has(step) }
    }

    skipped = account.skipped_before(at)
    for done, step in skipped {
      invariant every each: Step {
        if skips.has(each) { is_waiting(account, skips, each, 0) }
      }

      invariant every earlier in 0..at {
        every each in account.skipped_before(earlier) { skips.has(each) }
      }

      invariant every each in skipped[..done] { skips.has(each) }

      skips.get_or_insert(step, []).push(at)
    }
  }

  skips
}

// Removes the step's skip that the stray at `at` stands for, and returns where it was. One that
// `is_behind` can't stand for a later skip.
pub fn take_skip(
  edit skips: Skips,
  entries: [Entry],
  at: Size,
  step: Step,
  place: Term,
  is_behind: Bool,
) -> Size? {
  claim every other: Step { other == step or skips.get(other) == (old skips).get(other) }

  edit places = try skips.get(step)
  if places.is_empty() { return none }

  later = places.partition_point(due_at => due_at <= at)
  if is_behind {
    return if later == 0 { none } else { places.remove(later - 1) }
  }

  is_early = later == 0
    or (later < places.size
      and is_nearer_ahead(step, place, entries[places[later - 1]..at], entries[at..places[later]]))
  places.remove(if is_early { later } else { later - 1 })
}

// Whether a stray is nearer to a skip ahead of it than to one behind it, given the entries between.
// This doesn't count actions, or repeating easy work could turn a premature step into a late one.
fn is_nearer_ahead(step: Step, place: Term, behind: [Entry], ahead: [Entry]) -> Bool {
  jumped = steps_in_front(place, step).size
  jumped > 0
    and not steps_taken_in(ahead).has(step)
    and jumped + 1 < Set.of(steps_taken_in(behind)).size
}
