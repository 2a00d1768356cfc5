// A stray from a response calls for the response's critical steps, as a stray from a job does in
// jobs.stet. But a response has no place in the work, so the steps are never too late for the work
// that follows. They're only too late once the event comes again.
import ./attempt { Account }
import ./debts { Debt, Owing, Shortfall, add_debt, drop_settled, each_call }
import ./jumps
import ./need { Need }
import ./obligations
import ./route { Route }
import ./runs
import ./strays { Stray }
import ./term { Event, Step, Term }

// Which response a stray is from. An event that interrupts nothing only offers its response.
type Origin =
  | interruption
  | offer
  | offer_apart  // Only responses name the stray's step, so the work's own turns don't count.

// It's too late for the steps that are `overdue`.
data Call { origin: Origin, owed: Need, overdue: Set<Step> = Set() }

Call is Owing {
  fn unpaid(self) -> read Need { @owed }
  fn paid_late(self) -> List<Step> { [] }
}

// What the account has shown so far.
type Tracker {
  debts: List<Debt<Call>> = [],
  offers: Map<Event, Term> = Map(),
  seen: Set<Step> = Set(),      // The critical steps that have come up,
  answered: Set<Step> = Set(),  // and those that have in a response, since its event last came.
}

// `strays` has each of the account's, by its position. Those that were `spent` on a job count as
// work, and that may only show later, so the jobs have to be reckoned first.
pub fn reckon(
  account: Account,
  route: Route,
  strays: Map<Size, Stray>,
  spent: Set<Size>,
) -> List<Shortfall> {
  claim if strays.is_empty() { result.is_empty() }

  if not strays.any((_, stray) => stray.is_answer) { return [] }

  var tracker = Tracker {}
  for at in 0..=account.entries.size {
    for step in account.passed_at(at) {
      is_work = route.turns_at(at)
        .any(turn => turn.step.id == step.id and not route.layout.is_answer(turn.step))
      tracker.settle(step, is_work)
    }

    entry = account.entries.get(at) else break
    match entry {
      :taken(:step(_), _) | :unknown(_) => {}
      :taken(:event(event), _) => tracker.take_event(account.work, event)
      :ignored(event) => {
        tracker.take_event(account.work, event)
        _ = tracker.offers.get_or_insert_by(event, () => account.work.any_response_to(event))
      }
      :stray(step, place) => {
        tracker.settle(step, spent.has(at))
        tracker.take_stray(account, route, strays[at], place)
      }
    }
  }

  tracker.debts.map(debt => debt.shortfall())
}

// The step was done or skipped, in the work or outside it. A skipped step has a mistake of its own
// already.
fn Tracker.settle(edit self, step: Step, is_work: Bool) {
  if not step.is_critical { return }

  @seen.add(step)
  if not is_work { @answered.add(step) }
  each_call(edit @debts, (edit call) => {
    if not call.overdue.has(step) and not (call.origin is :offer_apart and is_work) {
      call.owed = call.owed.after(Set.of([step]))
    }
  })

  drop_settled(edit @debts)
}

// From now on a step of this event's response answers the event, and not an earlier one.
fn Tracker.take_event(edit self, work: Term, event: Event) {
  if @answered.is_empty() and @debts.is_empty() { return }

  steps = work.any_response_to(event).steps()
  @answered.retain(step => not steps.has(step))
  each_call(edit @debts, (edit call) => {
    if call.origin is not :interruption { call.overdue.extend(steps) }
  })

  drop_settled(edit @debts)
}

// `place` is what was left to do when the stray came.
fn Tracker.take_stray(edit self, account: Account, route: Route, stray: Stray, place: Term) {
  (layout, at, step) = (route.layout, stray.at, stray.step)

  // Checking something late or a second time commits the trainee to nothing, unless it begins a new
  // round.
  if not stray.is_answer or (stray.had_turn and not place.next_steps().has(step)) { return }

  offers = @offers.values().filter(response => response.steps().has(step))
  origin: Origin = if offers.is_empty() {
    :interruption
  } else if layout.mentions_of(step).all(site => layout.is_answer(site)) {
    :offer_apart
  } else {
    :offer
  }

  var owed = obligations.accompanying(account.work, offers, step)
    .after(if origin is :offer_apart { @answered } else { @seen })
  if not jumps.is_passed_in_round(route, at, step) {
    just_done = runs.latest_strays(account.entries[..at])
      .filter(other => other.is_critical and not layout.comes_later(other, step))
    owed = need.all_of([owed, obligations.opened_by(place, step).after(Set.of(just_done))])
  }

  add_debt(edit @debts, Debt { at, ways: [[Call { origin, owed }]] })
}
