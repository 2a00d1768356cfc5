// Names an account's mistakes as a trainer would. A step that was skipped in one place and strayed
// into another is one mistake: it was late or premature.
import ./attempt { Account }
import ./debts { Shortfall }
import ./jobs
import ./layout { without_site }
import ./responses
import ./route { Route }
import ./skips { Skips, is_waiting, skips_in }
import ./strays { Stray, has_each_stray, strays_in }
import ./term { Step }
import ./trail { Entry }

pub type Fault =
  | missed(Step)
  | neglected(Step)  // The stray at `at` called for this critical step.
  | late(Step, due_at: Size)
  | premature(Step, ahead_of: List<Step>)
  | extra(Step)
  | unknown(Text)

// `at` is an action's position. A missed step was due before it, so there it may be past the last.
// `put_off` has steps that were done too late because of it, and that have no line of their own.
pub data Mistake { at: Size, fault: Fault, put_off: List<Step> = [] }

pub fn Fault.step(self) -> Step? {
  match self {
    :missed(step) | :neglected(step) | :late(step, _) | :premature(step, _) | :extra(step) => step
    :unknown(_) => none
  }
}

pub spec fn blames(mistakes: [Mistake], step: Step) -> Bool {
  any mistake in mistakes { mistake.fault.step() == step }
}

spec fn reports(mistakes: [Mistake], entry: Entry) -> Bool {
  match entry {
    :stray(step, _) => blames(mistakes, step)
    :unknown(name) => any mistake in mistakes { mistake.fault == :unknown(name) }
    :taken(_, _) | :ignored(_) => true
  }
}

pub fn mistakes_in(account: Account) -> List<Mistake> {
  claim result.is_empty() == account.is_flawless()

  // Nothing that went wrong is left out.
  claim every entry in account.entries { reports(result, entry) }
  claim every at in 0..=account.entries.size {
    every step in account.skipped_before(at) { blames(result, step) }
  }

  route = Route.new(account)
  var skips = skips_in(account)
  strays = strays_in(account, route, edit skips)
  reckoning = jobs.reckon(account, route, strays)
  shortfalls = responses.reckon(account, route, strays, reckoning.spent) + reckoning.shortfalls

  all = missed_in(account, route, edit skips)
    + wrong_actions_in(account, strays, shortfalls)
    + neglected_in(shortfalls)
  prove every at in 0..=account.entries.size {
    every step in account.skipped_before(at) { blames(all, step) }
  }

  all.sorted_by(mistake => mistake.at)
}

// The strays and the unknown actions.
fn wrong_actions_in(
  account: Account,
  strays: Map<Size, Stray>,
  shortfalls: [Shortfall],
) -> List<Mistake> {
  proved require has_each_stray(account, strays)
  claim if account.is_flawless() { result.is_empty() }
  claim every entry in account.entries { reports(result, entry) }

  var paid_late = Map<Size, List<Step>>()
  for shortfall in shortfalls {
    paid_late.get_or_insert(shortfall.at, []).extend(shortfall.late)
  }

  var mistakes = List<Mistake>()
  for at, entry in account.entries {
    match entry {
      :taken(_, _) | :ignored(_) => {}
      :stray(_, _) => {
        stray = strays[at]
        put_off = stray.put_off + (paid_late.get(at) else List<Step>())
        mistakes.push(Mistake { at, fault: fault_of(stray), put_off })
      }
      :unknown(name) => mistakes.push(Mistake { at, fault: :unknown(name) })
    }
  }

  mistakes
}

fn fault_of(stray: Stray) -> Fault {
  claim result.step() == stray.step

  if stray.due_at is some(due) and due <= stray.at { return :late(stray.step, due) }

  if stray.is_premature() { :premature(stray.step, stray.ahead_of) } else { :extra(stray.step) }
}

// The skips that are left.
fn missed_in(account: Account, route: Route, edit skips: Skips) -> List<Mistake> {
  claim if account.is_flawless() { result.is_empty() }
  claim every step: Step {
    if is_waiting(account, old skips, step, 0) { blames(result, step) }
  }

  sooner = redos_due_sooner(account, route)
  var missed = List<Mistake>()
  for at in 0..account.entries.size + 1 {
    invariant every step: Step {
      if is_waiting(account, old skips, step, 0) {
        blames(missed, step) or is_waiting(account, skips, step, at)
      }
    }

    skipped = account.skipped_before(at)
    for done, step in skipped {
      invariant every each: Step {
        if is_waiting(account, old skips, each, 0) {
          blames(missed, each)
            or is_waiting(account, skips, each, if skipped[..done].has(each) { at + 1 } else { at })
        }
      }

      if edit skips.get(step) is some(places) and places.first() == at {
        _ = places.remove(0)
        missed.push(Mistake { at: sooner.get((at, step)) else at, fault: :missed(step) })
      }
    }
  }

  missed
}

// A reading only skips a redo at the next action that it takes. But one that's for a thing that was
// left is due before the trainee goes back to it, which is a stray. This gives that stray's
// position, by where each step of the redo was skipped.
fn redos_due_sooner(account: Account, route: Route) -> Map<(Size, Step), Size> {
  var sooner = Map<(Size, Step), Size>()
  for event_at, revisits in account.revisits {
    back = event_at
      + (account.entries[event_at..].find_where(
        entry => entry is :stray(step, _) and revisits.things.any(thing => step.thing == thing)
      ) else continue)
    later = account.entries[back..]
    skipped_at = back + (later.find_where(entry => entry is :taken(_, _)) else later.size)
    for turn in route.turns_at(skipped_at) {
      if route.layout.is_answer(turn.step) {
        _ = sooner.get_or_insert((skipped_at, without_site(turn.step)), back)
      }
    }
  }

  sooner
}

// Each critical step that's missed is blamed on the first stray that called for it.
fn neglected_in(shortfalls: [Shortfall]) -> List<Mistake> {
  claim if shortfalls.is_empty() { result.is_empty() }

  var called_for = Map<Step, Size>()
  for shortfall in shortfalls {
    for critical in shortfall.missed {
      edit first = called_for.get_or_insert(critical, shortfall.at)
      first = min(first, shortfall.at)
    }
  }

  called_for.map((critical, at) => Mistake { at, fault: :neglected(critical) })
}
