// Names an account's mistakes as a trainer would. A step that was skipped in one place and strayed
// into another is one mistake: it was late or premature.
import ./attempt { Account, Entry, steps_taken_in }
import ./calls { Stray }
import ./debts { Shortfall }
import ./fronts { Front, front_of, steps_in_front }
import ./jobs
import ./jumps { Undone }
import ./layout { without_site }
import ./overtaking
import ./responses
import ./route { Route }
import ./term { Event, Step, Term }

pub type Fault =
  | missed(Step)
  | neglected(Step)  // The stray at `at` called for this critical step.
  | late(Step, due_at: Size)
  | premature(Step, ahead_of: List<Step>)
  | extra(Step)
  | unknown(Text)

// `at` is an action's position. A missed step was due before it, so there it may be past the last.
// `put_off` has steps that were done too late because of it, and that have no line of their own.
pub data Mistake { at: Size, fault: Fault, put_off: List<Step> = [] }

pub fn Fault.step(self) -> Step? {
  match self {
    :missed(step) | :neglected(step) | :late(step, _) | :premature(step, _) | :extra(step) => step
    :unknown(_) => none
  }
}

// The skips that no stray accounts for yet: for each step, where it was due, in order.
type Skips = Map<Step, List<Size>>

pub spec fn blames(mistakes: [Mistake], step: Step) -> Bool {
  any mistake in mistakes { mistake.fault.step() == step }
}

spec fn reports(mistakes: [Mistake], entry: Entry) -> Bool {
  match entry {
    :stray(step, _) => blames(mistakes, step)
    :unknown(name) => any mistake in mistakes { mistake.fault == :unknown(name) }
    :taken(_, _) | :ignored(_) => true
  }
}

pub fn mistakes_in(account: Account) -> List<Mistake> {
  claim result.is_empty() == account.is_flawless()

  // Nothing that went wrong is left out.
  claim every entry in account.entries { reports(result, entry) }
  claim every at in 0..=account.entries.size {
    every step in account.skipped_before(at) { blames(result, step) }
  }

  route = Route.new(account)
  var skips = skips_in(account), found = Map<Size, Stray>()
  var strays = strays_in(account, route, edit skips, edit found)
  var missed = missed_in(account, edit skips)
  bring_redos_forward(edit missed, account, route)
  reckoning = jobs.reckon(account, route, found)
  shortfalls = responses.reckon(account, route, found, reckoning.spent) + reckoning.shortfalls
  add_late(edit strays, shortfalls)
  all = missed + strays + neglected_in(shortfalls)
  prove every at in 0..=account.entries.size {
    every step in account.skipped_before(at) { blames(all, step) }
  }

  all.sorted_by(mistake => mistake.at)
}

// The strays and unknown actions. Each stray takes the skip that it stands for, and is put in
// `found` too.
fn strays_in(
  account: Account,
  route: Route,
  edit skips: Skips,
  edit found: Map<Size, Stray>,
) -> List<Mistake> {
  claim if account.is_flawless() { result.is_empty() and found == old found }
  claim every entry in account.entries { reports(result, entry) }
  claim every step: Step {
    blames(result, step) or skips.get(step) == (old skips).get(step)
  }

  var mistakes = List<Mistake>(), passed = Set<Step>(), undone = Undone.new()
  var idle = Set<Event>(), offered = Set<Step>()
  for at, entry in account.entries {
    passed.extend(account.passed_at(at))
    undone.follow(account, route, at)
    match entry {
      :taken(_, _) => {}
      :ignored(event) => if idle.add(event) {
        offered.extend(account.work.any_response_to(event).steps())
      }
      :stray(step, place) => {
        is_behind = jumps.is_passed_in_round(route, at, step)
        due_at = take_skip(edit skips, account.entries, at, step, place, is_behind)

        // A turn before a restart is no excuse for jumping a critical step after it.
        guards = guards_jumped(account, route, step, at, place, undone.guards_of(route, at, step))
        had_turn = is_behind or (passed.has(step) and guards.is_empty())
        mistake = stray_mistake(account, route, step, at, place, due_at, had_turn)
        answers = jumps.answers_jumped(account, route, at, step)
        found[at] = Stray {
          at,
          step,
          due_at,
          is_early: mistake.fault is :premature(_, _)
            or (mistake.fault is :extra(_) and not answers.is_empty()),
          had_turn: passed.has(step),
          is_answer: offered.has(step) or place.responses_due().steps().has(step),
        }

        mistakes.push(
          if mistake.fault is :extra(_) and not answers.is_empty() {
            Mistake { ..mistake, fault: :premature(step, answers) }
          } else {
            Mistake {
              ..mistake,
              put_off: answers
                + if mistake.fault is :late(_, _) { guards } else { mistake.put_off },
            }
          }
        )
      }
      :unknown(name) => mistakes.push(Mistake { at, fault: :unknown(name) })
    }
  }

  mistakes
}

fn add_late(edit strays: List<Mistake>, shortfalls: [Shortfall]) {
  claim strays.size == (old strays).size
  claim every at in 0..strays.size { strays[at].fault == (old strays)[at].fault }

  for each in shortfalls {
    strays[strays.partition_point(stray => stray.at < each.at)].put_off.extend(each.late)
  }
}

// A reading only skips a redo at the next action that it takes. But one that's for a thing that was
// left is due before the trainee goes back to it, which is a stray.
fn bring_redos_forward(edit missed: List<Mistake>, account: Account, route: Route) {
  claim missed.size == (old missed).size
  claim every at in 0..missed.size { missed[at].fault == (old missed)[at].fault }

  for event_at, resumed in account.resumed {
    back = event_at
      + (account.entries[event_at..].find_where(
        entry => entry is :stray(step, _) and resumed.things.any(thing => step.thing == thing)
      ) else continue)
    later = account.entries[back..]
    skipped_at = back + (later.find_where(entry => entry is :taken(_, _)) else later.size)
    answers =
      route.turns_at(skipped_at).map(turn => turn.step).filter(site => route.layout.is_answer(site))
    for at in 0..missed.size {
      if missed[at].at == skipped_at
          and answers.any(site => missed[at].fault == :missed(without_site(site))) {
        missed[at].at = back
      }
    }
  }
}

// The step's first skip in `skips` is a real one, at `from` or later.
spec fn is_waiting(account: Account, skips: Skips, step: Step, from: Int) -> Bool {
  skips.get(step) is some(places)
    and places.first() is some(at)
    and from <= at <= account.entries.size
    and account.skipped_before(at).has(step)
}

// The skips that are left.
fn missed_in(account: Account, edit skips: Skips) -> List<Mistake> {
  claim if account.is_flawless() { result.is_empty() }
  claim every step: Step {
    if is_waiting(account, old skips, step, 0) { blames(result, step) }
  }

  var missed = List<Mistake>()
  for at in 0..account.entries.size + 1 {
    invariant every step: Step {
      if is_waiting(account, old skips, step, 0) {
        blames(missed, step) or is_waiting(account, skips, step, at)
      }
    }

    skipped = account.skipped_before(at)
    for done, step in skipped {
      invariant every each: Step {
        if is_waiting(account, old skips, each, 0) {
          blames(missed, each)
            or is_waiting(account, skips, each, if skipped[..done].has(each) { at + 1 } else { at })
        }
      }

      if edit skips.get(step) is some(places) and places.first() == at {
        _ = places.remove(0)
        missed.push(Mistake { at, fault: :missed(step) })
      }
    }
  }

  missed
}

// Each critical step that's missed is blamed on the first stray that called for it.
fn neglected_in(shortfalls: [Shortfall]) -> List<Mistake> {
  claim if shortfalls.is_empty() { result.is_empty() }

  var called_for = Map<Step, Size>()
  for shortfall in shortfalls {
    for critical in shortfall.missed {
      edit first = called_for.get_or_insert(critical, shortfall.at)
      first = min(first, shortfall.at)
    }
  }

  called_for.map((critical, at) => Mistake { at, fault: :neglected(critical) })
}

fn skips_in(account: Account) -> Skips {
  claim every at in 0..=account.entries.size {
    every step in account.skipped_before(at) { is_waiting(account, result, step, 0) }
  }

  var skips = Skips()
  for at in 0..account.entries.size + 1 {
    invariant every step: Step {
      if skips.has(step) { is_waiting(account, skips, step, 0) }
    }

    invariant every earlier in 0..at {
      every step in account.skipped_before(earlier) { skips.has(step) }
    }

    skipped = account.skipped_before(at)
    for done, step in skipped {
      invariant every each: Step {
        if skips.has(each) { is_waiting(account, skips, each, 0) }
      }

      invariant every earlier in 0..at {
        every each in account.skipped_before(earlier) { skips.has(each) }
      }

      invariant every each in skipped[..done] { skips.has(each) }

      skips.get_or_insert(step, []).push(at)
    }
  }

  skips
}

// Removes the step's skip that the stray at `at` stands for, and returns where it was. One that
// `is_behind` can't stand for a later skip.
fn take_skip(
  edit skips: Skips,
  entries: [Entry],
  at: Size,
  step: Step,
  place: Term,
  is_behind: Bool,
) -> Size? {
  claim every other: Step { other == step or skips.get(other) == (old skips).get(other) }

  edit places = try skips.get(step)
  if places.is_empty() { return none }

  later = places.partition_point(due_at => due_at <= at)
  if is_behind {
    return if later == 0 { none } else { places.remove(later - 1) }
  }

  is_early = later == 0
    or (later < places.size
      and is_nearer_ahead(step, place, entries[places[later - 1]..at], entries[at..places[later]]))
  places.remove(if is_early { later } else { later - 1 })
}

// Whether a stray is nearer to a skip ahead of it than to one behind it, given the entries between.
// This doesn't count actions, or repeating easy work could turn a premature step into a late one.
fn is_nearer_ahead(step: Step, place: Term, behind: [Entry], ahead: [Entry]) -> Bool {
  jumped = steps_in_front(place, step).size
  jumped > 0
    and not steps_taken_in(ahead).has(step)
    and jumped + 1 < Set.of(steps_taken_in(behind)).size
}

fn stray_mistake(
  account: Account,
  route: Route,
  step: Step,
  at: Size,
  place: Term,
  due_at: Size?,
  had_turn: Bool,
) -> Mistake {
  claim result.fault.step() == step

  if due_at is some(due) and due <= at { return Mistake { at, fault: :late(step, due) } }
  if due_at is none and had_turn { return Mistake { at, fault: :extra(step) } }

  Front { jumped, done } = front_of(account, route, step, at, place)
  Mistake {
    at,
    fault: if jumped.is_empty() { :extra(step) } else { :premature(step, jumped) },
    put_off: overtaking.called_for_again(account, route, at, step, done),
  }
}

// Those of the `guards` that the stray at `at` was ahead of.
fn guards_jumped(
  account: Account,
  route: Route,
  step: Step,
  at: Size,
  place: Term,
  guards: [Step],
) -> List<Step> {
  if guards.is_empty() { return [] }

  front_of(account, route, step, at, place).jumped.filter(jumped => guards.has(jumped))
}
