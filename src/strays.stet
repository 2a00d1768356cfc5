// A stray is a step that the reading set aside. This says what each one was out of turn with.
import ./attempt { Account }
import ./fronts { Front, front_of }
import ./jumps { Undone }
import ./overtaking
import ./route { Route }
import ./skips { Skips, take_skip }
import ./term { Event, Step, Term }

pub data Stray {
  at: Size,
  step: Step,
  due_at: Size?,         // Where the skip that it stands for is.
  ahead_of: List<Step>,  // The steps that make it premature, which a late one never has.
  put_off: List<Step>,   // Any others that came too late because of it.
  had_turn: Bool,        // It was done or skipped before.
  is_answer: Bool,       // It may be part of a response, whose rules are in responses.stet.
}

pub fn Stray.is_premature(self) -> Bool { not @ahead_of.is_empty() }

pub spec fn has_each_stray(account: Account, strays: Map<Size, Stray>) -> Bool {
  every at in 0..account.entries.size {
    if account.entries[at] is :stray(step, _) {
      strays.get(at) is some(stray) and stray.step == step
    }
  }
}

// The strays, by their positions. Each takes the skip that it stands for out of `skips`.
pub fn strays_in(account: Account, route: Route, edit skips: Skips) -> Map<Size, Stray> {
  claim has_each_stray(account, result)
  claim if account.is_flawless() { result.is_empty() }
  claim every step: Step {
    skips.get(step) == (old skips).get(step)
      or any entry in account.entries { entry is :stray(own, _) and own == step }
  }

  var strays = Map<Size, Stray>(), past = Past {}
  for at, entry in account.entries {
    past.follow(account, route, at)
    :stray(step, place) = entry else continue

    is_behind = jumps.is_passed_in_round(route, at, step)
    due_at = take_skip(edit skips, account.entries, at, step, place, is_behind)
    strays[at] = past.judge(account, route, at, step, place, due_at, is_behind)
  }

  strays
}

// What the actions so far mean for a stray.
type Past {
  passed: Set<Step> = Set(),  // These have had a turn.
  undone: Undone = Undone.new(),
  idle: Set<Event> = Set(),    // These events have come and interrupted nothing,
  offered: Set<Step> = Set(),  // and these are the steps of their responses.
}

// Takes in the action at `at`. It has to be given each one in order.
fn Past.follow(edit self, account: Account, route: Route, at: Size) {
  @passed.extend(account.passed_at(at))
  @undone.follow(account, route, at)
  if account.entries[at] is :ignored(event) and @idle.add(event) {
    @offered.extend(account.work.any_response_to(event).steps())
  }
}

// A stray that `is_behind` is an optional step that its round has passed.
fn Past.judge(
  self,
  account: Account,
  route: Route,
  at: Size,
  step: Step,
  place: Term,
  due_at: Size?,
  is_behind: Bool,
) -> Stray {
  claim result.step == step

  had_turn = @passed.has(step)
  is_late = due_at is some(due) and due <= at

  // A turn before a restart is no excuse for jumping a critical step after it.
  guards = guards_jumped(account, route, step, at, place, @undone.guards_of(route, at, step))
  is_repeat = due_at is none and (is_behind or (had_turn and guards.is_empty()))
  front = if is_late or is_repeat { Front {} } else { front_of(account, route, step, at, place) }

  // Jumping a critical response makes a step premature, if it would only have been an extra.
  answers = jumps.answers_jumped(account, route, at, step)
  var ahead_of = List<Step>(), put_off = List<Step>()
  if is_late {
    put_off = answers + guards
  } else if front.jumped.is_empty() {
    ahead_of = answers
  } else {
    ahead_of = front.jumped
    put_off = answers
  }

  put_off.append(overtaking.called_for_again(account, route, at, step, front.done))

  // A premature step lists what it jumped already.
  if ahead_of.is_empty() { put_off.append(overtaking.overtaken_by(route, at, step)) }

  is_answer = @offered.has(step) or place.responses_due().steps().has(step)
  Stray { at, step, due_at, ahead_of, put_off, had_turn, is_answer }
}

// Those of the `guards` that the stray at `at` was ahead of.
fn guards_jumped(
  account: Account,
  route: Route,
  step: Step,
  at: Size,
  place: Term,
  guards: [Step],
) -> List<Step> {
  if guards.is_empty() { return [] }

  front_of(account, route, step, at, place).jumped.filter(jumped => guards.has(jumped))
}
