// What stood in front of a stray, in the work that was left when it came.
import ./attempt { Account }
import ./route { Route }
import ./runs
import ./term { Step, Term }

// The steps that stood in front of a stray: those that it jumped, and those that had been done.
pub data Front { jumped: List<Step> = [], done: List<Step> = [] }

// What stood in front of the stray at `at`. Later actions show which optional work and alternatives
// those were, unless the work in front of it never came up.
pub fn front_of(account: Account, route: Route, step: Step, at: Size, place: Term) -> Front {
  works = place.work_before(step)
  if works.is_empty() { return Front {} }

  wait = wait_for_turn(account, step, at)
  steps = kindest(works.filter_map(work => wait.spent_on(work))) else steps_in_front(place, step)
  divide(step, place, steps, runs.run_before(account, route, at, step))
}

// Divides the `steps` in front of the stray at `place`, by the `run` of strays that led up to it.
pub fn divide(stray: Step, place: Term, steps: [Step], run: [Step]) -> Front {
  var done = runs.done_in_order(run, place, steps)
  if done.is_empty() { return Front { jumped: steps } }

  // One round's step doesn't do for the other rounds that are due.
  var due = Map<Size, Int>()
  for step in steps_in_front(place, stray) { due.increment(step.id) }
  done.retain((id, times) => times >= (due.get(id) else 0))

  Front {
    jumped: steps.filter(step => not done.has(step.id)),
    done: steps.filter(step => done.has(step.id)),
  }
}

// What has to come before the step, by the way that's kindest to the trainee.
pub fn steps_in_front(place: Term, step: Step) -> List<Step> {
  kindest(place.ways_to(:step(step)).map(way => way.skipped)) else []
}

fn kindest(ways: [List<Step>]) -> List<Step>? {
  ways.min_by(steps => (steps.count(step => step.is_critical), steps.size))
}

// The steps that were done or skipped after a stray, until its own turn if that came.
data Wait { steps: List<Step>, has_turn: Bool }

fn wait_for_turn(account: Account, step: Step, stray_at: Size) -> Wait {
  var steps = List<Step>()
  for at in stray_at + 1..=account.entries.size {
    for passed in account.passed_at(at) {
      if passed == step { return Wait { steps, has_turn: true } }
      steps.push(passed)
    }
  }

  Wait { steps, has_turn: false }
}

// The different steps that belong to the work, or none if they don't finish it. With no turn to end
// the wait, it's over as soon as the work can be.
fn Wait.spent_on(self, work: Term) -> List<Step>? {
  var rests: List<Term> = [work], spent = Set<Step>()
  for step in @steps {
    if not @has_turn and rests.any(rest => rest.can_end()) { break }

    next = rests.flat_map(rest => rest.after(:step(step)))
    if next.is_empty() { continue }

    rests = Set.of(next).keys()
    spent.add(step)
  }

  if rests.any(rest => rest.can_end()) { spent.keys() } else { none }
}
