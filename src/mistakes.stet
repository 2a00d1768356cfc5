// Names an account's mistakes as a trainer would. A step that was skipped in one place and strayed
// into another is one mistake: it was late or premature.
import ./attempt { Account, Entry }
import ./obligations
import ./term { Step, Term }

pub type Fault =
  | missed(Step)
  | neglected(Step)  // The stray at `at` called for this critical step.
  | late(Step, due_at: Size)
  | premature(Step, ahead_of: List<Step>)
  | extra(Step)
  | unknown(Text)

// `at` is an action's position. A missed step was due before it, so there it may be past the last.
pub data Mistake { at: Size, fault: Fault }

pub fn Fault.step(self) -> Step? {
  match self {
    :missed(step) | :neglected(step) | :late(step, _) | :premature(step, _) | :extra(step) => step
    :unknown(_) => none
  }
}

// The skips that no stray accounts for yet: for each step, where it was due, in order.
type Skips = Map<Step, List<Size>>

pub fn mistakes_in(account: Account) -> List<Mistake> {
  claim if account.is_flawless() { result.is_empty() }

  var mistakes = List<Mistake>(), skips = skips_in(account), done = Set<Step>()
  for at, entry in account.entries {
    match entry {
      :taken(:step(step), _) => done.add(step)
      :taken(:event(_), _) | :ignored(_) => {}
      :stray(step, place) => {
        due_at = take_skip(edit skips, step, at)
        mistakes.push(Mistake { at, fault: stray_fault(step, at, place, due_at, done.has(step)) })
      }
      :unknown(name) => mistakes.push(Mistake { at, fault: :unknown(name) })
    }
  }

  var missed = List<Mistake>()
  for at in 0..=account.entries.size {
    for step in account.skipped_before(at) {
      if edit skips.get(step) is some(places) and places.first() == at {
        _ = places.remove(0)
        missed.push(Mistake { at, fault: :missed(step) })
      }
    }
  }

  (missed + mistakes + neglected_in(account)).sorted_by(mistake => mistake.at)
}

fn neglected_in(account: Account) -> List<Mistake> {
  var mistakes = List<Mistake>(), last_seen = last_seen_in(account), done = Set<Step>()
  for at, entry in account.entries {
    if entry is :taken(:step(step), _) { done.add(step) }
    :stray(step, place) = entry else continue

    // Checking something a second time commits the trainee to nothing, unless it begins a new
    // round.
    if done.has(step) and not place.next_steps().has(step) { continue }

    accompanying = obligations.accompanying(account.work, step) else panic("every step is used")
    never_done = accompanying.filter(critical => not last_seen.has(critical))
    not_done_since =
      obligations.opened_by(place, step).filter(critical => (last_seen.get(critical) else at) <= at)
    for critical in never_done.union(not_done_since) {
      mistakes.push(Mistake { at, fault: :neglected(critical) })
      last_seen[critical] = account.entries.size  // Later strays needn't report it again.
    }
  }

  mistakes
}

// Where each step was last done or skipped. A skipped step has a mistake of its own already.
fn last_seen_in(account: Account) -> Map<Step, Size> {
  var last_seen = Map<Step, Size>()
  for at in 0..=account.entries.size {
    for step in account.skipped_before(at) { last_seen[step] = at }
    if account.entries.get(at) is some(:taken(:step(step), _) | :stray(step, _)) {
      last_seen[step] = at
    }
  }

  last_seen
}

fn skips_in(account: Account) -> Skips {
  var skips = Skips()
  for at in 0..=account.entries.size {
    for step in account.skipped_before(at) { skips.get_or_insert(step, []).push(at) }
  }

  skips
}

// Removes the step's skip that's nearest to the stray at `at`, and returns where it was.
fn take_skip(edit skips: Skips, step: Step, at: Size) -> Size? {
  edit places = try skips.get(step)
  places.remove(try places.find_min_by(due_at => (due_at - at).abs()))
}

fn stray_fault(step: Step, at: Size, place: Term, due_at: Size?, was_done: Bool) -> Fault {
  if due_at is some(due) and due <= at { return :late(step, due) }
  if due_at is none and was_done { return :extra(step) }

  ahead_of = steps_in_front(place, step)
  if ahead_of.is_empty() { :extra(step) } else { :premature(step, ahead_of) }
}

// What had to come before the step, by the way that's kindest to the trainee.
pub fn steps_in_front(place: Term, step: Step) -> List<Step> {
  ways = place.ways_to(:step(step))
  kindest = ways.min_by(way => (way.skipped.count(each => each.is_critical), way.skipped.size))
  kindest?.skipped else []
}
