// Names an account's mistakes as a trainer would. A step that was skipped in one place and strayed
// into another is one mistake: it was late or premature.
import ./attempt { Account, Entry }
import ./term { Step, Term }

pub type Fault =
  | missed(Step)
  | late(Step, due_at: Size)
  | premature(Step, ahead_of: List<Step>)
  | extra(Step)
  | unknown(Text)

// `at` is an action's position. A missed step was due before it, so there it may be past the last.
pub data Mistake { at: Size, fault: Fault }

pub fn Fault.step(self) -> Step? {
  match self {
    :missed(step) | :late(step, _) | :premature(step, _) | :extra(step) => step
    :unknown(_) => none
  }
}

// The skips that no stray accounts for yet: for each step, where it was due, in order.
type Skips = Map<Step, List<Size>>

pub fn mistakes_in(account: Account) -> List<Mistake> {
  var mistakes = List<Mistake>(), skips = skips_in(account), done = Set<Step>()
  for at, entry in account.entries {
    match entry {
      :taken(:step(step), _) => done.add(step)
      :taken(:event(_), _) | :ignored(_) => {}
      :stray(step, place) => {
        due_at = take_skip(edit skips, step, at)
        mistakes.push(Mistake { at, fault: stray_fault(step, at, place, due_at, done.has(step)) })
      }
      :unknown(name) => mistakes.push(Mistake { at, fault: :unknown(name) })
    }
  }

  var missed = List<Mistake>()
  for at in 0..=account.entries.size {
    for step in account.skipped_before(at) {
      if edit skips.get(step) is some(places) and places.first() == at {
        _ = places.remove(0)
        missed.push(Mistake { at, fault: :missed(step) })
      }
    }
  }

  (missed + mistakes).sorted_by(mistake => mistake.at)
}

fn skips_in(account: Account) -> Skips {
  var skips = Skips()
  for at in 0..=account.entries.size {
    for step in account.skipped_before(at) { skips.get_or_insert(step, []).push(at) }
  }

  skips
}

// Removes the step's skip that's nearest to the stray at `at`, and returns where it was.
fn take_skip(edit skips: Skips, step: Step, at: Size) -> Size? {
  edit places = try skips.get(step)
  places.remove(try places.find_min_by(due_at => (due_at - at).abs()))
}

fn stray_fault(step: Step, at: Size, place: Term, due_at: Size?, was_done: Bool) -> Fault {
  if due_at is some(due) and due <= at { return :late(step, due) }
  if due_at is none and was_done { return :extra(step) }

  ahead_of = steps_in_front(place, step)
  if ahead_of.is_empty() { :extra(step) } else { :premature(step, ahead_of) }
}

// What had to come before the step, by the way that's kindest to the trainee.
pub fn steps_in_front(place: Term, step: Step) -> List<Step> {
  ways = place.ways_to(:step(step))
  kindest = ways.min_by(way => (way.skipped.count(each => each.is_critical), way.skipped.size))
  kindest?.skipped else []
}
