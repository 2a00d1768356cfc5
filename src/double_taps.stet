// One tap on a tablet often goes in twice. This finds those entries in a log, and marks the attempt
// as if they'd been deleted. But a procedure may call for a step twice in a row, and then a repeat
// can be work.
import ./attempt { Attempt, are_all_steps, steps_in }
import ./marking { Result }
import ./mistakes { Fault, Mistake }
import ./orders { allows, needs }
import ./procedure { Procedure }
import ./term { Action, Step }
import ./versions { Versions, are_repeats, repeated_at }

// `taps` has the positions of the double taps, in order. The result's positions count them too.
pub data Marked { result: Result, taps: List<Size> = [] }

spec fn actions_in(written: Procedure, names: [Text]) -> [Action?] {
  names.map(name => written.action_named(name))
}

spec fn is_allowed_order(written: Procedure, names: [Text]) -> Bool {
  actions = actions_in(written, names)
  are_all_steps(actions) and allows(:exact, written.work, steps_in(actions))
}

spec fn lacks_critical_step(written: Procedure, names: [Text]) -> Bool {
  any step: Step {
    step.is_critical
      and needs(written.work, step)
      and every name in names { written.action_named(name) != some(:step(step)) }
  }
}

spec fn Marked.is_perfect(self) -> Bool {
  @result.mistakes.is_empty() and @result.score.lost == 0 and @result.is_pass
}

pub fn mark(written: Procedure, names: [Text]) -> Marked {
  // Only a step that came straight after itself is left out.
  claim are_repeats(written, names, result.taps)

  // An allowed order keeps its full marks, even if it has a step twice in a row.
  claim if is_allowed_order(written, names) { result.is_perfect() and result.taps.is_empty() }

  // No double tap stands in for a critical step that was never done.
  claim if lacks_critical_step(written, names) { not result.result.is_pass }

  as_entered = mark_without(written, names, [])
  repeats = repeats_in(written, names)
  if repeats.is_empty() or as_entered.result.mistakes.is_empty() { return as_entered }

  plain = mark_without(written, names, repeats)
  var best = plain
  if as_entered.is_nearly_right() { best.improve(as_entered) }
  for version in versions_of(written, names).best_first {
    is_beaten = best.result.mistakes.is_empty() and best.taps.size < version.taps.size
    if is_beaten or version.taps == repeats { continue }

    marked = mark_without(written, names, version.taps)
    if marked.is_nearly_right() or (not version.is_lenient and marked.may_replace(plain)) {
      best.improve(marked)
    }
  }

  best
}

fn Marked.improve(edit self, other: Marked) {
  if other.rank() < @rank() { self = other }
}

// The last field prefers later double taps, as a reading prefers later extras.
fn Marked.rank(self) -> (Bool, Size, Size, Size, Int) {
  (
    not @is_nearly_right(),
    @result.mistakes.size,
    @result.critical_failures.size,
    @taps.size,
    -@taps.sum(),
  )
}

fn Marked.is_nearly_right(self) -> Bool {
  @result.mistakes is [] | [Mistake { fault: :missed(_), .. }]
}

// `plain` takes every repeat for a double tap. Counting some as work mustn't cost marks, and may
// only earn them by explaining a mistake.
fn Marked.may_replace(self, plain: Marked) -> Bool {
  if @result.mistakes.size < plain.result.mistakes.size {
    @result.score.percent() >= plain.result.score.percent()
  } else {
    @result.score == plain.result.score and @result.is_pass == plain.result.is_pass
  }
}

fn repeats_in(written: Procedure, names: [Text]) -> List<Size> {
  claim are_repeats(written, names, result)

  var repeats = List<Size>()
  for at in 0..names.size {
    if repeated_at(written, names, at) is not none { repeats.push(at) }
  }

  repeats
}

fn versions_of(written: Procedure, names: [Text]) -> Versions {
  claim every version in result.best_first { are_repeats(written, names, version.taps) }

  var followed = Versions.new(written.work)
  for at in 0..names.size { followed.add(written, names[..=at]) }
  followed
}

fn mark_without(written: Procedure, names: [Text], taps: [Size]) -> Marked {
  claim result.taps == taps
  claim if taps.is_empty() and is_allowed_order(written, names) { result.is_perfect() }
  claim if lacks_critical_step(written, names) { not result.result.is_pass }

  left_out = Set.of(taps)
  var kept = List<Text>(), positions = List<Size>()
  for at, name in names {
    invariant every each in kept { names.has(each) }
    invariant if taps.is_empty() { kept == names[..at] }

    if left_out.has(at) { continue }

    kept.push(name)
    positions.push(at)
  }

  positions.push(names.size)  // A step may be due by the end.
  result = marking.assess(Attempt.of(written, kept), written.pass_mark)
  mistakes = result.mistakes.map(mistake => renumbered(mistake, positions))
  Marked { result: Result { ..result, mistakes }, taps }
}

fn renumbered(mistake: Mistake, positions: [Size]) -> Mistake {
  fault: Fault = match mistake.fault {
    :late(step, due_at) => :late(step, positions[due_at])
    :missed(_) | :neglected(_) | :premature(_, _) | :extra(_) | :unknown(_) => mistake.fault
  }

  Mistake { ..mistake, at: positions[mistake.at], fault }
}
