// One tap on a tablet often goes in twice. This finds those entries in a log, and marks the attempt
// as if they'd been deleted. But a procedure may call for a step twice in a row, and then a repeat
// can be work.
import ./attempt { Attempt }
import ./marking { Result }
import ./mistakes { Fault, Mistake }
import ./procedure { Procedure }

// `taps` has the positions of the double taps, in order. The result's positions count them too.
pub data Marked { result: Result, taps: List<Size> = [] }

pub fn mark(written: Procedure, names: [Text]) -> Marked {
  as_entered = mark_without(written, names, [])
  repeats = repeats_in(written, names)
  if repeats.is_empty() or as_entered.result.mistakes.is_empty() { return as_entered }

  plain = mark_without(written, names, repeats)
  if as_entered.is_nearly_right() and not plain.result.mistakes.is_empty() {
    as_entered
  } else {
    plain
  }
}

fn Marked.is_nearly_right(self) -> Bool {
  @result.mistakes is [] | [Mistake { fault: :missed(_), .. }]
}

// Whether the action at `at` is a step that was entered again straight after itself.
fn is_repeat(written: Procedure, names: [Text], at: Size) -> Bool {
  at > 0 and names[at] == names[at - 1] and written.action_named(names[at]) is some(:step(_))
}

fn repeats_in(written: Procedure, names: [Text]) -> List<Size> {
  var repeats = List<Size>()
  for at in 0..names.size {
    if is_repeat(written, names, at) { repeats.push(at) }
  }

  repeats
}

fn mark_without(written: Procedure, names: [Text], taps: [Size]) -> Marked {
  left_out = Set.of(taps)
  var kept = List<Text>(), positions = List<Size>()
  for at, name in names {
    if left_out.has(at) { continue }

    kept.push(name)
    positions.push(at)
  }

  positions.push(names.size)  // A step may be due by the end.
  result = marking.assess(Attempt.of(written, kept), written.pass_mark)
  mistakes = result.mistakes.map(mistake => renumbered(mistake, positions))
  Marked { result: Result { ..result, mistakes }, taps }
}

fn renumbered(mistake: Mistake, positions: [Size]) -> Mistake {
  fault: Fault = match mistake.fault {
    :late(step, due_at) => :late(step, positions[due_at])
    :missed(_) | :neglected(_) | :premature(_, _) | :extra(_) | :unknown(_) => mistake.fault
  }

  Mistake { ..mistake, at: positions[mistake.at], fault }
}
