// One tap on a tablet often goes in twice. This finds those entries in a log, and marks the attempt
// as if they'd been deleted. But a procedure may call for a step twice in a row, and then a repeat
// can be work. README.md has the four rules that decide, and each has a function here.
import ./attempt { Attempt, are_all_steps, steps_in }
import ./marking { Result }
import ./mistakes { Fault, Mistake }
import ./orders { allows, needs }
import ./procedure { Procedure }
import ./term { Action, Step }
import ./versions { Versions, are_repeats, repeated_at }

// `taps` has the positions of the double taps, in order. The result's positions count them too.
pub data Marked { result: Result, taps: List<Size> = [] }

spec fn actions_in(written: Procedure, names: [Text]) -> [Action?] {
  names.map(name => written.action_named(name))
}

spec fn is_allowed_order(written: Procedure, names: [Text]) -> Bool {
  actions = actions_in(written, names)
  are_all_steps(actions) and allows(:exact, written.work, steps_in(actions))
}

spec fn lacks_critical_step(written: Procedure, names: [Text]) -> Bool {
  any step: Step {
    step.is_critical
      and needs(written.work, step)
      and every name in names { written.action_named(name) != some(:step(step)) }
  }
}

spec fn without_option(written: Procedure, names: [Text]) -> Result {
  marking.assess(Attempt.of(written, names), written.pass_mark)
}

spec fn only_misses_critical_step(result: Result) -> Bool {
  result.mistakes is [Mistake { fault: :missed(step), .. }] and step.is_critical
}

spec fn Marked.is_perfect(self) -> Bool {
  @result.mistakes.is_empty() and @result.score.lost == 0 and @result.is_pass
}

// What every way to clean up the log keeps true.
spec fn is_cleaning_of(written: Procedure, names: [Text], marked: Marked) -> Bool {
  are_repeats(written, names, marked.taps)
    and not (lacks_critical_step(written, names) and marked.result.is_pass)
}

spec fn is_among(marked: Marked, cleanings: [Cleaning]) -> Bool {
  any cleaning in cleanings { cleaning.marked == marked }
}

pub fn mark(written: Procedure, names: [Text]) -> Marked {
  // Only a step that came straight after itself is left out.
  claim are_repeats(written, names, result.taps)

  // An allowed order keeps its full marks, even if it has a step twice in a row.
  claim if is_allowed_order(written, names) { result.is_perfect() and result.taps.is_empty() }

  // No double tap stands in for a critical step that was never done.
  claim if lacks_critical_step(written, names) { not result.result.is_pass }

  // Whoever fails for forgetting just one critical step fails with the option too.
  spec usual = without_option(written, names)
  claim if only_misses_critical_step(usual) and not usual.is_pass { not result.result.is_pass }

  as_entered = mark_without(written, names, [])
  repeats = repeats_in(written, names)
  if repeats.is_empty() or as_entered.stands() { return as_entered }

  plain = mark_without(written, names, repeats)
  cleanings = cleanings_to_try(written, names, as_entered, plain)
  called_for = with_work_called_for(cleanings, plain)
  shortest = with_fewer_omissions(cleanings, called_for)
  with_critical_omissions(cleanings, shortest)
}

// Rule 1. Whoever forgets one critical step fails, however many repeats that leaves.
fn Marked.stands(self) -> Bool {
  @result.mistakes.is_empty() or (@is_nearly_right() and not @missed_critical().is_empty())
}

// One way to take double taps out of the log. It `is_called_for` if each repeat that it keeps was
// among the next moves, and fitted as well as a double tap.
data Cleaning { marked: Marked, is_called_for: Bool }

// `as_entered` takes no repeat for a double tap, and `plain` takes them all. This adds the likely
// ways in between.
fn cleanings_to_try(
  written: Procedure,
  names: [Text],
  as_entered: Marked,
  plain: Marked,
) -> List<Cleaning> {
  proved require is_cleaning_of(written, names, as_entered)
    and is_cleaning_of(written, names, plain)
  claim every cleaning in result { is_cleaning_of(written, names, cleaning.marked) }

  var cleanings: List<Cleaning> = [
    Cleaning { marked: plain, is_called_for: true },
    Cleaning { marked: as_entered, is_called_for: false },
  ]

  // A version that lacks more steps can't win, as each mistake stands for two omissions at most.
  for version in versions_of(written, names, 2 * plain.result.mistakes.size).best_first {
    // Nor can one with more double taps than a perfect one, so it isn't worth marking.
    is_beaten = cleanings.any(
      other => other.marked.result.mistakes.is_empty()
        and other.marked.taps.size < version.taps.size
    )
    if is_beaten or version.taps == plain.taps { continue }

    marked = mark_without(written, names, version.taps)
    cleanings.push(Cleaning { marked, is_called_for: not version.assumes_omissions })
  }

  cleanings
}

// Rule 2. A repeat that's called for is work if that's fair, and any repeat is if it leaves one
// forgotten step at most.
fn with_work_called_for(cleanings: [Cleaning], plain: Marked) -> Marked {
  claim is_among(result, cleanings)

  allowed = cleanings.filter(
    each => each.marked.is_nearly_right()
      or (each.is_called_for and each.marked.is_fair_beside(plain))
  )
  allowed.min_by(each => each.marked.rank())?.marked else panic("`plain` is fair beside itself")
}

// Rule 3. More repeats are work if that gives fewer mistakes, and they're all missed steps.
fn with_fewer_omissions(cleanings: [Cleaning], best: Marked) -> Marked {
  claim result == best or is_among(result, cleanings)

  shorter = cleanings.filter(
    each => each.marked.only_lacks_steps()
      and each.marked.result.mistakes.size < best.result.mistakes.size
  )
  shorter.min_by(each => each.marked.rank())?.marked else best
}

// Rule 4. More are work if that shows a missed critical step, and the mistakes are all missed
// steps.
fn with_critical_omissions(cleanings: [Cleaning], best: Marked) -> Marked {
  claim result == best or is_among(result, cleanings)

  fuller =
    cleanings.filter(each => each.marked.only_lacks_steps() and each.marked.shows_more_than(best))
  fuller.min_by(each => (each.marked.ordinary_mistakes(), each.marked.taps.size))?.marked else best
}

// Whether it shows a missed critical step by counting more repeats as work. Unless it differs by
// just one repeat, it has to fit as well otherwise, or a repeat that shows nothing could come along
// too.
fn Marked.shows_more_than(self, other: Marked) -> Bool {
  var unreported = Map<Step, Int>()
  for step in @missed_critical() { unreported.increment(step) }
  for step in other.missed_critical() { unreported.get_or_insert(step, 0) -= 1 }

  counts_one_more = @taps.size + 1 == other.taps.size and Set.of(other.taps).has_all(Set.of(@taps))
  fits = @taps.size < other.taps.size and @ordinary_mistakes() <= other.ordinary_mistakes()
  (counts_one_more or fits) and unreported.any((_, times) => times > 0)
}

fn Marked.ordinary_mistakes(self) -> Int { @result.mistakes.size - @missed_critical().size }

fn Marked.only_lacks_steps(self) -> Bool {
  @result.mistakes.all(mistake => mistake.fault is :missed(_))
}

// A step is listed each time that it was missed.
fn Marked.missed_critical(self) -> List<Step> {
  @result.mistakes.filter_map(mistake => match mistake.fault {
    :missed(step) | :neglected(step) if step.is_critical => some(step)
    else => none
  })
}

// The lowest is best, and each field only breaks the ties of those above it.
data Rank {
  is_further_off: Bool,  // More is wrong than one forgotten step.
  mistakes: Size,
  critical_failures: Size,
  taps: Size,
  earliness: Int,  // Later double taps are preferred, as a reading prefers later extras.
}

Rank is Ordered

fn Marked.rank(self) -> Rank {
  Rank {
    is_further_off: not @is_nearly_right(),
    mistakes: @result.mistakes.size,
    critical_failures: @result.critical_failures.size,
    taps: @taps.size,
    earliness: -@taps.sum(),
  }
}

fn Marked.is_nearly_right(self) -> Bool {
  @result.mistakes is [] | [Mistake { fault: :missed(_), .. }]
}

// `plain` takes every repeat for a double tap. Counting some as work mustn't cost marks, and may
// only earn them by explaining a mistake.
fn Marked.is_fair_beside(self, plain: Marked) -> Bool {
  if @result.mistakes.size < plain.result.mistakes.size {
    @result.score.percent() >= plain.result.score.percent()
  } else {
    @result.score == plain.result.score and @result.is_pass == plain.result.is_pass
  }
}

fn repeats_in(written: Procedure, names: [Text]) -> List<Size> {
  claim are_repeats(written, names, result)

  var repeats = List<Size>()
  for at in 0..names.size {
    if repeated_at(written, names, at) is not none { repeats.push(at) }
  }

  repeats
}

fn versions_of(written: Procedure, names: [Text], most_lacking: Int) -> Versions {
  claim every version in result.best_first { are_repeats(written, names, version.taps) }

  var followed = Versions.new(written.work, most_lacking: most_lacking)
  for at in 0..names.size { followed.add(written, names[..=at]) }
  followed
}

fn mark_without(written: Procedure, names: [Text], taps: [Size]) -> Marked {
  claim result.taps == taps
  claim if taps.is_empty() and is_allowed_order(written, names) { result.is_perfect() }
  claim if lacks_critical_step(written, names) { not result.result.is_pass }
  spec usual = without_option(written, names)
  claim if taps.is_empty() and only_misses_critical_step(usual) {
    only_misses_critical_step(result.result) and result.result.is_pass == usual.is_pass
  }

  left_out = Set.of(taps)
  var kept = List<Text>(), positions = List<Size>()
  for at, name in names {
    invariant every each in kept { names.has(each) }
    invariant if taps.is_empty() { kept == names[..at] }

    if left_out.has(at) { continue }

    kept.push(name)
    positions.push(at)
  }

  positions.push(names.size)  // A step may be due by the end.
  result = marking.assess(Attempt.of(written, kept), written.pass_mark)
  mistakes = result.mistakes.map(mistake => renumbered(mistake, positions))
  Marked { result: Result { ..result, mistakes }, taps }
}

fn renumbered(mistake: Mistake, positions: [Size]) -> Mistake {
  fault: Fault = match mistake.fault {
    :late(step, due_at) => :late(step, positions[due_at])
    :missed(_) | :neglected(_) | :premature(_, _) | :extra(_) | :unknown(_) => mistake.fault
  }

  Mistake { ..mistake, at: positions[mistake.at], fault }
}
