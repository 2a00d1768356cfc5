// Scores an attempt like a checklist. Each step that came up is on the sheet once, however often it
// was repeated, and it earns its marks only if there was no mistake on it.
part proofs/marks

import ./attempt { Account, Attempt, steps_in, steps_skipped_in, steps_taken_in }
import ./mistakes { Fault, Mistake, blames, mistakes_in }
import ./orders { Lens, includes, needs }
import ./procedure { Percent }
import ./proofs/needed
import ./term { Action, Step }

// What each action that the procedure doesn't name is worth on the sheet.
const unknown_action_marks = 1

pub data Score { earned: Size, lost: Size }

pub data Result {
  mistakes: List<Mistake>,
  score: Score,
  critical_failures: List<Step>,  // These are the critical steps that weren't done in their turn.
  is_pass: Bool,
}

spec fn skips_critical(account: Account) -> Bool {
  account.unfinished.any(step => step.is_critical) or any entry in account.entries {
    entry is :taken(_, skipped) and skipped.any(step => step.is_critical)
  }
}

spec fn puts_off_critical(found: [Mistake]) -> Bool {
  any mistake in found { mistake.put_off.any(step => step.is_critical) }
}

// Each different step counts once, however often it's listed.
spec fn marks_of(steps: [Step]) -> Int {
  claim result >= 0 and (result == 0) == steps.is_empty()

  last = steps.last() else return 0
  earlier = steps[..steps.size - 1]
  marks_of(earlier) + if earlier.has(last) { 0 } else { last.marks }
}

spec fn faulted_steps(found: [Mistake]) -> [Step] {
  found.filter_map(mistake => match mistake.fault {
    :missed(step) | :neglected(step) | :late(step, _) | :premature(step, _) | :extra(step) =>
      some(step)
    :unknown(_) => none
  })
}

spec fn unknown_names(found: [Mistake]) -> [Text] {
  found.filter_map(mistake => if mistake.fault is :unknown(name) { some(name) } else { none })
}

spec fn count_different(names: [Text]) -> Int {
  claim result >= 0 and (result == 0) == names.is_empty()

  last = names.last() else return 0
  earlier = names[..names.size - 1]
  count_different(earlier) + if earlier.has(last) { 0 } else { 1 }
}

// A step that was done in its turn earns its marks once, unless there was a mistake on it. Then it
// loses them once. Each different unknown action loses one more.
spec fn Score.adds_up(self, taken: [Step], found: [Mistake]) -> Bool {
  @earned == marks_of(taken.filter(step => not faulted_steps(found).has(step)))
    and @lost == marks_of(faulted_steps(found)) + count_different(unknown_names(found))
}

// These rules are about the trainee's actions and the procedure, and not about any reading of them.
pub fn assess(trainee: Attempt, pass_mark: Percent) -> Result {
  spec steps = steps_in(trainee.actions)

  // An allowed order gets full marks, and passes.
  claim if trainee.is_allowed_order() {
    result.mistakes.is_empty()
      and result.score.earned == marks_of(steps)
      and result.score.lost == 0
      and result.is_pass
  }

  // However often a step is done, it earns its marks once at most.
  claim result.score.earned <= marks_of(steps)

  // Whoever never does a critical step that the procedure needs fails, whatever events come.
  claim every step: Step {
    if step.is_critical and needs(trainee.work, step) and not steps.has(step) { not result.is_pass }
  }

  // Whoever passes did all the critical steps of some allowed order, in that order.
  claim if result.is_pass { includes(:critical_steps, trainee.work, steps) }

  // Whoever has no mistakes did every step of some allowed order, and nothing unknown.
  claim if result.mistakes.is_empty() {
    includes(:all_steps, trainee.work, steps) and not trainee.actions.has(none)
  }

  account = trainee.account()
  marked = mark(account, pass_mark)
  proof {
    earnings_of_actions(account, trainee.actions, marked.mistakes)
    skips_of(account)
    prove every step: Step {
      if marked.is_pass and step.is_critical and needs(trainee.work, step) { steps.has(step) }
    } by {
      needed.needed_is_done(:critical_steps, trainee.work, step, steps)
    }
  }

  marked
}

pub fn mark(account: Account, pass_mark: Percent) -> Result {
  // A skipped critical step fails the attempt, whatever the score and the pass mark.
  claim if skips_critical(account) { not result.is_pass }

  // So does one that was found to have been put off, though it has no line and loses no marks.
  claim if puts_off_critical(result.mistakes) { not result.is_pass }

  // A flawless attempt is never penalized.
  claim if account.is_flawless() {
    result.mistakes.is_empty() and result.score.lost == 0 and result.is_pass
  }

  claim result.score.adds_up(steps_taken_in(account.entries), result.mistakes)

  // No amount of other work hides a mistake.
  claim result.mistakes.is_empty() == account.is_flawless()
  claim every step in steps_skipped_in(account.entries) + account.unfinished {
    blames(result.mistakes, step)
  }

  claim every entry in account.entries {
    if entry is :stray(step, _) { blames(result.mistakes, step) }
  }

  claim (result.score.percent() == 100) == result.mistakes.is_empty()

  // Rounding never moves an attempt across the pass mark.
  claim result.is_pass
    == (result.critical_failures.is_empty()
      and result.score.earned * 100 >= pass_mark * (result.score.earned + result.score.lost))

  found = mistakes_in(account)
  score = score_of(steps_taken_in(account.entries), found)
  critical_failures = critical_failures_in(account, found)
  is_pass = critical_failures.is_empty() and score.percent() >= pass_mark
  Result { mistakes: found, score, critical_failures, is_pass }
}

// This rounds down, so that a score is never shown as reaching a pass mark that it's short of.
pub fn Score.percent(self) -> Int {
  if @lost == 0 { 100 } else { @earned * 100 / (@earned + @lost) }
}

// Repeating work can't make up for a mistake: with no new step done, and the same steps at fault or
// more, the score is no higher.
pub proof fn repeating_earns_nothing(
  taken: [Step],
  found: [Mistake],
  score: Score,
  retaken: [Step],
  refound: [Mistake],
  rescore: Score,
) {
  require score.adds_up(taken, found), rescore.adds_up(retaken, refound)
  require every step in retaken { taken.has(step) }
  require every step in faulted_steps(found) { faulted_steps(refound).has(step) }
  require every name in unknown_names(found) { unknown_names(refound).has(name) }

  claim rescore.earned <= score.earned and rescore.lost >= score.lost
  claim rescore.earned * (score.earned + score.lost)
    <= score.earned * (rescore.earned + rescore.lost)

  fewer_marks(
    retaken.filter(step => not faulted_steps(refound).has(step)),
    taken.filter(step => not faulted_steps(found).has(step)),
  )
  fewer_marks(faulted_steps(found), faulted_steps(refound))
  fewer_names(unknown_names(found), unknown_names(refound))
}

fn score_of(taken: [Step], found: [Mistake]) -> Score {
  claim result.adds_up(taken, found)
  claim (result.lost == 0) == found.is_empty()

  var faulted = Set<Step>(), unknown = Set<Text>()
  for at, mistake in found {
    invariant every step: Step { faulted.has(step) == faulted_steps(found[..at]).has(step) }
    invariant every name: Text { unknown.has(name) == unknown_names(found[..at]).has(name) }
    invariant faulted.keys().sum(step => step.marks) == marks_of(faulted_steps(found[..at]))
    invariant unknown.size == count_different(unknown_names(found[..at]))
    invariant (faulted.size + unknown.size == 0) == (at == 0)

    if mistake.fault.step() is some(step) { faulted.add(step) }
    if mistake.fault is :unknown(name) { unknown.add(name) }
  }

  earning = Set.of(taken).difference(faulted).keys()
  proof sum_of_different(earning, taken.filter(step => not faulted_steps(found).has(step)))
  Score {
    earned: earning.sum(step => step.marks),
    lost: faulted.keys().sum(step => step.marks) + unknown.size * unknown_action_marks,
  }
}

// A critical step that was skipped fails the attempt even if it was done at some other time, so
// this reads the account itself, and doesn't depend on how the mistakes were named.
fn critical_failures_in(account: Account, found: [Mistake]) -> List<Step> {
  claim if skips_critical(account) or puts_off_critical(found) { not result.is_empty() }
  claim if account.is_flawless() and found.is_empty() { result.is_empty() }

  var failures = List<Step>()
  for entry in account.entries {
    if entry is :taken(_, skipped) { add_critical(edit failures, skipped) }
  }

  add_critical(edit failures, account.unfinished)
  for mistake in found {
    if mistake.fault is :premature(_, ahead_of) { add_critical(edit failures, ahead_of) }
    if mistake.fault is :neglected(step) { failures.push_unique(step) }
    add_critical(edit failures, mistake.put_off)
  }

  failures
}

fn add_critical(edit failures: List<Step>, steps: [Step]) {
  claim failures.is_empty()
    == ((old failures).is_empty() and not steps.any(step => step.is_critical))

  for step in steps {
    if step.is_critical { failures.push_unique(step) }
  }
}
