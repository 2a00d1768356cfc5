// Scores an attempt like a checklist. Each step that came up is on the sheet once, however often it
// was repeated, and it earns its marks only if there was no mistake on it.
import ./attempt { Account, steps_taken_in }
import ./mistakes { Fault, Mistake, mistakes_in }
import ./procedure { Percent }
import ./term { Step }

// What each action that the procedure doesn't name is worth on the sheet.
const unknown_action_marks = 1

pub data Score { earned: Size, lost: Size }

pub data Result {
  mistakes: List<Mistake>,
  score: Score,
  critical_failures: List<Step>,  // These are the critical steps that weren't done in their turn.
  is_pass: Bool,
}

spec fn skips_critical(account: Account) -> Bool {
  account.unfinished.any(step => step.is_critical) or any entry in account.entries {
    entry is :taken(_, skipped) and skipped.any(step => step.is_critical)
  }
}

pub fn mark(account: Account, pass_mark: Percent) -> Result {
  // A skipped critical step fails the attempt, whatever the score and the pass mark.
  claim if skips_critical(account) { not result.is_pass }

  // A flawless attempt is never penalized.
  claim if account.is_flawless() {
    result.mistakes.is_empty() and result.score.lost == 0 and result.is_pass
  }

  // Rounding never moves an attempt across the pass mark.
  claim result.is_pass
    == (result.critical_failures.is_empty()
      and result.score.earned * 100 >= pass_mark * (result.score.earned + result.score.lost))

  found = mistakes_in(account)
  score = score_of(steps_taken_in(account.entries), found)
  critical_failures = critical_failures_in(account, found)
  is_pass = critical_failures.is_empty() and score.percent() >= pass_mark
  Result { mistakes: found, score, critical_failures, is_pass }
}

// This rounds down, so that a score is never shown as reaching a pass mark that it's short of.
pub fn Score.percent(self) -> Int {
  if @lost == 0 { 100 } else { @earned * 100 / (@earned + @lost) }
}

fn score_of(taken: [Step], found: [Mistake]) -> Score {
  var faulted = Set<Step>(), unknown = Set<Text>()
  for mistake in found {
    if mistake.fault.step() is some(step) { faulted.add(step) }
    if mistake.fault is :unknown(name) { unknown.add(name) }
  }

  Score {
    earned: Set.of(taken).difference(faulted).keys().sum(step => step.marks),
    lost: faulted.keys().sum(step => step.marks) + unknown.size * unknown_action_marks,
  }
}

// A critical step that was skipped fails the attempt even if it was done at some other time, so
// this reads the account itself, and doesn't depend on how the mistakes were named.
fn critical_failures_in(account: Account, found: [Mistake]) -> List<Step> {
  claim if skips_critical(account) { not result.is_empty() }
  claim if account.is_flawless() and found.is_empty() { result.is_empty() }

  var failures = List<Step>()
  for entry in account.entries {
    if entry is :taken(_, skipped) { add_critical(edit failures, skipped) }
  }

  add_critical(edit failures, account.unfinished)
  for mistake in found {
    if mistake.fault is :premature(_, ahead_of) { add_critical(edit failures, ahead_of) }
    if mistake.fault is :neglected(step) { failures.push_unique(step) }
  }

  failures
}

fn add_critical(edit failures: List<Step>, steps: [Step]) {
  claim failures.is_empty()
    == ((old failures).is_empty() and not steps.any(step => step.is_critical))

  for step in steps {
    if step.is_critical { failures.push_unique(step) }
  }
}
