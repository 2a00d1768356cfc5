// Scores an attempt like a checklist. Each step that came up is on the sheet once, however often it
// was repeated, and it earns its marks only if there was no mistake on it.
import ./attempt { Account }
import ./mistakes { Fault, Mistake, mistakes_in }
import ./procedure { Percent }
import ./term { Step }

// What each action that the procedure doesn't name is worth on the sheet.
const unknown_action_marks = 1

pub data Score { earned: Int, lost: Int }

pub data Result {
  mistakes: List<Mistake>,
  score: Score,
  critical_failures: List<Step>,  // These are the critical steps that weren't done in their turn.
  is_pass: Bool,
}

pub fn mark(account: Account, pass_mark: Percent) -> Result {
  found = mistakes_in(account)
  score = score_of(account.steps_taken(), found)
  critical_failures = critical_failures_in(account, found)
  is_pass = critical_failures.is_empty() and score.percent() >= pass_mark
  Result { mistakes: found, score, critical_failures, is_pass }
}

// This rounds down, so that a score is never shown as reaching a pass mark that it's short of.
pub fn Score.percent(self) -> Int {
  if @lost == 0 { 100 } else { @earned * 100 / (@earned + @lost) }
}

fn score_of(taken: [Step], found: [Mistake]) -> Score {
  var faulted = Set<Step>(), unknown = Set<Text>()
  for mistake in found {
    if mistake.fault.step() is some(step) { faulted.add(step) }
    if mistake.fault is :unknown(name) { unknown.add(name) }
  }

  Score {
    earned: Set.of(taken).difference(faulted).keys().sum(step => step.marks),
    lost: faulted.keys().sum(step => step.marks) + unknown.size * unknown_action_marks,
  }
}

// A critical step that was skipped fails the attempt even if it was done at some other time, so
// this reads the account itself, and doesn't depend on how the mistakes were named.
fn critical_failures_in(account: Account, found: [Mistake]) -> List<Step> {
  var failures = List<Step>()
  for at in 0..=account.entries.size { add_critical(edit failures, account.skipped_before(at)) }
  for mistake in found {
    if mistake.fault is :premature(_, ahead_of) { add_critical(edit failures, ahead_of) }
    if mistake.fault is :neglected(step) { failures.push_unique(step) }
  }

  failures
}

fn add_critical(edit failures: List<Step>, steps: [Step]) {
  for step in steps {
    if step.is_critical { failures.push_unique(step) }
  }
}
