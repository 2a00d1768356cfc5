// Lemmas about counting each step or name once.
part of marking

proof fn marks_without(steps: [Step], gone: Step) {
  claim marks_of(steps)
    == marks_of(steps.filter(step => step != gone)) + if steps.has(gone) { gone.marks } else { 0 }

  if not steps.is_empty() { marks_without(steps[..steps.size - 1], gone) }
}

proof fn fewer_marks(fewer: [Step], more: [Step]) {
  require every step in fewer { more.has(step) }
  decreases fewer.size
  claim marks_of(fewer) <= marks_of(more)

  if fewer.last() is some(last) {
    marks_without(fewer, last)
    fewer_marks(fewer.filter(step => step != last), more.filter(step => step != last))
  }
}

proof fn marks_of_different(steps: [Step]) {
  require steps.all_distinct(step => step)
  claim marks_of(steps) == steps.sum(step => step.marks)

  if not steps.is_empty() { marks_of_different(steps[..steps.size - 1]) }
}

proof fn sum_of_different(different: [Step], steps: [Step]) {
  require different.all_distinct(step => step)
  require every step in different { steps.has(step) }
  require every step in steps { different.has(step) }
  claim different.sum(step => step.marks) == marks_of(steps)

  marks_of_different(different)
  fewer_marks(different, steps)
  fewer_marks(steps, different)
}

proof fn names_without(names: [Text], gone: Text) {
  claim count_different(names)
    == count_different(names.filter(name => name != gone)) + if names.has(gone) { 1 } else { 0 }

  if not names.is_empty() { names_without(names[..names.size - 1], gone) }
}

proof fn fewer_names(fewer: [Text], more: [Text]) {
  require every name in fewer { more.has(name) }
  decreases fewer.size
  claim count_different(fewer) <= count_different(more)

  if fewer.last() is some(last) {
    names_without(fewer, last)
    fewer_names(fewer.filter(name => name != last), more.filter(name => name != last))
  }
}

proof fn earnings_of_actions(account: Account, actions: [Action?], found: [Mistake]) {
  require account.entries.map(entry => entry.action()) == actions

  spec taken = steps_taken_in(account.entries)
  spec earning = taken.filter(step => not faulted_steps(found).has(step))
  claim marks_of(earning) <= marks_of(steps_in(actions))
  claim if account.is_flawless() and found.is_empty() {
    marks_of(earning) == marks_of(steps_in(actions))
  }

  fewer_marks(earning, steps_in(actions))
  if account.is_flawless() and found.is_empty() { fewer_marks(steps_in(actions), earning) }
}

proof fn skips_of(account: Account) {
  spec skipped = steps_skipped_in(account.entries) + account.unfinished
  claim skips_critical(account) or Lens.critical_steps.overlooks(skipped)
  claim if account.is_flawless() { Lens.all_steps.overlooks(skipped) }
}
