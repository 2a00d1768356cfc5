// What every reading of an attempt keeps true, and lemmas that carry it past one more action.
part of attempt

// Whatever finishes `rest` would finish the work after the steps that were done, apart from those
// that were skipped.
spec fn covers(work: Term, done: [Step], skipped: [Step], rest: Term) -> Bool {
  opaque
  every lens: Lens {
    every later: Order {
      if lens.overlooks(skipped) and includes(lens, rest, later.steps) {
        includes(lens, work, done + later.steps)
      }
    }
  }
}

proof fn use_covers(
  work: Term,
  done: [Step],
  skipped: [Step],
  rest: Term,
  lens: Lens,
  steps: [Step],
) {
  require covers(work, done, skipped, rest), lens.overlooks(skipped), includes(lens, rest, steps)
  claim includes(lens, work, done + steps)
}

proof fn found_order(lens: Lens, work: Term, order: Order, steps: [Step]) {
  require orders.allows(lens, work, order.steps), orders.is_within(order.steps, steps)
  claim includes(lens, work, steps)
}

proof fn includes_before(
  lens: Lens,
  before: Term,
  action: Action,
  skipped: [Step],
  after: Term,
  later: [Step],
) {
  require is_sound(before, action, skipped, after),
    lens.overlooks(skipped),
    includes(lens, after, later)
  claim includes(lens, before, steps_in([some(action)]) + later)
}

proof fn covers_one_more(
  work: Term,
  done: [Step],
  skipped: [Step],
  rest: Term,
  action: Action,
  passed: [Step],
  after: Term,
) {
  require covers(work, done, skipped, rest), is_sound(rest, action, passed, after)
  claim covers(work, done + steps_in([some(action)]), skipped + passed, after)

  head = steps_in([some(action)])
  prove every lens: Lens {
    every later: Order {
      if lens.overlooks(skipped + passed) and includes(lens, after, later.steps) {
        includes(lens, work, done + head + later.steps)
      }
    }
  } by {
    includes_before(lens, rest, action, passed, after, later.steps)
  }
}

// The reading has an entry for each action, has lost none of the work, and costs something unless
// it's in order.
spec fn Reading.accounts_for(self, work: Term, actions: [Action?]) -> Bool {
  opaque
  entries = entries_in(@trail.value)
  entries.map(entry => entry.action()) == actions
    and covers(work, steps_in(actions), steps_skipped_in(entries), @rest.work)
    and (@cost.mistakes > 0
      or every entry in entries { entry is :taken(_, []) | :ignored(_) | :unknown(_) })
}

spec fn all_account_for(readings: [Reading], work: Term, actions: [Action?]) -> Bool {
  every reading in readings { reading.accounts_for(work, actions) }
}

// It's one of the readings, apart from its fit.
spec fn Reading.is_among(self, readings: [Reading]) -> Bool {
  any other in readings {
    @rest == other.rest and @cost == other.cost and @trail == other.trail
  }
}

// The reading is the one `before` it, with one more entry for the action.
spec fn Reading.follows(self, before: Reading, action: Action?) -> Bool {
  :entry(entry, earlier) = @trail.value else return false
  skipped = steps_skipped_in([entry])
  strays = if entry is :stray(_, _) { 1 } else { 0 }
  earlier == before.trail
    and entry.action() == action
    and @cost.strays == before.cost.strays + strays
    and @cost.mistakes == before.cost.mistakes + strays + skipped.size
    and (@rest.work == before.rest.work
      or (action is some(known) and is_sound(before.rest.work, known, skipped, @rest.work)))
}

proof fn next_reading(
  work: Term,
  actions: [Action?],
  before: Reading,
  action: Action?,
  after: Reading,
) {
  require before.accounts_for(work, actions), after.follows(before, action)
  claim after.accounts_for(work, actions + [action])

  unfold before.accounts_for(work, actions)
  if after.trail.value is :entry(entry, _) {
    entries = entries_in(before.trail.value)
    skipped = steps_skipped_in([entry])
    if action is some(known) {
      covers_one_more(
        work,
        steps_in(actions),
        steps_skipped_in(entries),
        before.rest.work,
        known,
        skipped,
        after.rest.work,
      )
    }
  }
}

proof fn next_readings(
  work: Term,
  actions: [Action?],
  before: Reading,
  action: Action?,
  readings: [Reading],
) {
  require before.accounts_for(work, actions),
    every reading in readings { reading.follows(before, action) }
  claim all_account_for(readings, work, actions + [action])

  prove every reading in readings { reading.accounts_for(work, actions + [action]) } by {
    next_reading(work, actions, before, action, reading)
  }
}

proof fn same_account(work: Term, actions: [Action?], before: Reading, after: Reading) {
  require before.accounts_for(work, actions)
  require after.trail == before.trail, after.cost.mistakes == before.cost.mistakes
  require after.rest.work == before.rest.work or keeps_work(before.rest.work, after.rest.work)
  claim after.accounts_for(work, actions)
}

proof fn last_reading(work: Term, actions: [Action?], reading: Reading, unfinished: [Step]) {
  require reading.accounts_for(work, actions)
  require every lens: Lens {
    if lens.overlooks(unfinished) { orders.allows(lens, reading.rest.work, []) }
  }

  claim entries_in(reading.trail.value).map(entry => entry.action()) == actions
  claim every lens: Lens {
    if lens.overlooks(steps_skipped_in(entries_in(reading.trail.value)) + unfinished) {
      includes(lens, work, steps_in(actions))
    }
  } by {
    unfold reading.accounts_for(work, actions)
    skipped = steps_skipped_in(entries_in(reading.trail.value))
    prove lens.overlooks(skipped) and lens.overlooks(unfinished)
    found_order(lens, reading.rest.work, Order { steps: [] }, [])
    use_covers(work, steps_in(actions), skipped, reading.rest.work, lens, [])
    prove steps_in(actions) + [] == steps_in(actions)
  }
}

// One of the readings has no mistakes, and allows the order next.
spec fn has_open(readings: [Reading], order: [Step]) -> Bool {
  any reading in readings { reading.cost.mistakes == 0 and reading.rest.allows(order) }
}

// Each allowed order that begins with the actions is still open.
spec fn keep_all_open(readings: [Reading], work: Term, actions: [Action?]) -> Bool {
  opaque
  not are_all_steps(actions) or every later: Order {
    if orders.allows(:exact, work, steps_in(actions) + later.steps) {
      has_open(readings, later.steps)
    }
  }
}

proof fn use_open(readings: [Reading], work: Term, actions: [Action?], steps: [Step]) {
  require keep_all_open(readings, work, actions), are_all_steps(actions)
  require orders.allows(:exact, work, steps_in(actions) + steps)
  claim has_open(readings, steps)
}

// If the reading has no mistakes, each order that it allows with this step first is still open.
spec fn Reading.stays_open(self, step: Step, next: [Reading]) -> Bool {
  opaque
  @cost.mistakes > 0 or every later: Order {
    if @rest.allows([step] + later.steps) { has_open(next, later.steps) }
  }
}

// Each reading with no mistakes is there among the `others`, or one just as good.
spec fn keeps_flawless(readings: [Reading], others: [Reading]) -> Bool {
  every reading in readings {
    if reading.cost.mistakes == 0 {
      any other in others { other.cost.mistakes == 0 and other.rest == reading.rest }
    }
  }
}

proof fn open_after_step(
  readings: [Reading],
  work: Term,
  actions: [Action?],
  step: Step,
  next: [Reading],
  kept: [Reading],
) {
  require keep_all_open(readings, work, actions), keeps_flawless(next, kept)
  require every reading in readings { reading.stays_open(step, next) }
  claim keep_all_open(kept, work, actions + [some(Action.step(step))])

  more = actions + [some(Action.step(step))]
  if not are_all_steps(more) { return }
  prove every later: Order {
    if orders.allows(:exact, work, steps_in(more) + later.steps) { has_open(kept, later.steps) }
  } by {
    use_open(readings, work, actions, [step] + later.steps)
  }
}
