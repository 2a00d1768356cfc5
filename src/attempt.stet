// Follows an attempt one action at a time. A reading is one way to interpret the actions so far.
// Each action splits it: the action is taken at each place that it could be, skipping any steps in
// front of it, or is set aside as a stray. Later actions decide which reading fits best.
part events, proofs/readings

import ./agenda { Agenda, Move }
import ./need { Need }
import ./orders { Lens, Order, includes }
import ./procedure { Procedure }
import ./proofs/reopening { keeps_work }
import ./proofs/rewriting { is_sound }
import ./term { Action, Event, Step, Term, Thing }
import ./trail { Entry, Trail, entries_in, entries_of }
import ./unfinished { Findings, Leader, Revisits, ToCome }

// Readings with several mistakes multiply quickly, so only this many of the best are kept.
const kept_readings = 100

pub spec fn steps_in(actions: [Action?]) -> [Step] {
  actions.filter_map(action => if action is some(:step(step)) { some(step) } else { none })
}

pub spec fn are_all_steps(actions: [Action?]) -> Bool {
  every action in actions { action is some(:step(_)) }
}

pub spec fn steps_skipped_in(entries: [Entry]) -> [Step] {
  entries.flat_map(entry => if entry is :taken(_, skipped) { skipped } else { [] })
}

// The reading that fits a finished attempt best, with an entry for each action.
pub data Account {
  work: Term,
  entries: List<Entry>,
  unfinished: List<Step>,
  revisits: Map<Size, Revisits> = Map(),  // By the position of the event that they came after.
}

// The steps that were passed over just before the action at `at`, or after the last action.
pub fn Account.skipped_before(self, at: Size) -> [Step] {
  require at <= @entries.size

  if at == @entries.size { return @unfinished }
  if @entries[at] is :taken(_, skipped) { skipped } else { [] }
}

// The steps whose turn went by there: those that were skipped, and then any that was done.
pub fn Account.passed_at(self, at: Size) -> List<Step> {
  require at <= @entries.size

  var steps = copy @skipped_before(at)
  if @entries.get(at) is some(:taken(:step(step), _)) { steps.push(step) }
  steps
}

// Every action was in its place, and nothing was left out.
pub spec fn Account.is_flawless(self) -> Bool {
  @unfinished.is_empty() and every entry in @entries { entry is :taken(_, []) | :ignored(_) }
}

pub fn steps_taken_in(entries: [Entry]) -> List<Step> {
  claim every step: Step {
    result.has(step)
      == any entry in entries { entry is :taken(action, _) and action == :step(step) }
  }

  entries.filter_map(entry => if entry is :taken(:step(step), _) { some(step) } else { none })
}

// Costs are compared field by field, so each field only breaks the ties of those above it.
type Cost {
  mistakes: Int = 0,  // This counts skipped steps and strays.
  strays: Int = 0,
  is_lenient: Bool = false,  // It has a forgotten step change what an event calls for.
  skipped_critical: Int = 0,
  // This is lower the longer a reading took each step in its turn, and didn't set it aside. So when
  // work is done again, the strays are the later steps. It only ranks one attempt's readings.
  delay: Int = 0,
  oddness: Int = 0,
  skipped_marks: Int = 0,
}
  claim 0 <= @strays <= @mistakes

Cost is Ordered

// How well the actions so far fit a point in the work, by the best way to get there. `slips` is
// like `mistakes`, but steps that were skipped together count once.
data Fit { slips: Int = 0, strays: Int = 0 }

Fit is Ordered

// A stray, and the steps that it was ahead of.
data Gap { step: Step, ahead_of: List<Step> }

type Reading {
  rest: Agenda,
  cost: Cost = Cost {},
  fit: Fit = Fit {},
  early: Step? = none,          // The latest premature step, until the reading reaches its place.
  has_caught_up: Bool = false,  // The latest action skipped nothing but that step.
  gap: Frozen<Gap>? = none,     // The first of the shortest, among the strays since its last move.
  trail: Frozen<Trail> = Frozen.of(:start),
}

pub type Attempt {
  pub readonly work: Term,
  // All that the trainee has done, with none for each name that the procedure lacks.
  pub readonly actions: ProofOnly<List<Action?>> = proof_only([]),
  openers: Set<Step>,
  readings: List<Reading>,
  count: Size = 0,
  revisits: Map<Size, Revisits> = Map(),
}
  claim all_account_for(@readings, @work, @actions)
  claim keep_all_open(@readings, @work, @actions)

// The trainee did just the steps of an order that the procedure allows, and no event came.
pub spec fn Attempt.is_allowed_order(self) -> Bool {
  are_all_steps(@actions) and orders.allows(:exact, @work, steps_in(@actions))
}

pub fn Attempt.new(work: Term) -> Attempt {
  claim result.work == work and result.actions.is_empty()

  Attempt {
    work,
    openers: Set.of(work.part_openers()),
    readings: [Reading { rest: Agenda.new(work) }],
  }
}

// Follows a whole attempt. At each event it's then known which things the trainee goes back to.
pub fn Attempt.of(written: Procedure, names: [Text]) -> Attempt {
  claim result.work == written.work
  claim result.actions == names.map(name => written.action_named(name))

  var attempt = Attempt.new(written.work), to_come = ToCome.of(written, names)
  for at, name in names {
    attempt.do_named(written, name, to_come)
    if edit to_come is some(later) { later.pass(written.action_named(name), at) }
  }

  attempt
}

// `to_come` is none if the later actions aren't known.
pub fn Attempt.do_named(edit self, written: Procedure, name: Str, to_come: ToCome? = none) {
  claim @work == old @work and @actions == old @actions + [written.action_named(name)]

  action = written.action_named(name)
  @readings = match action {
    some(:step(step)) => {
      next = @after_step(step)
      spec all_next = next
      kept = narrow(merge(next))
      proof open_after_step(@readings, @work, @actions, step, all_next, kept)
      kept
    }
    some(:event(event)) => match @revisits_after(event, to_come) {
      none => narrow(merge(@after_event(@readings, event, [], to_come)))
      some(found) => {
        next = @after_event_with_revisits(event, found, to_come)
        @revisits[@count] = found
        narrow(merge(next))
      }
    }
    none => @after_unknown(name)
  }

  @actions = proof_only(@actions + [action])
  @count += 1
}

fn Attempt.after_step(self, step: Step) -> List<Reading> {
  spec action = some(Action.step(step))
  claim all_account_for(result, @work, @actions + [action])
  claim every reading in @readings { reading.stays_open(step, result) }

  var next = List<Reading>()
  for reading in @readings {
    readings = reading.after_step(step, @openers)
    proof next_readings(@work, @actions, reading, action, readings)
    next.append(readings)
  }

  rank_delays(edit next)
  next
}

// A reading that has just set a step aside is behind any that was level with it, and took the step
// in its turn. The ranks are even, so that the next step can break a tie but not overturn an order.
fn rank_delays(edit readings: List<Reading>) {
  in_turn = Set.of(readings.filter_map(reading => {
    :entry(:taken(_, []), _) = reading.trail.value else return none
    some((reading.cost.mistakes, reading.cost.strays, reading.cost.delay))
  }))

  delays = readings.map(reading => {
    Cost { mistakes, strays, delay, .. } = reading.cost
    is_stray = reading.trail.value is :entry(:stray(_, _), _)
    if is_stray and in_turn.has((mistakes - 1, strays - 1, delay)) { delay + 1 } else { delay }
  })

  ranks = Set.of(delays).keys().sorted()
  for at, edit reading in readings {
    reading.cost.delay = 2 * ranks.partition_point(delay => delay < delays[at])
  }
}

fn Reading.after_step(self, step: Step, openers: Set<Step>) -> List<Reading> {
  claim every next in result { next.follows(self, :step(step)) }
  claim @stays_open(step, result)

  moves = @rest.moves_to(:step(step))
  var next = moves.map(move => @taking(:step(step), move))
  next.push(@setting_aside(step, moves))
  if @cost.mistakes > 0 { return next }

  for move in @rest.moves_forgetting(openers, :step(step)) {
    var taken = @taking(:step(step), move)
    taken.cost.is_lenient = true
    next.push(taken)
  }

  next
}

// Every reading agrees about an action that the procedure doesn't name, so it changes no cost.
fn Attempt.after_unknown(self, name: Str) -> List<Reading> {
  claim all_account_for(result, @work, @actions + [none])

  var next = List<Reading>()
  for reading in @readings {
    var noted = reading
    noted.record(:unknown(name))
    proof next_reading(@work, @actions, reading, none, noted)
    next.push(noted)
  }

  next
}

// What's left to do, in each of the readings that fit best so far.
pub fn Attempt.open_work(self) -> List<Term> {
  fewest = @leader().fit.slips
  var open = Set<Term>()
  for reading in @readings {
    if not reading.leads(fewest) { continue }

    rest = reading.rest.as_term()
    open.add(rest)

    // A premature step has been counted already, so the trainee may do it again or move on.
    if reading.early is some(step) { open.extend(rest.after(:step(step))) }
  }

  open.keys()
}

// What the latest action looks like for now, though later ones may change that.
pub fn Attempt.latest_entry(self) -> Entry? {
  leader = @leader()
  :entry(entry, _) = leader.trail.value else return none
  if leader.has_caught_up and entry is :taken(action, _) { :taken(action, []) } else { entry }
}

// The strays between the latest action and the last one that was taken, as they look for now.
pub fn Attempt.earlier_strays(self) -> List<Step> {
  :entry(_, before) = @leader().trail.value else return []
  var strays = List<Step>(), trail = before
  while trail.value is :entry(entry, earlier) and entry is not :taken(_, _) {
    if entry is :stray(step, _) { strays.push(step) }
    trail = earlier
  }

  strays.reversed()
}

// How well the actions so far fit, as in `Fit` and `Cost`.
pub fn Attempt.slips(self) -> Int { @leader().fit.slips }
pub fn Attempt.mistakes(self) -> Int { @leader().cost.mistakes }

// The best reading that has no strays: how many ordinary steps it skips, and whether any other
// reading is shorter.
pub data Omissions { ordinary: Int, is_shortest: Bool }

pub fn Attempt.omissions(self) -> Omissions? {
  best = try @readings.min_by(reading => (reading.cost.strays > 0, reading.cost))
  if best.cost.strays > 0 { return none }

  Omissions {
    ordinary: best.cost.mistakes - best.cost.skipped_critical,
    is_shortest: @readings.all(reading => best.cost.mistakes <= reading.cost.mistakes),
  }
}

// Going by slips lets the advice catch up at once with a trainee who skipped a whole section.
fn Attempt.leader(self) -> read Reading {
  @readings.min_by(reading => (reading.cost.is_lenient, reading.fit.slips, reading.cost))
    else panic("there's always a reading")
}

fn Reading.leads(self, fewest: Int) -> Bool { @fit.slips == fewest and not @cost.is_lenient }

// Ends the attempt here.
pub fn Attempt.account(self) -> Account {
  // It has one entry for each action, in order.
  claim result.work == @work and result.entries.map(entry => entry.action()) == @actions

  // It accounts for all of the work: the trainee did an allowed order, but for the steps it lists.
  claim every lens: Lens {
    if lens.overlooks(steps_skipped_in(result.entries) + result.unfinished) {
      includes(lens, @work, steps_in(@actions))
    }
  }

  // An allowed order is read as one.
  claim if @is_allowed_order() { result.is_flawless() }

  best = @readings.min_by(reading => {
    cost = reading.cost.skipping(reading.unfinished())
    (cost.is_ruled_out(), cost)
  }) else panic("there's always a reading")

  unfinished = best.unfinished()
  proof last_reading(@work, @actions, best, unfinished)
  proof if @is_allowed_order() { use_open(@readings, @work, @actions, []) }

  Account { work: @work, entries: entries_of(best.trail), unfinished, revisits: @revisits }
}

fn Cost.skipping(self, steps: [Step]) -> Cost {
  Cost {
    ..self,
    mistakes: @mistakes + steps.size,
    skipped_critical: @skipped_critical + steps.count(step => step.is_critical),
    skipped_marks: @skipped_marks + steps.sum(step => step.marks),
  }
}

// Leniency is only for an attempt with one omission. With more mistakes it could hide a missed
// redo, by calling the block's last step late.
fn Cost.is_ruled_out(self) -> Bool { @is_lenient and (@mistakes > 1 or @strays > 0) }

fn Reading.unfinished(self) -> List<Step> {
  claim every lens: Lens {
    if lens.overlooks(result) { orders.allows(lens, @rest.work, []) }
  }

  claim if @rest.allows([]) { result.is_empty() }

  @rest.as_term().shortest_finish()
}

fn Reading.taking(self, action: Action, move: Move) -> Reading {
  claim if move.rest.work == @rest.work or move.is_sound_from(@rest, action) {
    result.follows(self, action)
  }

  claim result.rest == move.rest and result.cost.mistakes == @cost.mistakes + move.skipped.size

  var next = Reading { ..self, rest: move.rest, cost: @cost.skipping(move.skipped), gap: none }
  if @has_put_off(action, move) { next.cost.delay += 1 }
  next.record(:taken(action, move.skipped))
  if @early is some(step) and (action == :step(step) or move.skipped.has(step)) {
    next.early = none
    next.has_caught_up = move.skipped == [step]
  }

  if not move.skipped.is_empty() and not next.has_caught_up { next.fit.slips += 1 }
  next
}

// Whether the move shows that a stray was in its turn after all, but for steps that were forgotten.
// One step that's done twice there is still premature the first time.
fn Reading.has_put_off(self, action: Action, move: Move) -> Bool {
  :entry(:stray(latest, _), _) = @trail.value else return false
  @gap is some(gap)
    and move.skipped == gap.ahead_of
    and not (action == :step(latest) and latest == gap.step)
}

fn Reading.setting_aside(self, step: Step, moves: [Move]) -> Reading {
  claim result.follows(self, :step(step))

  var next = self
  next.cost.mistakes += 1
  next.cost.strays += 1
  next.fit.slips += 1
  next.fit.strays += 1
  match moves.min_by(move => move.skipped.size) {
    // When two steps are swapped, this calls the first premature and not the second late.
    none => next.cost.oddness += 1
    some(nearest) => if not nearest.skipped.is_empty() {
      next.early = step
      if not (@gap is some(gap) and gap.ahead_of.size <= nearest.skipped.size) {
        next.gap = Frozen.of(Gap { step, ahead_of: nearest.skipped })
      }
    }
  }

  next.record(:stray(step, @rest.as_term()))
  next
}

fn Reading.record(edit self, take entry: Entry) {
  @trail = Frozen.of(:entry(entry, @trail))
  @has_caught_up = false
}

// Readings that have the same work left have the same future, so only the cheapest can win. It
// stands for them all, so it takes their best fit. A lenient one may yet be ruled out, so it
// displaces no other.
fn merge(take readings: List<Reading>) -> List<Reading> {
  claim every reading in result { reading.is_among(old readings) }
  claim keeps_flawless(old readings, result)

  var cheapest = List<Reading>(), places = Map<u64, List<Size>>()
  for at, reading in take readings {
    // A flawless reading is only ever displaced by another with the same work left.
    invariant keeps_flawless((old readings)[..at], cheapest)

    if reading.cost.is_ruled_out() { continue }

    edit alike = places.get_or_insert(reading.rest.fingerprint(), [])
    place = alike.first_where(place => cheapest[place].is_rival_of(reading)) else {
      alike.push(cheapest.size)
      cheapest.push(reading)
      continue
    }

    edit rival = cheapest[place]
    fit = min(rival.fit, reading.fit)
    if reading.cost < rival.cost { rival = reading }
    rival.fit = fit
  }

  cheapest
}

fn Reading.is_rival_of(self, other: Reading) -> Bool {
  @cost.is_lenient == other.cost.is_lenient and @rest == other.rest
}

// These readings are never dropped, so that an attempt with at most one omission is read exactly.
fn Reading.is_nearly_right(self) -> Bool { @cost.mistakes <= 1 and @cost.strays == 0 }

// A reading that skipped a whole section is costly at first, though it may be the right one, so the
// readings that fit best are kept beside the cheapest.
fn narrow(take readings: List<Reading>) -> List<Reading> {
  claim every reading in result { (old readings).has(reading) }
  claim every reading in old readings {
    if reading.is_nearly_right() { result.has(reading) }
  }

  readings.sort_by(reading => reading.cost)

  var kept = List<Reading>(), others = List<Reading>()
  for at, reading in readings {
    invariant every each in kept { readings.has(each) }
    invariant every each in others { readings.has(each) }
    invariant every earlier in readings[..at] {
      if earlier.is_nearly_right() { kept.has(earlier) }
    }

    if reading.is_nearly_right() or kept.size < kept_readings {
      kept.push(reading)
    } else {
      others.push(reading)
    }
  }

  others.sort_by(reading => reading.fit)
  others.truncate(kept_readings)
  kept + others
}
