// Follows an attempt one action at a time. A reading is one way to interpret the actions so far.
// Each action splits it: the action is taken at each place that it could be, skipping any steps in
// front of it, or is set aside as a stray. Later actions decide which reading fits best.
import ./agenda { Agenda, Move }
import ./procedure { Procedure }
import ./term { Action, Event, Step, Term }

// Readings with several mistakes multiply quickly, so only this many of the best are kept.
const kept_readings = 100

// What a reading makes of one action.
pub type Entry =
  | taken(Action, skipped: List<Step>)
  | stray(Step, place: Term)  // `place` is what was left to do at the time.
  | ignored(Event)            // It interrupted nothing, so its response was optional.
  | unknown(Text)

// The reading that fits a finished attempt best, with an entry for each action.
pub data Account { work: Term, entries: List<Entry>, unfinished: List<Step> }

// The steps that were passed over just before the action at `at`, or after the last action.
pub fn Account.skipped_before(self, at: Size) -> [Step] {
  require at <= @entries.size

  if at == @entries.size { return @unfinished }
  if @entries[at] is :taken(_, skipped) { skipped } else { [] }
}

// Every action was in its place, and nothing was left out.
pub spec fn Account.is_flawless(self) -> Bool {
  @unfinished.is_empty() and every entry in @entries { entry is :taken(_, []) | :ignored(_) }
}

pub fn steps_taken_in(entries: [Entry]) -> List<Step> {
  entries.filter_map(entry => if entry is :taken(:step(step), _) { some(step) } else { none })
}

// Costs are compared field by field, so each field only breaks the ties of those above it.
data Cost {
  mistakes: Int = 0,  // This counts skipped steps and strays.
  strays: Int = 0,
  is_lenient: Bool = false,  // It has a forgotten step put an event outside the leaders' block.
  skipped_critical: Int = 0,
  oddness: Int = 0,
  skipped_marks: Int = 0,
}

Cost is Ordered

// Readings share the entries that they have in common.
type Trail = start | entry(Entry, earlier: Frozen<Trail>)

type Reading {
  rest: Agenda,
  cost: Cost = Cost {},
  lapses: Int = 0,  // This is like `mistakes`, but steps that were skipped together count once.
  early: Step? = none,  // The latest premature step, until the reading reaches its place.
  has_caught_up: Bool = false,  // The latest action skipped nothing but that step.
  trail: Frozen<Trail> = Frozen.of(:start),
}

pub type Attempt { work: Term, redoable: Set<Step>, readings: List<Reading> }

pub fn Attempt.new(work: Term) -> Attempt {
  Attempt {
    work,
    redoable: Set.of(work.redoable()),
    readings: [Reading { rest: Agenda.new(work) }],
  }
}

pub fn Attempt.do_named(edit self, written: Procedure, name: Str) {
  match written.action_named(name) {
    some(:step(step)) => @do_step(step)
    some(:event(event)) => @do_event(event)
    none => @do_unknown(name)
  }
}

fn Attempt.do_step(edit self, step: Step) {
  var next = List<Reading>()
  for reading in @readings {
    var moves = reading.rest.moves_to(:step(step))
    if reading.cost.mistakes == 0 {
      moves.append(reading.rest.moves_forgetting(@redoable, :step(step)))
    }

    for move in moves { next.push(reading.taking(:step(step), move)) }
    next.push(reading.setting_aside(step, moves))
  }

  @readings = narrow(merge(next))
}

// Calling the block's first steps strays can be cheaper than owning up to a long response that was
// ignored. So if a leading reading is interrupted, only another leader without strays may ignore
// the event, and none may trade its critical steps for an easier block's response. One that has
// just a forgotten step may differ, but as a lenient reading.
fn Attempt.do_event(edit self, event: Event) {
  fewest = @leader().lapses
  demands = @readings
    .filter(reading => reading.leads(fewest))
    .flat_map(leader => leader.rest.demands_of(event))
  is_binding = not demands.is_empty()
  is_demanding = is_binding and demands.all(steps => not steps.is_empty())
  response = @work.any_response_to(event)

  var next = List<Reading>()
  for edit reading in @readings {
    // A reading that has fallen behind would otherwise pile up offers, and never merge again.
    if reading.lapses > fewest and not reading.is_nearly_right() {
      reading.rest = reading.rest.declining(event)
    }

    for move in reading.rest.moves_to(:event(event)) {
      var taken = reading.taking(:event(event), move)
      if is_demanding {
        owed = move.rest.owed_to(event)
        if not demands.any(steps => owed.has_all(steps)) { taken.cost.is_lenient = true }
      }

      next.push(taken)
    }

    if reading.rest.is_interrupted_by(event) {
      if reading.cost.mistakes > 0 { continue }
      for move in reading.rest.moves_out(event) {
        next.push(reading.leniently(event, response, move))
      }
    } else if not is_binding or (reading.lapses <= fewest and reading.cost.strays == 0) {
      next.push(reading.offering(event, response))
    } else if reading.is_nearly_right() {
      next.push(reading.leniently(event, response, Move { skipped: [], rest: reading.rest }))
    }
  }

  @readings = narrow(merge(next))
}

// Every reading agrees about an action that the procedure doesn't name, so it changes no cost.
fn Attempt.do_unknown(edit self, name: Str) {
  for edit reading in @readings { reading.record(:unknown(name)) }
}

// What's left to do, in each of the readings that fit best so far.
pub fn Attempt.open_work(self) -> List<Term> {
  fewest = @leader().lapses
  var open = Set<Term>()
  for reading in @readings {
    if not reading.leads(fewest) { continue }

    rest = reading.rest.as_term()
    open.add(rest)

    // A premature step has been counted already, so the trainee may do it again or move on.
    if reading.early is some(step) { open.extend(rest.after(:step(step))) }
  }

  open.keys()
}

// What the latest action looks like for now, though later ones may change that.
pub fn Attempt.latest_entry(self) -> Entry? {
  leader = @leader()
  :entry(entry, _) = leader.trail.value else return none
  if leader.has_caught_up and entry is :taken(action, _) { :taken(action, []) } else { entry }
}

// Going by lapses lets the advice catch up at once with a trainee who skipped a whole section.
fn Attempt.leader(self) -> read Reading {
  @readings.min_by(reading => (reading.cost.is_lenient, reading.lapses, reading.cost))
    else panic("there's always a reading")
}

fn Reading.leads(self, fewest: Int) -> Bool { @lapses == fewest and not @cost.is_lenient }

// Ends the attempt here.
pub fn Attempt.account(self) -> Account {
  best = @readings.min_by(reading => {
    cost = reading.cost.skipping(reading.unfinished())
    (cost.is_ruled_out(), cost)
  }) else panic("there's always a reading")

  Account { work: @work, entries: best.entries(), unfinished: best.unfinished() }
}

fn Cost.skipping(self, steps: [Step]) -> Cost {
  Cost {
    ..self,
    mistakes: @mistakes + steps.size,
    skipped_critical: @skipped_critical + steps.count(step => step.is_critical),
    skipped_marks: @skipped_marks + steps.sum(step => step.marks),
  }
}

// Leniency is only for an attempt with one omission. With more mistakes it could hide a missed
// redo, by calling the block's last step late.
fn Cost.is_ruled_out(self) -> Bool { @is_lenient and (@mistakes > 1 or @strays > 0) }

fn Reading.unfinished(self) -> List<Step> { @rest.as_term().shortest_finish() }

fn Reading.taking(self, action: Action, move: Move) -> Reading {
  var next = Reading { ..self, rest: move.rest, cost: @cost.skipping(move.skipped) }
  next.record(:taken(action, move.skipped))
  if @early is some(step) and (action == :step(step) or move.skipped.has(step)) {
    next.early = none
    next.has_caught_up = move.skipped == [step]
  }

  if not move.skipped.is_empty() and not next.has_caught_up { next.lapses += 1 }
  next
}

fn Reading.setting_aside(self, step: Step, moves: [Move]) -> Reading {
  var next = self
  next.cost.mistakes += 1
  next.cost.strays += 1
  next.cost.oddness += oddness_of_stray(moves)
  next.lapses += 1
  if not moves.is_empty() and moves.all(move => not move.skipped.is_empty()) { next.early = step }
  next.record(:stray(step, @rest.as_term()))
  next
}

fn Reading.offering(self, event: Event, response: Term) -> Reading {
  var next = Reading { ..self, rest: @rest.offering(event, response) }
  next.record(:ignored(event))
  next
}

// Nothing is redone or restarted. But the actions alone put the event inside a block, so it can't
// be ignored.
fn Reading.leniently(self, event: Event, response: Term, move: Move) -> Reading {
  var next = @taking(:event(event), Move { ..move, rest: move.rest.demanding(event, response) })
  next.cost.is_lenient = true
  next
}

// When two steps are swapped, this calls the first premature and not the second late. When a step
// is done twice, it makes the second the stray.
fn oddness_of_stray(moves: [Move]) -> Int {
  if moves.is_empty() { 1 } else if moves.any(move => move.skipped.is_empty()) { 2 } else { 0 }
}

fn Reading.record(edit self, take entry: Entry) {
  @trail = Frozen.of(:entry(entry, @trail))
  @has_caught_up = false
}

fn Reading.entries(self) -> List<Entry> {
  var entries = List<Entry>(), trail = @trail
  while trail.value is :entry(entry, earlier) {
    entries.push(entry)
    trail = earlier
  }

  entries.reversed()
}

// Readings that have the same work left have the same future, so only the cheapest can win. A
// lenient one may yet be ruled out, so it displaces no other.
fn merge(take readings: List<Reading>) -> List<Reading> {
  var cheapest = Map<(Agenda, Bool), Reading>()
  for reading in take readings {
    if reading.cost.is_ruled_out() { continue }

    edit rival = cheapest.get_or_insert((reading.rest, reading.cost.is_lenient), reading)
    if reading.cost < rival.cost { rival = reading }
  }

  cheapest.values()
}

// These readings are never dropped, so that an attempt with at most one omission is read exactly.
fn Reading.is_nearly_right(self) -> Bool { @cost.mistakes <= 1 and @cost.strays == 0 }

// A reading that skipped a whole section is costly at first, though it may be the right one, so the
// readings with the fewest lapses are kept beside the cheapest.
fn narrow(take readings: List<Reading>) -> List<Reading> {
  claim every reading in old readings {
    if reading.is_nearly_right() { result.has(reading) }
  }

  readings.sort_by(reading => reading.cost)

  var kept = List<Reading>(), others = List<Reading>()
  for at, reading in readings {
    invariant every earlier in readings[..at] {
      if earlier.is_nearly_right() { kept.has(earlier) }
    }

    if reading.is_nearly_right() or kept.size < kept_readings {
      kept.push(reading)
    } else {
      others.push(reading)
    }
  }

  others.sort_by(reading => reading.lapses)
  others.truncate(kept_readings)
  kept + others
}
