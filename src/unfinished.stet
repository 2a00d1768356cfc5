// Decides which things an event finds unfinished, for a redo that says `for each unfinished`.
//
// - A thing is *open* if the block has begun it, and still needs a step for it.
// - An open thing is *abandoned* if the trainee never goes back to it. It may have been finished,
//   with its last step forgotten, so its redo can be excused.
// - A thing is *revisited* if the trainee moved on from it before the event, and goes back to it
//   afterward. It was unfinished too, though the work that's still to do doesn't show it.
import ./during { During, Interruption, Tally }
import ./orders
import ./procedure { Procedure }
import ./proofs/reopening
import ./proofs/rewriting { is_sound }
import ./term { Action, Event, Step, Term, Thing, Way }
import ./trail { Entry, Trail, entries_of, latest_step_of }

// The open things that the interruption's redo has a copy for.
pub fn still_open(block: During, interruption: Interruption) -> Set<Thing> {
  // The work has got to each of them, and can't end without another step for it.
  claim every thing in result {
    block.begun.has(thing) and orders.needs_thing(block.rest, thing)
  }

  if block.begun.is_empty() { return Set() }

  :redo(again) = interruption.afterward else return Set()
  again.things().intersection(Set.of(block.begun)).intersection(block.rest.things_needed())
}

// The steps that the trainee goes on to do, which show what's abandoned and what's revisited.
pub type ToCome {
  times: Map<Step, Size> = Map(),  // When each is next done.
  again: List<Size?>,              // For each action, when its step is done after that.
}

// It's none if nothing in the procedure depends on it.
pub fn ToCome.of(written: Procedure, names: [Text]) -> ToCome? {
  if not written.work.redoes_unfinished() { return none }

  var to_come = ToCome { again: List.filled(names.size, none) }
  for at, name in reverse names {
    some(:step(step)) = written.action_named(name) else continue
    to_come.again[at] = to_come.times.get(step)
    to_come.times[step] = at
  }

  to_come
}

// Moves past the action at `at`. It has to be given each one in order.
pub fn ToCome.pass(edit self, action: Action?, at: Size) {
  some(:step(step)) = action else return
  if @again[at] is some(later) { @times[step] = later } else { _ = @times.swap_remove(step) }
}

// What the leading readings make of the things when an event comes. Every reading is held to that.
// Otherwise one could save itself a long redo by calling a thing's last step late, or excuse work
// on a finished thing by calling that step premature.
pub type Findings {
  event: Event,
  revisited: List<Thing>,
  surely: Set<Thing> = Set(),  // These are unfinished in all of the leading readings,
  perhaps: Set<Thing>,         // and these in some.
  abandoned: Set<Thing> = Set(),
  pub readonly excused: Set<Step> = Set(),  // The steps that are only redone for those.
}

// `leaders` has the work that's left in each leading reading. `to_come` is none if the later
// actions aren't known yet.
pub fn Findings.new(
  leaders: [Term],
  event: Event,
  revisited: [Thing],
  to_come: ToCome?,
) -> Findings {
  var findings = Findings { event, revisited, perhaps: Set.of(revisited) }
  findings.surely = findings.unfinished_in(leaders[0])
  for work in leaders {
    things = findings.unfinished_in(work)
    findings.surely.retain_all(things)
    findings.perhaps.add_all(things)
    if not things.is_empty() and to_come is some(steps) {
      findings.add_abandoned(work, things, steps)
    }
  }

  findings
}

fn Findings.add_abandoned(edit self, work: Term, things: Set<Thing>, to_come: ToCome) {
  (block, interruption) = during.interrupted_in(work, @event) else panic("it has unfinished things")
  continued =
    block.plan.work.steps().filter(step => to_come.times.has(step)).filter_map(step => step.thing)
  abandoned = things.difference(Set.of(continued))
  if abandoned.is_empty() { return }

  @abandoned.add_all(abandoned)
  owed = Set.of(block.answer(interruption, things.difference(abandoned)).steps())
  @excused.extend(block.answer(interruption, things).steps().filter(step => not owed.has(step)))
}

// Whether a reading agrees with them, if the event takes its work from `before` to `after`. Where
// the leaders differ it may go with either, but not change sides by forgetting a step now.
// Nor may it begin a revisited thing by forgetting a step now.
pub fn Findings.allow(self, before: Term, after: Term) -> Bool {
  own = @unfinished_in(before)
  if @revisited.any(thing => @surely.has(thing) and not own.has(thing)) { return false }

  owed = @surely.union(@perhaps.intersection(own))
  (block, interruption) = during.interrupted_in(after, @event) else return owed.is_empty()
  things = @unfinished(block.value, interruption)
  @perhaps.has_all(things)
    and owed.difference(things).all(thing => @abandoned.has(thing) and block.begun.has(thing))
}

// Skips the last step of each thing that the trainee abandons, if that's all it lacks. The block
// has to go on after it.
pub fn Findings.way_abandoning(self, work: Term) -> Way {
  claim every event: Event { is_sound(work, :event(event), result.skipped, result.rest) }

  var way = Way { rest: work }
  for thing in @abandoned {
    (step, rest) = @last_step(way.rest, thing) else continue
    way = Way { skipped: way.skipped + [step], rest }
  }

  way
}

// The kindest step that would finish the thing now, and the work after it.
fn Findings.last_step(self, work: Term, thing: Thing) -> (Step, Term)? {
  claim if result is some((step, rest)) { is_sound(work, :step(step), [], rest) }

  if not @unfinished_in(work).has(thing) { return none }

  steps = work.next_steps().keys().filter(step => step.thing == thing)
  for step in steps.sorted_by(step => (step.is_critical, step.marks)) {
    for rest in work.after(:step(step)) {
      (block, interruption) = during.interrupted_in(rest, @event) else continue
      if not still_open(block.value, interruption).has(thing) { return (step, rest) }
    }
  }

  none
}

// What the event would call for if no thing was unfinished. It's none unless some thing is.
pub fn answer_without_things(work: Term, event: Event) -> Term? {
  (block, interruption) = try during.interrupted_in(work, event)
  if still_open(block.value, interruption).is_empty() {
    none
  } else {
    block.answer(interruption, Set())
  }
}

fn Findings.unfinished_in(self, work: Term) -> Set<Thing> {
  (block, interruption) = during.interrupted_in(work, @event) else return Set()
  @unfinished(block.value, interruption)
}

fn Findings.unfinished(self, block: During, interruption: Interruption) -> Set<Thing> {
  still_open(block, interruption).union(Set.of(@revisited.filter(thing => block.begun.has(thing))))
}

// The things that the trainee goes back to after an event.
pub data Revisits {
  things: List<Thing> = [],
  most_turns: List<Tally> = [],  // A step that was left undone is redone no more than it was done.
  // If the event's block had no other work left, this is its place among those that name the event.
  ended: Size? = none,
}

// One of the readings that fit best so far. Its `mistakes` count its skipped steps and its strays.
pub data Leader { rest: Term, trail: Frozen<Trail>, mistakes: Int, strays: Int }

// The things that any of the leaders finds revisited. It's none if there are none.
pub fn Revisits.of(written: Term, leaders: [Leader], event: Event, to_come: ToCome) -> Revisits? {
  var found = Revisits {}
  for leader in leaders {
    Leader { rest, trail, mistakes, strays } = leader
    if mistakes == 0 { continue }

    // A skip into the next round fits as well, but passes things that the trainee never left.
    if leaders.any(other => other.strays <= strays and other.mistakes < mistakes) { continue }

    host = Host.of(written, rest, event, latest_step_of(trail) else continue) else continue
    if mistakes > strays {
      for thing in host.gone_back_to(rest, event, to_come) {
        found.add_if_part_done(host, entries_of(trail), thing)
      }
    }

    if strays > 0 {
      for thing, done in only_strayed_into(trail) {
        if host.is_gone_on_with(event, thing, done, to_come) { found.things.push_unique(thing) }
      }
    }
  }

  if found.things.is_empty() { none } else { found }
}

// The block that an event may find things unfinished in. `ended` is as in `Revisits`.
data Host { block: Frozen<During>, ended: Size? = none }

// A thing that was left keeps its block under way, until the trainee does a step after the block.
// `latest` is the last that they did in its turn.
fn Host.of(written: Term, rest: Term, event: Event, latest: Step) -> Host? {
  if during.interrupted_in(rest, event) is some((block, _)) { return Host { block } }

  blocks = blocks_for(written, event)
  at = try blocks.find_where(block => block.plan.work.steps().has(latest))
  Host { block: blocks[at], ended: at }
}

// The blocks that name the event and redo unfinished things, in the order that they're written.
fn blocks_for(work: Term, event: Event) -> List<Frozen<During>> {
  match work {
    :done | :step(_) => []
    :in_order(parts) | :one_of(parts) | :any_order(parts) | :interleave(parts) =>
      parts.flat_map(part => blocks_for(part, event))
    :repeat(body, _) => blocks_for(body.value, event)
    :during(block) => if block.things_redone(event).is_empty() {
      blocks_for(block.plan.work, event)
    } else {
      [block]
    }
  }
}

// The things that the block has got past, but that have a step to come which `rest` has no place
// for by then.
fn Host.gone_back_to(self, rest: Term, event: Event, to_come: ToCome) -> Set<Thing> {
  var passed = @block.things_redone(event), found = Set<Thing>()
  if passed.is_empty() { return found }

  if @ended is none {
    needed = @block.rest.things_needed()
    passed.retain(thing => @block.begun.has(thing) and not needed.has(thing))
  }

  for step in @block.plan.work.steps() {
    (some(thing), some(at)) = (step.thing, to_come.times.get(step)) else continue
    if not passed.has(thing) or found.has(thing) { continue }

    ways = rest.ways_to(:step(step))
    if ways.all(way => way.skipped.any(other => (to_come.times.get(other) else 0) > at)) {
      found.add(thing)
    }
  }

  found
}

// Adds the thing if a reading with these entries has the trainee begin it and not finish it.
fn Revisits.add_if_part_done(edit self, host: Host, entries: [Entry], thing: Thing) {
  work = host.block.plan.work
  done = entries.filter_map(step_done_in)
  last = done.last_where(step => step.thing == thing) else return
  owing = steps_owing(work, entries, thing)

  // If the last step done comes after those, it was in an earlier round, and this one wasn't begun.
  if owing.is_empty() or owing.any(step => comes_before(work, step, last)) { return }

  @things.push_unique(thing)
  var counted = owing.map(step => step.id)
  if host.ended is not none {
    @ended = host.ended
    counted = host.block.plan.redoable.map(tally => tally.id)
  }

  for id in counted {
    is_ahead = owing.any(step => step.id == id and comes_before(work, last, step))
    turns = if is_ahead { 0 } else { done.count(step => step.id == id) }
    @most_turns.push_unique(Tally { id, turns })
  }
}

// The strays for each thing that the reading has taken no step for.
fn only_strayed_into(latest: Frozen<Trail>) -> Map<Thing, List<Step>> {
  var strays = Map<Thing, List<Step>>(), taken = Set<Thing>(), trail = latest
  while trail.value is :entry(entry, earlier) {
    if entry is :stray(step, _) and step.thing is some(thing) {
      strays.get_or_insert(thing, []).push_unique(step)
    }

    if entry is :taken(:step(step), _) and step.thing is some(thing) { taken.add(thing) }
    trail = earlier
  }

  strays.retain((thing, _) => not taken.has(thing))
  strays
}

// A reading that sets aside all that was `done` for a thing has the trainee begin it and leave it
// too. This says whether they go on to a step of it that's beyond those.
fn Host.is_gone_on_with(self, event: Event, thing: Thing, done: [Step], to_come: ToCome) -> Bool {
  work = @block.plan.work
  @ended is none
    and @block.things_redone(event).has(thing)
    and not @block.begun.has(thing)
    and work.steps().any(
      step => step.thing == thing
        and to_come.times.has(step)
        and not done.any(other => other == step or comes_before(work, step, other))
    )
}

fn step_done_in(entry: Entry) -> Step? {
  match entry {
    :taken(:step(step), _) | :stray(step, _) => step
    :taken(:event(_), _) | :ignored(_) | :unknown(_) => none
  }
}

fn comes_before(work: Term, first: Step, second: Step) -> Bool {
  work.work_before(second).all(front => front.steps().has(first))
}

// The thing's steps that were skipped and not made up. One that came before a step that was then
// done was only forgotten, and doesn't keep the thing unfinished.
fn steps_owing(work: Term, entries: [Entry], thing: Thing) -> List<Step> {
  var skips = Map<Step, Int>()
  for entry in entries {
    if entry is :taken(_, skipped) {
      for step in skipped {
        if step.thing == thing { skips.increment(step) }
      }
    }

    done = step_done_in(entry) else continue
    if done.thing != thing { continue }

    skips[done] = if entry is :stray(_, _) { (skips.get(done) else 0) - 1 } else { 0 }
    for step, edit count in skips {
      if count > 0 and comes_before(work, step, done) { count = 0 }
    }
  }

  skips.filter_map((step, count) => if count > 0 { some(step) } else { none })
}

// The work that's left, with the event's block told about the things, and under way again if it
// had ended.
pub fn Revisits.applied_to(self, written: Term, rest: Term, event: Event) -> Term {
  claim reopening.keeps_work(rest, result)

  if @ended is some(at) and during.interrupted_in(rest, event) is none {
    block = blocks_for(written, event)[at].reopened(self)
    spec front = block
    work = term.in_order([block, rest])
    proof reopening.work_in_front_keeps_work(front, rest, work)
    return work
  }

  work = rest.changed(event, :note_revisits(Frozen.of(self)))

  // Telling a block about the things changes none of its work.
  proof reopening.sound_keeps_work(rest, event, work)
  work
}
