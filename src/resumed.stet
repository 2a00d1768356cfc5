// A trainee may leave a thing unfinished and move on, so that a reading skips its last steps. If
// they go back to it after an event, it was unfinished then, though the work that's left doesn't
// show it.
import ./during { During, Tally }
import ./proofs/reopening
import ./term { Event, Step, Term, Thing }
import ./trail { Entry }

// When the trainee next does each step, for those that they go on to do.
pub type ToCome = Map<Step, Size>

// The things that the trainee goes back to after an event.
pub data Resumed {
  things: List<Thing> = [],
  most_turns: List<Tally> = [],  // A step that was left undone is redone no more than it was done.
  // If the event's block had no other work left, this is its place among those that name the event.
  ended: Size? = none,
}

// The block that an event may find things unfinished in. `ended` is as above.
pub data Host { block: Frozen<During>, ended: Size? = none }

// A thing that was left keeps its block under way, until the trainee does a step after the block.
// `latest` is the last that they did in its turn.
pub fn Host.of(written: Term, rest: Term, event: Event, latest: Step) -> Host? {
  if during.interrupted_in(rest, event) is some((block, _)) { return Host { block } }

  blocks = blocks_for(written, event)
  at = try blocks.find_where(block => block.plan.work.steps().has(latest))
  Host { block: blocks[at], ended: at }
}

// The blocks that name the event and redo unfinished things, in the order that they're written.
fn blocks_for(work: Term, event: Event) -> List<Frozen<During>> {
  match work {
    :done | :step(_) => []
    :in_order(parts) | :one_of(parts) | :any_order(parts) | :interleave(parts) =>
      parts.flat_map(part => blocks_for(part, event))
    :repeat(body, _) => blocks_for(body.value, event)
    :during(block) => if block.things_redone(event).is_empty() {
      blocks_for(block.plan.work, event)
    } else {
      [block]
    }
  }
}

// The things that the block has got past, but that have a step to come which `rest` has no place
// for by then.
pub fn Host.gone_back_to(self, rest: Term, event: Event, to_come: ToCome) -> Set<Thing> {
  var passed = @block.things_redone(event), found = Set<Thing>()
  if passed.is_empty() { return found }

  if @ended is none {
    needed = @block.rest.things_needed()
    passed.retain(thing => @block.has_begun(thing) and not needed.has(thing))
  }

  for step in @block.plan.work.steps() {
    (some(thing), some(at)) = (step.thing, to_come.get(step)) else continue
    if not passed.has(thing) or found.has(thing) { continue }

    ways = rest.ways_to(:step(step))
    if ways.all(way => way.skipped.any(other => (to_come.get(other) else 0) > at)) {
      found.add(thing)
    }
  }

  found
}

// Adds the thing if a reading with these entries has the trainee begin it and leave it.
pub fn Resumed.add_if_left(edit self, host: Host, entries: [Entry], thing: Thing) {
  work = host.block.plan.work
  done = entries.filter_map(step_done_in)
  last = done.last_where(step => step.thing == thing) else return
  left = steps_left(work, entries, thing)

  // If the last step done comes after those, it was in an earlier round, and this one wasn't begun.
  if left.is_empty() or left.any(step => comes_before(work, step, last)) { return }

  @things.push_unique(thing)
  var counted = left.map(step => step.id)
  if host.ended is not none {
    @ended = host.ended
    counted = host.block.plan.redoable.map(tally => tally.id)
  }

  for id in counted {
    is_ahead = left.any(step => step.id == id and comes_before(work, last, step))
    turns = if is_ahead { 0 } else { done.count(step => step.id == id) }
    @most_turns.push_unique(Tally { id, turns })
  }
}

// A reading that sets aside all that was `done` for a thing has the trainee begin it and leave it
// too. This says whether they go on to a step of it that's beyond those.
pub fn Host.is_gone_on_with(
  self,
  event: Event,
  thing: Thing,
  done: [Step],
  to_come: ToCome,
) -> Bool {
  work = @block.plan.work
  @ended is none
    and @block.things_redone(event).has(thing)
    and not @block.has_begun(thing)
    and work.steps().any(
      step => step.thing == thing
        and to_come.has(step)
        and not done.any(other => other == step or comes_before(work, step, other))
    )
}

fn step_done_in(entry: Entry) -> Step? {
  match entry {
    :taken(:step(step), _) | :stray(step, _) => step
    :taken(:event(_), _) | :ignored(_) | :unknown(_) => none
  }
}

fn comes_before(work: Term, first: Step, second: Step) -> Bool {
  work.work_before(second).all(front => front.steps().has(first))
}

// The thing's steps that were skipped and not made up. One that came before a step that was then
// done was only forgotten, and doesn't keep the thing unfinished.
fn steps_left(work: Term, entries: [Entry], thing: Thing) -> List<Step> {
  var skips = Map<Step, Int>()
  for entry in entries {
    if entry is :taken(_, skipped) {
      for step in skipped {
        if step.thing == thing { skips.increment(step) }
      }
    }

    done = step_done_in(entry) else continue
    if done.thing != thing { continue }

    skips[done] = if entry is :stray(_, _) { (skips.get(done) else 0) - 1 } else { 0 }
    for step, edit count in skips {
      if count > 0 and comes_before(work, step, done) { count = 0 }
    }
  }

  skips.filter_map((step, count) => if count > 0 { some(step) } else { none })
}

// The work that's left, with the event's block told about the things, and under way again if it
// had ended.
pub fn Resumed.applied_to(self, written: Term, rest: Term, event: Event) -> Term {
  claim reopening.keeps_work(rest, result)

  if @ended is some(at) and during.interrupted_in(rest, event) is none {
    block = blocks_for(written, event)[at].reopened(self)
    spec front = block
    work = term.in_order([block, rest])
    proof reopening.work_in_front_keeps_work(front, rest, work)
    return work
  }

  work = rest.resuming(event, self)

  // Telling a block about the things changes none of its work.
  proof reopening.sound_keeps_work(rest, event, work)
  work
}
