// A block that events can interrupt. It's under way from its first step until its last. An event
// suspends the work until its response is finished, along with any earlier steps that it undid.
import ./orders { Lens }
import ./proofs/blocks { has_left, is_uninterrupted, term_of }
import ./proofs/rewriting { are_sound, is_complete, is_sound }
import ./redo { Redo, Turns }
import ./term { Action, Event, Step, Term, Thing, Way }
import ./unfinished { Revisits }

pub type Afterward =
  | resume
  | redo(Redo)  // Only those of its turns that the block has got to are repeated.
  | restart

pub data Interruption { event: Event, response: Term, afterward: Afterward }

// How many turns the step with this id has had, or could be redone for.
pub data Tally { id: Size, turns: Int }

// What the trainer wrote, which doesn't change as the work goes on.
pub data Plan {
  work: Term,
  interruptions: List<Interruption>,
  redoable: List<Tally>,
  things: List<Thing>,  // Those that a redo has a copy for, if they're unfinished.
}

// `event` is none for what inner blocks still owed when this one restarted.
pub data Response { event: Event?, rest: Term }

pub type During {
  pub readonly plan: Frozen<Plan>,
  pub readonly responses: List<Response> = [],  // The latest comes first.
  pub readonly rest: Term,
  is_begun: Bool = false,
  // This counts only the turns that can be redone, in the plan's order, so that nothing else about
  // the past keeps two readings apart. It's empty whenever the work is at its start.
  done: List<Tally> = [],
  // Those of the plan's things that the work has got to, sorted.
  pub readonly begun: List<Thing> = [],
  revisits: Frozen<Revisits>? = none,  // This is only set just before an event, which uses it up.
}

pub fn new(work: Term, take interruptions: List<Interruption>) -> Term {
  var most = Turns(), things = Set<Thing>()
  for interruption in interruptions {
    :redo(again) = interruption.afterward else continue
    for id, turns in redo.most_turns(again.work) { most[id] = max(most.get(id) else 0, turns) }
    things.add_all(again.things())
  }

  redoable = most.map((id, turns) => Tally { id, turns })
  plan = Plan { work, interruptions, redoable, things: things.keys() }
  :during(Frozen.of(During { plan: Frozen.of(plan), rest: work }))
}

pub fn During.interruptions(self) -> [Interruption] { @plan.interruptions }

pub fn During.fingerprint(self) -> u64 {
  var fingerprint = @rest.fingerprint()
  for response in @responses {
    fingerprint = term.mix(fingerprint, response.rest.fingerprint())
  }

  for tally in @done { fingerprint = term.mix(fingerprint, u64(tally.turns)) }
  fingerprint
}

// The block that's under way for the event, and what it does about it.
pub fn interrupted_in(rest: Term, event: Event) -> (Frozen<During>, Interruption)? {
  match rest {
    :in_order(parts) | :interleave(parts) =>
      parts.filter_map(part => interrupted_in(part, event)).first()
    :during(block) if block.is_begun => {
      own = block.interruptions().first_where(each => each.event == event)
        else return interrupted_in(block.rest, event)
      (block, own)
    }
    // Work that's under way has been rewritten into one of those.
    :done | :step(_) | :one_of(_) | :any_order(_) | :repeat(_, _) | :during(_) => none
  }
}

// What's left to do if nothing else interrupts.
pub fn During.uninterrupted(self) -> Term {
  claim every lens: Lens {
    if orders.allows(lens, result, []) { orders.allows(lens, @rest, []) }
  }

  claim if orders.allows(:exact, term_of(self), []) { orders.allows(:exact, result, []) }

  work = term.in_order([@unanswered(), @rest])
  proof rewriting.group_can_end(work, :in_order, [@unanswered(), @rest])
  work
}

pub fn During.responses_due(self) -> Term { term.in_order([@unanswered(), @rest.responses_due()]) }

pub fn During.response_due(self, event: Event) -> Term? {
  @responses.first_where(response => response.event == event)?.rest else @rest.response_due(event)
}

fn During.unanswered(self) -> Term {
  claim if @responses.is_empty() { result is :done }

  term.in_order(@responses.map(response => response.rest))
}

pub fn During.ways_to(self, action: Action) -> List<Way> {
  claim are_sound(term_of(self), action, result) and is_complete(term_of(self), action, result)

  if action is :event(event)
      and @plan.interruptions.first_where(each => each.event == event) is some(interruption) {
    return @ways_to_interrupt(interruption)
  }

  var ways = @ways_in_responses(action)
  inner = @ways_in_work(action)
  spec first = ways.size
  for at, way in inner {
    invariant action is :event(_)
      or not @responses.is_empty()
      or every i in 0..at { is_uninterrupted(self, inner[i], ways[first + i]) }

    ways.push(@way_through(action, way))
  }

  ways
}

// The way through the block, for a way through its work.
fn During.way_through(self, action: Action, way: Way) -> Way {
  proved require is_sound(@rest, action, way.skipped, way.rest)
  claim is_sound(term_of(self), action, result.skipped, result.rest)
  claim action is :event(_) or not @responses.is_empty() or is_uninterrupted(self, way, result)

  if action is :event(_) and way.skipped.is_empty() {
    // An inner block is still under way while this one is suspended.
    Way { rest: During { ..self, rest: way.rest }.as_term() }
  } else {
    passed = if action is :step(step) { way.skipped + [step] } else { way.skipped }
    skipped = @unanswered().shortest_finish() + way.skipped
    Way { skipped, rest: @advanced(passed, way.rest).as_term() }
  }
}

// A way past a choice skips just one of its alternatives, but here it can matter which, since that
// decides what has to be redone. So if a single step was forgotten, each that it could be is tried.
fn During.ways_in_work(self, action: Action) -> List<Way> {
  claim are_sound(@rest, action, result) and is_complete(@rest, action, result)

  var ways = @rest.ways_to(action)
  if @plan.redoable.is_empty() or not ways.any(way => way.skipped.size == 1) { return ways }

  for step in @rest.next_steps() {
    for way in @rest.ways_forgetting(step, action) { ways.push_unique(way) }
  }

  ways
}

fn During.ways_in_responses(self, action: Action) -> List<Way> {
  claim are_sound(term_of(self), action, result)

  var ways = List<Way>(), skipped = List<Step>()
  for at, response in @responses {
    invariant are_sound(term_of(self), action, ways)

    for way in response.rest.ways_to(action) {
      responses = [Response { ..response, rest: way.rest }] + @responses[at + 1..]
      ways.push(Way {
        skipped: skipped + way.skipped,
        rest: During { ..self, responses }.as_term(),
      })
    }

    skipped.append(response.rest.shortest_finish())
  }

  ways
}

fn During.ways_to_interrupt(self, interruption: Interruption) -> List<Way> {
  spec action = Action.event(interruption.event)
  claim are_sound(term_of(self), action, result)

  var ways = List<Way>()
  if @is_begun {
    ways.push(Way { rest: @interrupted(interruption).as_term() })
  }

  if not @unanswered().can_end() { return ways }

  // The trainee may have forgotten a step just before the event. That can't wait to be noticed
  // later, since it decides whether the block had begun, and what has to be redone.
  for step in @rest.next_steps() {
    for between in @rest.after(:step(step)) {
      invariant are_sound(term_of(self), action, ways)

      if between is :done { continue }

      next = @advanced([step], between).interrupted(interruption)
      spec left = next.rest
      rest = next.as_term()
      proof {
        rewriting.sound_forgetting(@rest, step, between, action, between)
        blocks.sound_in_work(self, action, [step], left, rest)
      }

      ways.push(Way { skipped: [step], rest })
    }
  }

  ways
}

// The block once its responses are over, and the work has got past these steps.
fn During.advanced(self, passed: [Step], take rest: Term) -> During {
  var done = if @done.is_empty() {
    @plan.redoable.map(most => Tally { ..most, turns: 0 })
  } else {
    @done
  }

  for at, edit tally in done {
    most = @plan.redoable[at].turns
    if tally.turns == most or turns_in(passed, tally.id) == 0 { continue }

    tally.turns = min(max(tally.turns + @own_turns(passed, rest, tally.id), 1), most)
  }

  var begun = @begun
  for step in passed {
    thing = step.thing else continue
    if not begun.has(thing) and @plan.things.has(thing) and @own_turns(passed, rest, step.id) > 0 {
      begun.insert(begun.partition_point(other => other < thing), thing)
    }
  }

  During { plan: @plan, rest, is_begun: true, done, begun, revisits: @revisits }
}

// What an inner block has had redone is no new turn of the work.
fn During.own_turns(self, passed: [Step], rest: Term, id: Size) -> Int {
  redone = turns_in(@rest.responses_due().shortest_finish(), id)
    - turns_in(rest.responses_due().shortest_finish(), id)
  max(turns_in(passed, id) - max(redone, 0), 0)
}

fn turns_in(steps: [Step], id: Size) -> Int { steps.count(step => step.id == id) }

// The things that the block's redo for the event has a copy for.
pub fn During.things_redone(self, event: Event) -> Set<Thing> {
  own = @interruptions().first_where(each => each.event == event) else return Set()
  if own.afterward is :redo(again) { again.things() } else { Set() }
}

// The response and any redo that the event would call for, if these things were unfinished.
pub fn During.answer(self, interruption: Interruption, open: Set<Thing>) -> Term {
  :redo(again) = interruption.afterward else return interruption.response
  var done = Map.of(@done, tally => (tally.id, tally.turns)), things = copy open
  if @revisits is some(more) {
    things.extend(more.things)
    for most in more.most_turns {
      if edit done.get(most.id) is some(turns) { turns = min(turns, most.turns) }
    }
  }

  term.in_order([interruption.response, redo.due(again.for_things(things), done)])
}

// A change to the block that's under way for an event, which leaves its work as it was.
pub type BlockChange =
  | drop_response                    // The agenda takes over its response to the event.
  | note_revisits(Frozen<Revisits>)  // The event is about to find these things unfinished.

// The event's block may be this one, or be inside it.
pub fn During.changed(self, event: Event, change: BlockChange) -> Term {
  claim is_sound(term_of(self), :event(event), [], result)

  match change {
    :drop_response => {
      var next = During { ..self, rest: @rest.changed(event, change) }
      next.responses.retain(response => response.event != event)
      next.as_term()
    }
    :note_revisits(revisits) => if @is_begun and @interruptions().any(each => each.event == event) {
      During { ..self, revisits }.as_term()
    } else if interrupted_in(@rest, event) is none {
      :during(Frozen.of(self))
    } else {
      During { ..self, rest: @rest.changed(event, change) }.as_term()
    }
  }
}

// The block under way again after its last step, for an event that finds the things unfinished. Its
// work is an empty sequence, since a block with none at all has ended.
pub fn During.reopened(self, things: Revisits) -> Term {
  During {
    plan: @plan,
    rest: :in_order(Frozen.of([])),
    is_begun: true,
    done: @plan.redoable,
    begun: things.things.sorted(),
    revisits: Frozen.of(things),
  }.as_term()
}

// An event that comes again before its response is finished begins that response anew.
fn During.interrupted(self, interruption: Interruption) -> During {
  claim result.plan == @plan and (result.rest == @rest or result.rest == @plan.work)

  var next = self
  if interruption.afterward is :restart {
    next.responses.push(Response { event: none, rest: @rest.responses_due() })
    next.rest = @plan.work
    next.done.clear()
    next.begun.clear()
  }

  response = @answer(interruption, unfinished.still_open(self, interruption))
  next.revisits = none
  next.responses.retain(earlier => earlier.event != interruption.event)
  next.responses.insert(0, Response { event: interruption.event, rest: response })
  next
}

fn During.as_term(take self) -> Term {
  claim has_left(result, old self, (old self).rest)
  claim if (old self).responses.is_empty() and result is :during(block) {
    block.responses.is_empty()
  }

  @responses.retain(response => response.rest is not :done)
  if @rest is :done { :done } else { :during(Frozen.of(self)) }
}
