// A term says what may still be done. A whole procedure is a term, and doing a step rewrites it
// into the terms that may follow: one for each place in the procedure that the step could be.
import ./during { BlockChange, During }
import ./orders { Lens, allows }
import ./proofs/copies
import ./proofs/grouping { is_group }
import ./proofs/rewriting { are_placed, are_sound, block_of, finishes, is_complete, is_sound }

pub type Marks = Int where 1 <= it <= 1000

// One item of a list, such as the front wheel. Things are numbered across all of the lists.
pub type Thing = u16

// An `id` is a position among the procedure's declarations. `site` is 0, except in a layout, where
// it tells apart the places that name the step.
pub data Step {
  id: Size,
  marks: Marks = 1,
  is_critical: Bool = false,
  site: u16 = 0,
  thing: Thing? = none,
}

pub data Event { id: Size }

// A trainee does steps. Events happen to the trainee, so they can't be missed or be mistakes.
pub type Action = step(Step) | event(Event)

// `most` is none if there's no upper limit.
pub data Rounds { least: Size, most: Size? }
  where most is none or (most is some(limit) and least <= limit)

// Rewriting shares the parts that it leaves alone.
pub type Parts = Frozen<List<Term>>

pub type Term =
  | done
  | step(Step)
  | in_order(Parts)
  | one_of(Parts)
  | any_order(Parts)   // Each part is finished before the next begins.
  | interleave(Parts)  // The parts' steps may be mixed.
  | repeat(Frozen<Term>, Rounds)
  | during(Frozen<During>)

// The blocks that need all of their parts.
pub type Kind = in_order | any_order | interleave

// These constructors drop finished parts, so that two ways of reaching the same point give equal
// terms, and a term with nothing left in it is `done`.
pub fn in_order(take parts: List<Term>) -> Term { group(:in_order, parts) }
pub fn any_order(take parts: List<Term>) -> Term { group(:any_order, parts) }
pub fn interleave(take parts: List<Term>) -> Term { group(:interleave, parts) }

fn group(kind: Kind, take parts: List<Term>) -> Term {
  claim is_group(result, kind, old parts)

  parts.retain(part => part is not :done)
  match parts {
    [] => :done
    [only] => only
    else => match kind {
      :in_order => :in_order(Frozen.of(parts))
      :any_order => :any_order(Frozen.of(parts))
      :interleave => :interleave(Frozen.of(parts))
    }
  }
}

pub fn one_of(take parts: List<Term>) -> Term {
  require not parts.is_empty()

  if parts.all(part => part is :done) { :done } else { :one_of(Frozen.of(parts)) }
}

pub fn repeat(body: Term, rounds: Rounds) -> Term {
  if body is :done or rounds.most == 0 { :done } else { :repeat(Frozen.of(body), rounds) }
}

fn Rounds.after_one(self) -> Rounds {
  Rounds { least: max(@least - 1, 0), most: @most.map(most => Size(most - 1)) }
}

// Equal terms have equal fingerprints. It's much quicker than a Map's hash, which would go through
// each block's plan every time.
pub fn Term.fingerprint(self) -> u64 {
  match self {
    :done => 0
    :step(step) => mix(1, u64(step.id))
    :in_order(parts) => fingerprint_of(2, parts.value)
    :one_of(parts) => fingerprint_of(3, parts.value)
    :any_order(parts) => fingerprint_of(4, parts.value)
    :interleave(parts) => fingerprint_of(5, parts.value)
    :repeat(body, rounds) =>
      mix(mix(body.fingerprint(), u64(rounds.least)), u64(rounds.most else 0))
    :during(block) => block.fingerprint()
  }
}

fn fingerprint_of(kind: u64, parts: [Term]) -> u64 {
  var fingerprint = kind
  for part in parts { fingerprint = mix(fingerprint, part.fingerprint()) }
  fingerprint
}

pub fn mix(fingerprint: u64, more: u64) -> u64 {
  product = (fingerprint *% 31 +% more) *% 0x9e37_79b9_7f4a_7c15
  product ^ (product >> 32)
}

// Every step and event that the term names.
pub fn Term.actions(self) -> Set<Action> {
  var actions = Set<Action>()
  match self {
    :done => {}
    :step(step) => actions.add(:step(step))
    :in_order(parts)
      | :one_of(parts)
      | :any_order(parts)
      | :interleave(parts) => for part in parts.value { actions.add_all(part.actions()) }
    :repeat(body, _) => actions = body.actions()
    :during(block) => {
      actions = block.uninterrupted().actions()
      for interruption in block.interruptions() {
        actions.add(:event(interruption.event))
        actions.add_all(interruption.response.actions())
      }
    }
  }

  actions
}

pub fn Term.steps(self) -> List<Step> {
  @actions().filter_map(action => if action is :step(step) { some(step) } else { none })
}

pub fn Term.events(self) -> List<Event> {
  @actions().filter_map(action => if action is :event(event) { some(event) } else { none })
}

// A choice of the responses that the term's blocks give to the event. It's `done` if they give
// none.
pub fn Term.any_response_to(self, event: Event) -> Term {
  match Set.of(@responses_to(event)).keys().filter(response => response is not :done) {
    [] => :done
    [only] => only
    several => one_of(several)
  }
}

fn Term.responses_to(self, event: Event) -> List<Term> {
  match self {
    :done | :step(_) => []
    :in_order(parts) | :one_of(parts) | :any_order(parts) | :interleave(parts) =>
      parts.flat_map(part => part.responses_to(event))
    :repeat(body, _) => body.responses_to(event)
    :during(block) => {
      own = block.interruptions().filter(each => each.event == event).map(each => each.response)
      own + block.uninterrupted().responses_to(event)
    }
  }
}

// The steps that begin a part of an `any order` inside a `during`, unless all its parts are steps.
pub fn Term.part_openers(self, is_in_block: Bool = false) -> List<Step> {
  match self {
    :done | :step(_) => []
    :in_order(parts) | :one_of(parts) | :any_order(parts) | :interleave(parts) => {
      inner = parts.flat_map(part => part.part_openers(is_in_block))
      has_own = is_in_block and self is :any_order(_) and parts.any(part => part is not :step(_))
      if has_own { inner + @next_steps().keys() } else { inner }
    }
    :repeat(body, _) => body.part_openers(is_in_block)
    :during(block) => block.rest.part_openers(true)
  }
}

// Whether any of its blocks has a redo for unfinished things.
pub fn Term.redoes_unfinished(self) -> Bool {
  match self {
    :done | :step(_) => false
    :in_order(parts) | :one_of(parts) | :any_order(parts) | :interleave(parts) =>
      parts.any(part => part.redoes_unfinished())
    :repeat(body, _) => body.redoes_unfinished()
    :during(block) => not block.plan.things.is_empty() or block.plan.work.redoes_unfinished()
  }
}

// Just the responses that its blocks are waiting for.
pub fn Term.responses_due(self) -> Term {
  match self {
    :in_order(parts) => in_order(parts.map(part => part.responses_due()))
    :interleave(parts) => interleave(parts.map(part => part.responses_due()))
    :during(block) => block.responses_due()
    :done | :step(_) | :one_of(_) | :any_order(_) | :repeat(_, _) => :done
  }
}

// What's left of the response that one of its blocks is waiting for, because of the event.
pub fn Term.response_due(self, event: Event) -> Term? {
  match self {
    :in_order(parts) | :interleave(parts) =>
      parts.filter_map(part => part.response_due(event)).last()
    :during(block) => block.response_due(event)
    :done | :step(_) | :one_of(_) | :any_order(_) | :repeat(_, _) => none
  }
}

// The same work, with the change made to the block that's under way for the event.
pub fn Term.changed(self, event: Event, change: BlockChange) -> Term {
  claim is_sound(self, :event(event), [], result)

  match self {
    :in_order(parts) => changed_parts(:in_order, parts.value, event, change)
    :interleave(parts) => changed_parts(:interleave, parts.value, event, change)
    :during(block) => block.changed(event, change)
    // Work that's under way has been rewritten into one of those.
    :done | :step(_) | :one_of(_) | :any_order(_) | :repeat(_, _) => self
  }
}

fn changed_parts(kind: Kind, parts: [Term], event: Event, change: BlockChange) -> Term {
  claim is_sound(block_of(kind, parts), :event(event), [], result)

  var next = List<Term>()
  for part in parts { next.push(part.changed(event, change)) }

  spec each_changed = next
  rest = group(kind, next)
  proof rewriting.sound_in_each(kind, parts, event, each_changed, rest)
  rest
}

// The work that stands in front of the step, for each place ahead that it could be.
pub fn Term.work_before(self, step: Step) -> List<Term> {
  match self {
    :done => []
    :step(due) => if due == step { [:done] } else { [] }
    :in_order(parts) => {
      var fronts = List<Term>()
      for at, part in parts.value {
        for inner in part.work_before(step) { fronts.push(in_order(parts[..at] + [inner])) }
      }

      fronts
    }
    :one_of(parts) | :any_order(parts) | :interleave(parts) =>
      parts.flat_map(part => part.work_before(step))
    :repeat(body, _) => body.work_before(step)
    :during(block) => block.uninterrupted().work_before(step)
  }
}

// Whether the work can be finished with no steps but these.
pub fn Term.can_end_with(self, steps: [Step]) -> Bool {
  match self {
    :done => true
    :step(step) => steps.has(step)
    :one_of(parts) => parts.any(part => part.can_end_with(steps))
    :in_order(parts) | :any_order(parts) | :interleave(parts) =>
      parts.all(part => part.can_end_with(steps))
    :repeat(body, rounds) => rounds.least == 0 or body.can_end_with(steps)
    :during(block) => block.uninterrupted().can_end_with(steps)
  }
}

// Whether the trainee may stop here.
pub fn Term.can_end(self) -> Bool { @can_end_with([]) }

// The things that the work can't end without a step for. A response or a redo is no part of it.
pub fn Term.things_needed(self) -> Set<Thing> {
  claim every thing: Thing { result.has(thing) == orders.needs_thing(self, thing) }

  var things = Set<Thing>()
  match self {
    :done => {}
    :step(step) => if step.thing is some(thing) { things.add(thing) }
    :one_of(parts) => {
      things = parts[0].things_needed()
      for at in 1..parts.size {
        invariant every thing: Thing {
          things.has(thing) == every part in parts[..at] { orders.needs_thing(part, thing) }
        }

        things.retain_all(parts[at].things_needed())
      }
    }
    :in_order(parts) | :any_order(parts) | :interleave(parts) => for part in parts.value {
      things.add_all(part.things_needed())
    }
    :repeat(body, rounds) => if rounds.least > 0 { things = body.things_needed() }
    :during(block) => things = block.rest.things_needed()
  }

  things
}

// The steps that may be done next, in the order that the procedure names them.
pub fn Term.next_steps(self) -> Set<Step> {
  var steps = Set<Step>()
  @add_next_steps(edit steps)
  steps
}

fn Term.add_next_steps(self, edit steps: Set<Step>) {
  match self {
    :done => {}
    :step(step) => steps.add(step)
    :in_order(parts) => for part in parts.value {
      part.add_next_steps(edit steps)
      if not part.can_end() { break }
    }
    :one_of(parts) | :any_order(parts) | :interleave(parts) => for part in parts.value {
      part.add_next_steps(edit steps)
    }
    :repeat(body, _) => body.add_next_steps(edit steps)
    :during(block) => block.uninterrupted().add_next_steps(edit steps)
  }
}

// One place that an action could be: the steps that it passes over, and what may follow it.
pub data Way { skipped: List<Step> = [], rest: Term }

// What may follow the action, for each place that it's allowed now.
pub fn Term.after(self, action: Action) -> List<Term> {
  claim every rest in result { is_sound(self, action, [], rest) }

  @ways_to(action).filter(way => way.skipped.is_empty()).map(way => way.rest)
}

// The ways to the action that skip just this step.
pub fn Term.ways_forgetting(self, step: Step, action: Action) -> List<Way> {
  claim are_sound(self, action, result)

  var ways = List<Way>()
  for between in @after(:step(step)) {
    invariant are_sound(self, action, ways)

    for rest in between.after(action) {
      proof rewriting.sound_forgetting(self, step, between, action, rest)
      ways.push(Way { skipped: [step], rest })
    }
  }

  ways
}

// Every place ahead that the action could be. A way skips only what stands in front of it, so
// the other parts of an `any order` or an `interleave` stay open.
pub fn Term.ways_to(self, action: Action) -> List<Way> {
  // No work is lost without being listed as skipped, and no allowed order is shut out.
  claim are_sound(self, action, result) and is_complete(self, action, result)

  match self {
    :done => []
    :step(due) => if action == :step(due) { [Way { rest: :done }] } else { [] }
    :one_of(parts) => ways_in_choice(parts, action)
    :in_order(parts) => ways_in_parts(:in_order, parts.value, action)
    :any_order(parts) => ways_in_parts(:any_order, parts.value, action)
    :interleave(parts) => ways_in_parts(:interleave, parts.value, action)
    :repeat(body, rounds) => ways_in_rounds(body, rounds, action)
    :during(block) => block.ways_to(action)
  }
}

fn ways_in_choice(parts: Parts, action: Action) -> List<Way> {
  claim are_sound(:one_of(parts), action, result) and is_complete(:one_of(parts), action, result)

  var ways = List<Way>()
  for part in parts.value { ways.append(part.ways_to(action)) }

  ways
}

fn ways_in_parts(kind: Kind, parts: [Term], action: Action) -> List<Way> {
  spec whole = block_of(kind, parts)
  claim are_sound(whole, action, result) and is_complete(whole, action, result)

  var ways = List<Way>(), skipped = List<Step>(), passed = 0
  spec var inners: [List<Way>] = []
  for at, part in parts {
    invariant 0 <= passed <= at
      and finishes(skipped, parts[..passed])
      and (passed == 0 or kind is :in_order)

    inner = part.ways_to(action)

    // Copies of a part can stand for each other, so trying each would only multiply the readings.
    if not inner.is_empty() and kind is not :in_order and parts[..at].find(part) is some(first) {
      proof copies.placed_in_copy(kind, parts, first, at, inners[first], ways)
      spec inners = inners + [inners[first]]
      continue
    }

    spec inners = inners + [inner]
    if inner.is_empty() { continue }

    // Most parts don't hold the action, so those in front are only finished once it's found.
    if kind is :in_order {
      add_shortest_finishes(parts[passed..at], edit skipped)
      passed = at
    }

    add_ways_through(kind, parts, at, action, skipped, inner, edit ways)
  }

  proof rewriting.complete_in_block(kind, parts, inners, action, ways)
  ways
}

// Adds a way through the block for each of the `inner` ways through its part at `at`.
fn add_ways_through(
  kind: Kind,
  parts: [Term],
  at: Size,
  action: Action,
  skipped: [Step],
  inner: [Way],
  edit ways: List<Way>,
) {
  proved require at < parts.size and are_sound(parts[at], action, inner)
  proved require finishes(skipped, rewriting.in_front(kind, parts, at))
  proved require are_sound(block_of(kind, parts), action, ways)
  claim are_sound(block_of(kind, parts), action, ways)
  claim (old ways).is_prefix_of(ways) and are_placed(kind, parts, at, inner, ways)

  for way in inner {
    rest = rewritten(kind, parts, at, way.rest)
    proof rewriting.sound_in_block(kind, parts, at, action, skipped, way, rest)
    ways.push(Way { skipped: skipped + way.skipped, rest })
  }
}

// What's left of a block once its part at `at` has been rewritten into `inner`.
fn rewritten(kind: Kind, parts: [Term], at: Size, inner: Term) -> Term {
  require at < parts.size
  claim rewriting.is_rewritten(kind, parts, at, inner, result)

  if kind is :any_order {
    others = any_order(parts[..at] + parts[at + 1..])
    spec later = others
    rest = in_order([inner, others])
    proof rewriting.rewrite_in_front(parts, at, inner, later, rest)
    return rest
  }

  if kind is :in_order { return in_order([inner] + parts[at + 1..]) }

  interleave(parts[..at] + [inner] + parts[at + 1..])
}

fn ways_in_rounds(body: Frozen<Term>, rounds: Rounds, action: Action) -> List<Way> {
  claim are_sound(:repeat(body, rounds), action, result)
    and is_complete(:repeat(body, rounds), action, result)

  inner = body.ways_to(action)
  later = repeat(body.value, rounds.after_one())
  var ways = List<Way>()
  for at, way in inner {
    invariant ways.size == at and are_sound(:repeat(body, rounds), action, ways)

    outer = Way { skipped: way.skipped, rest: in_order([way.rest, later]) }
    proof rewriting.sound_in_rounds(body, rounds, later, action, way, outer)
    ways.push(outer)
  }

  proof rewriting.complete_in_rounds(body, rounds, later, action, inner, ways)
  ways
}

// The fewest steps that would finish the work. Among equally short alternatives, the trainee gets
// the benefit of the doubt.
pub fn Term.shortest_finish(self) -> List<Step> {
  claim finishes(result, [self])

  var steps = List<Step>()
  @add_shortest_finish(edit steps)
  steps
}

fn Term.add_shortest_finish(self, edit steps: List<Step>) {
  claim every lens: Lens {
    if lens.overlooks(steps) { lens.overlooks(old steps) and allows(lens, self, []) }
  }

  claim if allows(:exact, self, []) { steps == old steps }

  match self {
    :done => {}
    :step(step) => steps.push(step)
    :in_order(parts) | :any_order(parts) | :interleave(parts) => {
      proof rewriting.block_can_end(self, parts)
      add_shortest_finishes(parts.value, edit steps)
    }
    :one_of(parts) => steps.append(shortest_alternative(parts.value))
    :repeat(body, rounds) => if rounds.least > 0 {
      round = body.shortest_finish()
      for done in 0..rounds.least {
        invariant every lens: Lens {
          if lens.overlooks(steps) {
            lens.overlooks(old steps) and (done == 0 or lens.overlooks(round))
          }
        }

        steps.extend(round)
      }
    }
    :during(block) => block.uninterrupted().add_shortest_finish(edit steps)
  }
}

fn add_shortest_finishes(parts: [Term], edit steps: List<Step>) {
  claim every lens: Lens {
    if lens.overlooks(steps) {
      lens.overlooks(old steps) and every part in parts { allows(lens, part, []) }
    }
  }

  claim if every part in parts { allows(:exact, part, []) } { steps == old steps }

  for part in parts { part.add_shortest_finish(edit steps) }
}

fn shortest_alternative(parts: [Term]) -> List<Step> {
  claim any part in parts { finishes(result, [part]) }
  claim if any part in parts { allows(:exact, part, []) } { result.is_empty() }

  each_finish = parts.map(part => part.shortest_finish())
  each_finish.min_by(finish => burden(finish)) else panic("a choice has parts")
}

fn burden(steps: [Step]) -> (Int, Int, Int) {
  (steps.size, steps.count(step => step.is_critical), steps.sum(step => step.marks))
}
