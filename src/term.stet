// A term says what may still be done. A whole procedure is a term, and doing a step rewrites it
// into the terms that may follow: one for each place in the procedure that the step could be.
import ./during { During }
import ./proofs/grouping { is_group }

pub type Marks = Int where 1 <= it <= 1000

// An `id` is a position among the procedure's declarations.
pub data Step { id: Size, marks: Marks = 1, is_critical: Bool = false }
pub data Event { id: Size }

// A trainee does steps. Events happen to the trainee, so they can't be missed or be mistakes.
pub type Action = step(Step) | event(Event)

// `most` is none if there's no upper limit.
pub data Rounds { least: Size, most: Size? }
  where most is none or (most is some(limit) and least <= limit)

// Rewriting shares the parts that it leaves alone.
pub type Parts = Frozen<List<Term>>

pub type Term =
  | done
  | step(Step)
  | in_order(Parts)
  | one_of(Parts)
  | any_order(Parts)   // Each part is finished before the next begins.
  | interleave(Parts)  // The parts' steps may be mixed.
  | repeat(Frozen<Term>, Rounds)
  | during(Frozen<During>)

// The blocks that need all of their parts.
pub type Kind = in_order | any_order | interleave

// These constructors drop finished parts, so that two ways of reaching the same point give equal
// terms, and a term with nothing left in it is `done`.
pub fn in_order(take parts: List<Term>) -> Term { group(:in_order, parts) }
pub fn any_order(take parts: List<Term>) -> Term { group(:any_order, parts) }
pub fn interleave(take parts: List<Term>) -> Term { group(:interleave, parts) }

fn group(kind: Kind, take parts: List<Term>) -> Term {
  claim is_group(result, kind, old parts)

  parts.retain(part => part is not :done)
  match parts {
    [] => :done
    [only] => only
    else => match kind {
      :in_order => :in_order(Frozen.of(parts))
      :any_order => :any_order(Frozen.of(parts))
      :interleave => :interleave(Frozen.of(parts))
    }
  }
}

pub fn one_of(take parts: List<Term>) -> Term {
  require not parts.is_empty()

  if parts.all(part => part is :done) { :done } else { :one_of(Frozen.of(parts)) }
}

pub fn repeat(body: Term, rounds: Rounds) -> Term {
  if body is :done or rounds.most == 0 { :done } else { :repeat(Frozen.of(body), rounds) }
}

fn Rounds.after_one(self) -> Rounds {
  Rounds { least: max(@least - 1, 0), most: @most.map(most => Size(most - 1)) }
}

// Every step and event that the term names.
pub fn Term.actions(self) -> Set<Action> {
  var actions = Set<Action>()
  match self {
    :done => {}
    :step(step) => actions.add(:step(step))
    :in_order(parts)
      | :one_of(parts)
      | :any_order(parts)
      | :interleave(parts) => for part in parts.value { actions.add_all(part.actions()) }
    :repeat(body, _) => actions = body.actions()
    :during(block) => {
      actions = block.uninterrupted().actions()
      for interruption in block.interruptions() {
        actions.add(:event(interruption.event))
        actions.add_all(interruption.response.actions())
      }
    }
  }

  actions
}

pub fn Term.steps(self) -> List<Step> {
  @actions().filter_map(action => if action is :step(step) { some(step) } else { none })
}

pub fn Term.events(self) -> List<Event> {
  @actions().filter_map(action => if action is :event(event) { some(event) } else { none })
}

// A choice of the responses that the term's blocks give to the event. It's `done` if they give
// none.
pub fn Term.any_response_to(self, event: Event) -> Term {
  match Set.of(@responses_to(event)).keys().filter(response => response is not :done) {
    [] => :done
    [only] => only
    several => one_of(several)
  }
}

fn Term.responses_to(self, event: Event) -> List<Term> {
  match self {
    :done | :step(_) => []
    :in_order(parts) | :one_of(parts) | :any_order(parts) | :interleave(parts) =>
      parts.flat_map(part => part.responses_to(event))
    :repeat(body, _) => body.responses_to(event)
    :during(block) => {
      own = block.interruptions().filter(each => each.event == event).map(each => each.response)
      own + block.uninterrupted().responses_to(event)
    }
  }
}

// The steps that an interruption could have the trainee redo.
pub fn Term.redoable(self) -> List<Step> {
  match self {
    :done | :step(_) => []
    :in_order(parts) | :one_of(parts) | :any_order(parts) | :interleave(parts) =>
      parts.flat_map(part => part.redoable())
    :repeat(body, _) => body.redoable()
    :during(block) => block.redoable()
  }
}

// Just the responses that its blocks are waiting for.
pub fn Term.responses_due(self) -> Term {
  match self {
    :in_order(parts) => in_order(parts.map(part => part.responses_due()))
    :interleave(parts) => interleave(parts.map(part => part.responses_due()))
    :during(block) => block.responses_due()
    :done | :step(_) | :one_of(_) | :any_order(_) | :repeat(_, _) => :done
  }
}

// The term without the response that's due to the event, which is moved to `lifted`.
pub fn Term.lifting_response(self, event: Event, edit lifted: Term) -> Term {
  match self {
    :in_order(parts) => in_order(parts.map(part => part.lifting_response(event, edit lifted)))
    :interleave(parts) => interleave(parts.map(part => part.lifting_response(event, edit lifted)))
    :during(block) => block.lifting_response(event, edit lifted)
    // Work that's under way has been rewritten into one of those.
    :done | :step(_) | :one_of(_) | :any_order(_) | :repeat(_, _) => self
  }
}

// The term with all other steps taken out.
pub fn Term.keeping(self, steps: [Step]) -> Term {
  match self {
    :done => :done
    :step(step) => if steps.has(step) { self } else { :done }
    :in_order(parts) => in_order(parts.map(part => part.keeping(steps)))
    :any_order(parts) => any_order(parts.map(part => part.keeping(steps)))
    :interleave(parts) => interleave(parts.map(part => part.keeping(steps)))
    :one_of(parts) => {
      // An alternative with nothing left would let the trainee off the others.
      left = parts.map(part => part.keeping(steps)).filter(part => part is not :done)
      if left.is_empty() { :done } else { one_of(left) }
    }
    :repeat(body, rounds) => repeat(body.keeping(steps), rounds)
    :during(_) => panic("the parser refuses a `during` in a `redo`")
  }
}

// Whether the trainee may stop here.
pub fn Term.can_end(self) -> Bool {
  match self {
    :done => true
    :step(_) => false
    :one_of(parts) => parts.any(part => part.can_end())
    :in_order(parts) | :any_order(parts) | :interleave(parts) => parts.all(part => part.can_end())
    :repeat(body, rounds) => rounds.least == 0 or body.can_end()
    :during(block) => block.uninterrupted().can_end()
  }
}

// The steps that may be done next, in the order that the procedure names them.
pub fn Term.next_steps(self) -> Set<Step> {
  var steps = Set<Step>()
  @add_next_steps(edit steps)
  steps
}

fn Term.add_next_steps(self, edit steps: Set<Step>) {
  match self {
    :done => {}
    :step(step) => steps.add(step)
    :in_order(parts) => for part in parts.value {
      part.add_next_steps(edit steps)
      if not part.can_end() { break }
    }
    :one_of(parts) | :any_order(parts) | :interleave(parts) => for part in parts.value {
      part.add_next_steps(edit steps)
    }
    :repeat(body, _) => body.add_next_steps(edit steps)
    :during(block) => block.uninterrupted().add_next_steps(edit steps)
  }
}

// One place that an action could be: the steps that it passes over, and what may follow it.
pub data Way { skipped: List<Step> = [], rest: Term }

fn Way.leaving(self, take rest: Term) -> Way { Way { skipped: @skipped, rest } }

// What may follow the action, for each place that it's allowed now.
pub fn Term.after(self, action: Action) -> List<Term> {
  @ways_to(action).filter(way => way.skipped.is_empty()).map(way => way.rest)
}

// The ways to the action that skip just this step.
pub fn Term.ways_forgetting(self, step: Step, action: Action) -> List<Way> {
  rests = @after(:step(step)).flat_map(between => between.after(action))
  rests.map(rest => Way { skipped: [step], rest })
}

// Every place ahead that the action could be. A way skips only what stands in front of it, so
// the other parts of an `any order` or an `interleave` stay open.
pub fn Term.ways_to(self, action: Action) -> List<Way> {
  var ways = List<Way>()
  match self {
    :done => {}
    :step(due) => if action == :step(due) { ways.push(Way { rest: :done }) }
    :in_order(parts) => ways = ways_in_order(parts.value, action)
    :one_of(parts) => for part in parts.value { ways.append(part.ways_to(action)) }
    :any_order(parts) => for at, part in parts.value {
      for way in part.ways_to(action) {
        others = any_order(parts.value[..at] + parts.value[at + 1..])
        ways.push(way.leaving(in_order([way.rest, others])))
      }
    }
    :interleave(parts) => for at, part in parts.value {
      for way in part.ways_to(action) {
        ways.push(way.leaving(interleave(parts.value[..at] + [way.rest] + parts.value[at + 1..])))
      }
    }
    :repeat(body, rounds) => for way in body.ways_to(action) {
      ways.push(way.leaving(in_order([way.rest, repeat(body.value, rounds.after_one())])))
    }
    :during(block) => ways = block.ways_to(action)
  }

  ways
}

fn ways_in_order(parts: [Term], action: Action) -> List<Way> {
  var ways = List<Way>(), skipped = List<Step>(), passed = 0
  for at, part in parts {
    for way in part.ways_to(action) {
      // Most parts don't hold the action, so those in front are only finished once it's found.
      for earlier in parts[passed..at] { earlier.add_shortest_finish(edit skipped) }
      passed = at
      ways.push(Way {
        skipped: skipped + way.skipped,
        rest: in_order([way.rest] + parts[at + 1..]),
      })
    }
  }

  ways
}

// The fewest steps that would finish the work. Among equally short alternatives, the trainee gets
// the benefit of the doubt.
pub fn Term.shortest_finish(self) -> List<Step> {
  var steps = List<Step>()
  @add_shortest_finish(edit steps)
  steps
}

fn Term.add_shortest_finish(self, edit steps: List<Step>) {
  match self {
    :done => {}
    :step(step) => steps.push(step)
    :in_order(parts) | :any_order(parts) | :interleave(parts) => for part in parts.value {
      part.add_shortest_finish(edit steps)
    }
    :one_of(parts) => {
      finishes = parts.map(part => part.shortest_finish())
      steps.extend(finishes.min_by(finish => burden(finish)) else panic("a choice has parts"))
    }
    :repeat(body, rounds) => if rounds.least > 0 {
      round = body.shortest_finish()
      for _ in 0..rounds.least { steps.extend(round) }
    }
    :during(block) => block.uninterrupted().add_shortest_finish(edit steps)
  }
}

fn burden(steps: [Step]) -> (Int, Int, Int) {
  (steps.size, steps.count(step => step.is_critical), steps.sum(step => step.marks))
}
