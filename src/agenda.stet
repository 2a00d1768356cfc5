// All that's left to do in one reading: the work, and the responses that come before it. An event
// that interrupts nothing has no block to hold its response, so that waits here as optional work.
import ./need { Need }
import ./obligations
import ./orders { Lens, Order }
import ./proofs/rewriting { is_sound }
import ./term { Action, Event, Rounds, Step, Term, Way }

// An interruption's response is only kept here if it has to come before an optional one.
data Response { event: Event, rest: Term, is_interruption: Bool = false }

pub type Agenda {
  responses: List<Response> = [],  // The latest comes first.
  pub readonly work: Term,
}

// One place that an action could be, like a term's `Way`.
pub data Move { skipped: List<Step>, rest: Agenda }

// The move loses none of the work but its action and the steps that it lists as skipped.
pub spec fn Move.is_sound_from(self, before: Agenda, action: Action) -> Bool {
  is_sound(before.work, action, @skipped, @rest.work)
}

spec fn are_sound(moves: [Move], before: Agenda, action: Action) -> Bool {
  every move in moves { move.is_sound_from(before, action) }
}

// No response is waiting, and the work allows the order.
pub spec fn Agenda.allows(self, order: [Step]) -> Bool {
  @responses.is_empty() and orders.allows(:exact, @work, order)
}

pub fn Agenda.new(take work: Term) -> Agenda { Agenda { work } }

// Equal offers in a row become one with more rounds, so a siren that keeps sounding adds nothing.
fn Agenda.of(take responses: List<Response>, take work: Term) -> Agenda {
  claim result.work == old work

  var kept = List<Response>()
  for response in take responses {
    if response.rest is :done { continue }

    if edit kept.last() is some(later) and later.joined(response) is some(both) {
      later = both
    } else {
      kept.push(response)
    }
  }

  Agenda { responses: kept, work }
}

fn Response.joined(self, other: Response) -> Response? {
  :repeat(body, Rounds { least: 0, most: some(mine) }) = @rest else return none
  :repeat(other_body, Rounds { least: 0, most: some(theirs) }) = other.rest else return none
  if not (@is_offer_for(other.event) and other.is_offer_for(@event) and body == other_body) {
    return none
  }

  Response { ..self, rest: :repeat(body, Rounds { least: 0, most: mine + theirs }) }
}

// The first of the offers that were joined into this one, and the others. They're answered apart,
// or excusing the rest of one answer would put the others out of reach.
fn Response.parted(self) -> (Term, Response) {
  if @rest is :repeat(body, Rounds { least: 0, most: some(most) }) and most > 1 {
    others = term.repeat(body.value, Rounds { least: 0, most: most - 1 })
    return (optional(body.value), Response { ..self, rest: others })
  }

  (@rest, Response { ..self, rest: :done })
}

fn Response.is_offer_for(self, event: Event) -> Bool { @event == event and not @is_interruption }

fn optional(work: Term) -> Term { term.repeat(work, Rounds { least: 0, most: 1 }) }

// Equal agendas have equal fingerprints.
pub fn Agenda.fingerprint(self) -> u64 {
  var fingerprint = @work.fingerprint()
  for response in @responses {
    fingerprint = term.mix(fingerprint, response.rest.fingerprint())
  }

  fingerprint
}

// What's left to do if no other event comes.
pub fn Agenda.as_term(self) -> Term {
  claim every lens: Lens {
    if orders.allows(lens, result, []) { orders.allows(lens, @work, []) }
  }

  claim if @allows([]) { orders.allows(:exact, result, []) }

  parts = @responses.map(response => response.rest) + [@work]
  spec all_parts = parts
  rest = term.in_order(parts)
  proof rewriting.group_can_end(rest, :in_order, all_parts)
  rest
}

// The agenda after an event that interrupts nothing, and that may be given this response.
pub fn Agenda.offering(self, event: Event, response: Term) -> Agenda {
  claim result.work == @work

  Agenda.of([Response { event, rest: optional(response) }] + @responses, @work)
}

// The same, if the response has to be given. Giving it excuses an equal one that hasn't been begun.
pub fn Agenda.demanding(self, event: Event, response: Term) -> Agenda {
  claim result.work == @work

  demand = Response { event, rest: response }
  earlier = @responses.map(each => if each == demand {
    Response { event, rest: optional(response) }
  } else {
    each
  })

  Agenda.of([demand] + earlier, @work)
}

// The agenda without those responses to the event that needn't be given.
pub fn Agenda.declining(self, event: Event) -> Agenda {
  claim result.work == @work

  Agenda.of(
    @responses.filter(each => not (each.is_offer_for(event) and each.rest.can_end())),
    @work,
  )
}

pub fn Agenda.with_work(self, take work: Term) -> Agenda { Agenda { ..self, work } }

pub fn Agenda.is_interrupted_by(self, event: Event) -> Bool {
  not @work.after(:event(event)).is_empty()
}

// For each way that the event would interrupt the work, the critical steps that it would call for.
pub fn Agenda.demands_of(self, event: Event) -> List<Need> {
  @work.after(:event(event)).map(work => Agenda.new(work).owed_to(event))
}

// The critical steps that are still due because the event interrupted the work.
pub fn Agenda.owed_to(self, event: Event) -> Need {
  if @responses.first_where(each => each.is_interruption and each.event == event) is some(lifted) {
    return obligations.required(lifted.rest)
  }

  obligations.required(@work.response_due(event) else :done)
}

// Each step of the work that would have ended the event's block, as if it had been forgotten before
// the event and any others that are waiting.
pub fn Agenda.moves_out(self, event: Event) -> List<Move> {
  claim are_sound(result, self, :event(event))

  var moves = List<Move>()
  for step in @work.next_steps() {
    for work in @work.after(:step(step)) {
      proof rewriting.sound_forgetting(@work, step, work, :event(event), work)
      move = @keeping_responses(Way { skipped: [step], rest: work })
      proof rewriting.sound_skipping_more(@work, :event(event), [step], move.skipped, work)
      if not move.rest.is_interrupted_by(event) { moves.push(move) }
    }
  }

  moves
}

// A forgotten part of an `any order` is usually noticed after the others. But its place can decide
// what an event interrupts or has redone, so these moves put one of the `openers` before the
// action.
pub fn Agenda.moves_forgetting(self, openers: Set<Step>, action: Action) -> List<Move> {
  claim are_sound(result, self, action)

  var moves = List<Move>()
  if openers.is_empty() or @responses.any(each => not each.rest.can_end()) { return moves }

  rests = @work.after(action)
  for step in @work.next_steps().intersection(openers) {
    // If the step could as well have come next, this can wait.
    swapped = rests.flat_map(rest => rest.after(:step(step)))
    for way in @work.ways_forgetting(step, action) {
      if not swapped.has(way.rest) {
        moves.push(Move { skipped: way.skipped, rest: Agenda.new(way.rest) })
      }
    }
  }

  moves
}

// The moves to the event, once the way's steps have been forgotten.
pub fn Agenda.moves_after(self, way: Way, event: Event) -> List<Move> {
  proved require is_sound(@work, :event(event), way.skipped, way.rest)
  claim are_sound(result, self, :event(event))

  start = @keeping_responses(way)
  var moves = List<Move>()
  for move in start.rest.moves_to(:event(event)) {
    proof rewriting.sound_after_event(
      @work, event, start.skipped, way.rest, move.skipped, move.rest.work,
    )
    moves.push(Move { ..move, skipped: start.skipped + move.skipped })
  }

  moves
}

// Every place ahead that the action could be.
pub fn Agenda.moves_to(self, action: Action) -> List<Move> {
  claim are_sound(result, self, action)

  // Each allowed order that begins with the action stays open.
  claim if action is :step(step) {
    every order: Order {
      if @allows([step] + order.steps) {
        any move in result { move.skipped.is_empty() and move.rest.allows(order.steps) }
      }
    }
  }

  var skipped = List<Step>()
  var moves = @moves_in_responses(action, edit skipped)

  ways = @work.ways_to(action)
  for at, way in ways {
    invariant not @responses.is_empty() or every earlier in ways[..at] {
      any move in moves {
        move.skipped == earlier.skipped and move.rest == Agenda { work: earlier.rest }
      }
    }

    moves.push(Move { skipped: skipped + way.skipped, rest: Agenda.new(way.rest) })
    if action is :event(event) and not @responses.is_empty() {
      move = @keeping_responses(way)
      rest = move.rest.suspended(event)
      moves.push(Move { ..move, rest })
    }
  }

  moves
}

// This adds the steps that would finish the responses to `skipped`.
fn Agenda.moves_in_responses(self, action: Action, edit skipped: List<Step>) -> List<Move> {
  claim every move in result { move.rest.work == @work }
  claim if @responses.is_empty() { skipped == old skipped }

  var moves = List<Move>()
  for at, response in @responses {
    (first, others) = response.parted()

    // Passing over a response to reach an equal one can't give a better reading.
    ways: List<Way> = if @responses[..at].has(response) { [] } else { first.ways_to(action) }
    for way in ways {
      passed = if action is :step(step) { way.skipped + [step] } else { way.skipped }
      earlier = @responses[at + 1..].map(each => each.overtaken(response.event, passed, way.rest))
      responses = [Response { ..response, rest: way.rest }, others] + earlier
      moves.push(Move { skipped: skipped + way.skipped, rest: Agenda.of(responses, @work) })
      if skipped.is_empty() and way.skipped.is_empty() {
        moves.append(moves_excusing(responses, @work, passed))
      }
    }

    skipped.append(response.rest.shortest_finish())
  }

  moves
}

// What becomes of this response when a later one gets past some steps, and has `rest` left to do.
// Beginning it anew lets the trainee off finishing it, unless that would lose a critical step.
fn Response.overtaken(self, event: Event, passed: [Step], rest: Term) -> Response {
  if not @is_offer_for(event) or @rest.can_end() { return self }

  certain = need.all_of([need.of(passed), obligations.required(rest)])
  is_covered = certain.covers(obligations.required(@rest))
  if is_covered { Response { ..self, rest: optional(@rest) } } else { self }
}

// The action was done in the first response. An earlier one that this didn't excuse may only be
// held by a critical step that was forgotten.
fn moves_excusing(responses: [Response], work: Term, passed: [Step]) -> List<Move> {
  claim every move in result { move.rest.work == work }

  var moves = List<Move>()
  latest = responses[0]
  for at, earlier in responses {
    if at == 0 or not earlier.is_offer_for(latest.event) or earlier.rest.can_end() { continue }

    for step in earlier.rest.next_steps().keys().filter(step => step.is_critical) {
      for rest in earlier.rest.after(:step(step)) {
        excused = Response { ..earlier, rest }.overtaken(latest.event, passed, latest.rest)
        if rest.can_end() or not excused.rest.can_end() { continue }

        left = Agenda.of(responses[..at] + [excused] + responses[at + 1..], work)
        moves.push(Move { skipped: [step], rest: left })
      }
    }
  }

  moves
}

// A way through the work that leaves the responses waiting, as if its steps had been skipped before
// their events. That can't be so of an event that would then have interrupted something.
fn Agenda.keeping_responses(self, way: Way) -> Move {
  claim result.rest.work == way.rest and every step in way.skipped { result.skipped.has(step) }

  rest = Agenda { ..self, work: way.rest }
  if way.skipped.is_empty() { return Move { skipped: [], rest } }

  cut = @responses.find_where(
    each => not each.is_interruption and rest.is_interrupted_by(each.event)
  ) else @responses.size
  Move {
    skipped: @responses[cut..].flat_map(each => each.rest.shortest_finish()) + way.skipped,
    rest: Agenda { responses: @responses[..cut], work: way.rest },
  }
}

// The event has interrupted the work, and is answered before the responses that were waiting. As in
// a block, an interruption that comes again begins its response anew.
fn Agenda.suspended(self, event: Event) -> Agenda {
  claim is_sound(@work, :event(event), [], result.work)

  rest = @work.response_due(event) else :done
  work = @work.changed(event, :drop_response)
  waiting = @responses.filter(earlier => not (earlier.is_interruption and earlier.event == event))
  Agenda.of([Response { event, rest, is_interruption: true }] + waiting, work)
}
