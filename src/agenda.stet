// All that's left to do in one reading: the work, and the responses that come before it. An event
// that interrupts nothing has no block to hold its response, so that waits here as optional work.
import ./obligations
import ./term { Action, Event, Rounds, Step, Term, Way }

// An interruption's response is only kept here if it has to come before an optional one.
data Response { event: Event, rest: Term, is_interruption: Bool = false }

pub type Agenda {
  responses: List<Response> = [],  // The latest comes first.
  work: Term,
}

// One place that an action could be, like a term's `Way`.
pub data Move { skipped: List<Step>, rest: Agenda }

pub fn Agenda.new(take work: Term) -> Agenda { Agenda { work } }

// Equal offers in a row become one with more rounds, so a siren that keeps sounding adds nothing.
fn Agenda.of(take responses: List<Response>, take work: Term) -> Agenda {
  var kept = List<Response>()
  for response in take responses {
    if response.rest is :done { continue }

    if edit kept.last() is some(later) and later.joined(response) is some(both) {
      later = both
    } else {
      kept.push(response)
    }
  }

  Agenda { responses: kept, work }
}

fn Response.joined(self, other: Response) -> Response? {
  :repeat(body, Rounds { least: 0, most: some(mine) }) = @rest else return none
  :repeat(other_body, Rounds { least: 0, most: some(theirs) }) = other.rest else return none
  if not (@is_offer_for(other.event) and other.is_offer_for(@event) and body == other_body) {
    return none
  }

  Response { ..self, rest: :repeat(body, Rounds { least: 0, most: mine + theirs }) }
}

// The first of the offers that were joined into this one, and the others. They're answered apart,
// or excusing the rest of one answer would put the others out of reach.
fn Response.parted(self) -> (Term, Response) {
  if @rest is :repeat(body, Rounds { least: 0, most: some(most) }) and most > 1 {
    others = term.repeat(body.value, Rounds { least: 0, most: most - 1 })
    return (optional(body.value), Response { ..self, rest: others })
  }

  (@rest, Response { ..self, rest: :done })
}

fn Response.is_offer_for(self, event: Event) -> Bool { @event == event and not @is_interruption }

fn optional(work: Term) -> Term { term.repeat(work, Rounds { least: 0, most: 1 }) }

// What's left to do if no other event comes.
pub fn Agenda.as_term(self) -> Term {
  term.in_order(@responses.map(response => response.rest) + [@work])
}

// The agenda after an event that interrupts nothing, and that may be given this response.
pub fn Agenda.offering(self, event: Event, response: Term) -> Agenda {
  Agenda.of([Response { event, rest: optional(response) }] + @responses, @work)
}

// The agenda without those responses to the event that needn't be given.
pub fn Agenda.declining(self, event: Event) -> Agenda {
  Agenda.of(
    @responses.filter(each => not (each.is_offer_for(event) and each.rest.can_end())),
    @work,
  )
}

pub fn Agenda.is_interrupted_by(self, event: Event) -> Bool {
  not @work.after(:event(event)).is_empty()
}

// Every place ahead that the action could be.
pub fn Agenda.moves_to(self, action: Action) -> List<Move> {
  var moves = List<Move>(), skipped = List<Step>()
  for at, response in @responses {
    (first, others) = response.parted()

    // Passing over a response to reach an equal one can't give a better reading.
    ways: List<Way> = if @responses[..at].has(response) { [] } else { first.ways_to(action) }
    for way in ways {
      earlier = @responses[at + 1..].map(each => each.overtaken(response.event, action, way.rest))
      responses = [Response { ..response, rest: way.rest }, others] + earlier
      moves.push(Move { skipped: skipped + way.skipped, rest: Agenda.of(responses, @work) })
    }

    skipped.append(response.rest.shortest_finish())
  }

  for way in @work.ways_to(action) {
    moves.push(Move { skipped: skipped + way.skipped, rest: Agenda.new(way.rest) })
    if action is :event(event) and not @responses.is_empty() {
      moves.push(Move { skipped: way.skipped, rest: @suspended(event, way.rest) })
    }
  }

  moves
}

// What becomes of this response when the action is done in a later one, which leaves `rest` to do.
// Beginning it anew lets the trainee off finishing it, unless that would lose a critical step.
fn Response.overtaken(self, event: Event, action: Action, rest: Term) -> Response {
  if not @is_offer_for(event) or @rest.can_end() { return self }

  certain = obligations.required(rest)
  is_covered = rest == @rest
    or @rest.shortest_finish()
      .all(step => not step.is_critical or certain.has(step) or action == :step(step))
  if is_covered { Response { ..self, rest: optional(@rest) } } else { self }
}

// The event has interrupted the work, and is answered before the responses that were waiting. As in
// a block, an interruption that comes again begins its response anew.
fn Agenda.suspended(self, event: Event, interrupted: Term) -> Agenda {
  var rest: Term = :done
  work = interrupted.lifting_response(event, edit rest)
  waiting = @responses.filter(earlier => not (earlier.is_interruption and earlier.event == event))
  Agenda.of([Response { event, rest, is_interruption: true }] + waiting, work)
}
