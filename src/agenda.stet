// All that's left to do in one reading: the work, and the responses that come before it. An event
// that interrupts nothing has no block to hold its response, so that waits here as optional work.
import ./term { Action, Event, Rounds, Step, Term }

// An interruption's response is only kept here if it has to come before an optional one.
data Response { event: Event, rest: Term, is_interruption: Bool = false }

pub type Agenda {
  responses: List<Response> = [],  // The latest comes first.
  work: Term,
}

// One place that an action could be, like a term's `Way`.
pub data Move { skipped: List<Step>, rest: Agenda }

pub fn Agenda.new(take work: Term) -> Agenda { Agenda { work } }

fn Agenda.of(take responses: List<Response>, take work: Term) -> Agenda {
  responses.retain(response => response.rest is not :done)
  Agenda { responses, work }
}

// What's left to do if no other event comes.
pub fn Agenda.as_term(self) -> Term {
  term.in_order(@responses.map(response => response.rest) + [@work])
}

// The agenda after an event that interrupts nothing, and that may be given this response.
pub fn Agenda.offering(self, event: Event, response: Term) -> Agenda {
  offer = Response { event, rest: term.repeat(response, Rounds { least: 0, most: 1 }) }
  Agenda.of([offer] + @responses, @work)
}

pub fn Agenda.is_interrupted_by(self, event: Event) -> Bool {
  not @work.after(:event(event)).is_empty()
}

// Every place ahead that the action could be.
pub fn Agenda.moves_to(self, action: Action) -> List<Move> {
  var moves = List<Move>(), skipped = List<Step>()
  for at, response in @responses {
    for way in response.rest.ways_to(action) {
      responses = [Response { ..response, rest: way.rest }] + @responses[at + 1..]
      moves.push(Move { skipped: skipped + way.skipped, rest: Agenda.of(responses, @work) })
    }

    skipped.append(response.rest.shortest_finish())
  }

  for way in @work.ways_to(action) {
    moves.push(Move { skipped: skipped + way.skipped, rest: Agenda.new(way.rest) })
    if action is :event(event) and not @responses.is_empty() {
      moves.push(Move { skipped: way.skipped, rest: @suspended(event, way.rest) })
    }
  }

  moves
}

// The event has interrupted the work, and is answered before the responses that were waiting. As in
// a block, an interruption that comes again begins its response anew.
fn Agenda.suspended(self, event: Event, interrupted: Term) -> Agenda {
  var rest: Term = :done
  work = interrupted.lifting_response(event, edit rest)
  waiting = @responses.filter(earlier => not (earlier.is_interruption and earlier.event == event))
  Agenda.of([Response { event, rest, is_interruption: true }] + waiting, work)
}
