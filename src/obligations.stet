// Critical steps that a trainee takes on by starting optional work. If a guard comes off and never
// goes back, the reading with the fewest mistakes calls the removal a stray and skips nothing
// critical. These rules look at what each stray committed the trainee to.
import ./need { Need }
import ./term { Step, Term }

// The critical steps that it takes to finish the work.
pub fn required(work: Term) -> Need {
  match work {
    :done => need.nothing()
    :step(step) => need.of([step])
    :in_order(parts) | :any_order(parts) | :interleave(parts) => need.all_of(parts.map(required))
    :one_of(parts) => need.one_of(parts.map(required)) else panic("a choice has parts")
    :repeat(body, rounds) => if rounds.least > 0 { required(body.value) } else { need.nothing() }
    :during(block) => required(block.uninterrupted())
  }
}

// The critical steps that it takes to do an order with this step, beyond those that any order
// takes. `offers` are the optional responses that hold the step, and they stand apart from the
// blocks that name them.
pub fn accompanying(work: Term, offers: [Term], step: Step) -> Need {
  var jobs = offers.filter_map(offer => accompanying_in(offer, step, false))
  if accompanying_in(work, step, offers.is_empty()) is some(job) {
    jobs.push(job.beyond(required(work)))
  }

  need.one_of(jobs) else panic("every step is used")
}

// All the critical steps that it takes to do the work in an order with this step, which it has to
// have.
pub fn with_step(work: Term, step: Step) -> Need {
  accompanying_in(work, step, true) else panic("the work has the step")
}

// This is none if no order has the step.
fn accompanying_in(work: Term, step: Step, counts_responses: Bool) -> Need? {
  inside = match work {
    :done => none
    :step(due) => if due == step { some(need.nothing()) } else { none }
    :in_order(parts) | :one_of(parts) | :any_order(parts) | :interleave(parts) =>
      need.one_of(parts.filter_map(part => accompanying_in(part, step, counts_responses)))
    :repeat(body, _) => accompanying_in(body.value, step, counts_responses)
    :during(block) => {
      // It's an event that calls for a response, and not one of the response's own steps.
      is_response =
        counts_responses and block.interruptions().any(each => each.response.steps().has(step))
      if is_response {
        some(need.nothing())
      } else {
        accompanying_in(block.uninterrupted(), step, counts_responses)
      }
    }
  }

  need.all_of([try inside, required(work)])
}

// The critical steps that would become necessary if the step were done from this place.
pub fn opened_by(place: Term, step: Step) -> Need {
  afterward = need.one_of(place.ways_to(:step(step)).map(way => required(way.rest)))
    else return need.nothing()
  afterward.beyond(required(place))
}
