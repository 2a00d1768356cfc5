// Critical steps that a trainee takes on by starting optional work. If a guard comes off and never
// goes back, the reading with the fewest mistakes calls the removal a stray and skips nothing
// critical. These rules look at what each stray committed the trainee to.
import ./term { Step, Term }

// The critical steps that every way to finish the work includes.
pub fn required(work: Term) -> Set<Step> {
  match work {
    :done => Set()
    :step(step) => if step.is_critical { Set.of([step]) } else { Set() }
    :in_order(parts) | :any_order(parts) | :interleave(parts) =>
      Set.of(parts.flat_map(part => required(part).keys()))
    :one_of(parts) => common(parts.map(required)) else panic("a choice has parts")
    :repeat(body, rounds) => if rounds.least > 0 { required(body.value) } else { Set() }
    :during(block) => required(block.uninterrupted())
  }
}

// The critical steps that every order with this step includes. `offers` are the optional responses
// that hold the step, and they stand apart from the blocks that name them.
pub fn accompanying(work: Term, offers: [Term], step: Step) -> Set<Step> {
  jobs = ([work] + offers).filter_map(job => accompanying_in(job, step, offers.is_empty()))
  common(jobs) else panic("every step is used")
}

// This is none if no order has the step.
fn accompanying_in(work: Term, step: Step, counts_responses: Bool) -> Set<Step>? {
  inside = match work {
    :done => none
    :step(due) => if due == step { some(Set<Step>()) } else { none }
    :in_order(parts) | :one_of(parts) | :any_order(parts) | :interleave(parts) =>
      common(parts.filter_map(part => accompanying_in(part, step, counts_responses)))
    :repeat(body, _) => accompanying_in(body.value, step, counts_responses)
    :during(block) => {
      // It's an event that calls for a response, and not one of the response's own steps.
      is_response =
        counts_responses and block.interruptions().any(each => each.response.steps().has(step))
      if is_response {
        some(Set<Step>())
      } else {
        accompanying_in(block.uninterrupted(), step, counts_responses)
      }
    }
  }

  (try inside).union(required(work))
}

// The critical steps that would become necessary if the step were done from this place.
pub fn opened_by(place: Term, step: Step) -> Set<Step> {
  afterward = common(place.ways_to(:step(step)).map(way => required(way.rest))) else return Set()
  afterward.difference(required(place))
}

fn common(sets: [Set<Step>]) -> Set<Step>? {
  var shared = copy try sets.first()
  for other in sets[1..] { shared = shared.intersection(other) }
  shared
}
