// When most of a job is left out, it's shorter to set aside the steps that were done than to skip
// the others. Those strays still stand in front of each other in the work that's left, but if they
// were done in the procedure's own order, none of them has jumped an earlier one.
import ./attempt { Account }
import ./layout { Span }
import ./route { Route }
import ./term { Step, Term }
import ./trail { Entry }

// When a step first and last came in a run, and how often.
data Times { first: Size, last: Size, count: Int }

// The ids of those `steps` that the run did in the order of the work at `place`, and how often.
pub fn done_in_order(run: [Step], place: Term, steps: [Step]) -> Map<Size, Int> {
  if run.is_empty() or steps.is_empty() { return Map() }

  var times = Map<Size, Times>()
  for at, step in run {
    edit own = times.get_or_insert(step.id, Times { first: at, last: at, count: 0 })
    own.last = at
    own.count += 1
  }

  wanted = steps.filter(step => times.has(step.id))
  if wanted.is_empty() { return Map() }

  var in_order = Set<Size>()
  _ = add_in_order(place, times, -1, edit in_order)
  Map.of(wanted.filter(step => in_order.has(step.id)), step => (step.id, times[step.id].count))
}

// Adds the steps of the run that came after `since`, and after any that the work puts before them.
// It returns the time that the work after this one has to come after.
fn add_in_order(work: Term, times: Map<Size, Times>, since: Int, edit in_order: Set<Size>) -> Int {
  var latest = since
  match work {
    :done => {}
    :step(step) => if times.get(step.id) is some(own) {
      if own.last > since { in_order.add(step.id) }
      latest = max(since, own.first)
    }
    :in_order(parts) => for part in parts.value {
      latest = add_in_order(part, times, latest, edit in_order)
    }
    :one_of(parts) | :any_order(parts) | :interleave(parts) => for part in parts.value {
      latest = max(latest, add_in_order(part, times, since, edit in_order))
    }
    :repeat(body, _) => latest = add_in_order(body.value, times, since, edit in_order)
    :during(block) => latest = add_in_order(block.uninterrupted(), times, since, edit in_order)
  }

  latest
}

// The strays since an action was last taken.
pub fn latest_strays(entries: [Entry]) -> List<Step> {
  last_taken = entries.find_last_where(entry => entry is :taken(_, _)) else -1
  stray_steps(entries[last_taken + 1..])
}

// The strays that led up to the one at `at`. Neither an event's answer nor work in another part of
// an `interleave` ends the run, but a restart does, and a response's own steps don't outlast them.
pub fn run_before(account: Account, route: Route, at: Size, stray: Step) -> List<Step> {
  layout = route.layout
  sites = layout.mentions_of(stray).map(site => Span.of(:step(site)))
  last_turn = route.turns_before(at)
    .last_where(turn => sites.any(site => layout.position(turn.step, site) is not :beside))

  var first = at
  while first > (last_turn?.at else 0) and route.restarted_at(first - 1) is none { first -= 1 }

  entries = account.entries[first..at]
  latest = latest_strays(entries)
  all = stray_steps(entries)
  all[..all.size - latest.size].filter(
    step => not layout.mentions_of(step).any(site => layout.is_answer(site))
  ) + latest
}

fn stray_steps(entries: [Entry]) -> List<Step> {
  entries.filter_map(entry => if entry is :stray(step, _) { some(step) } else { none })
}
