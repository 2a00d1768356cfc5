// A stray from the work after an optional job moves on from that job. Any of the job's critical
// steps that have their turn afterward are too late, though the reading finds nothing wrong there.
import ./attempt { Account }
import ./layout { Layout, Span, without_site }
import ./route { Route, Turn }
import ./term { Step }
import ./visits { jobs_begun_by }

// The critical steps of a job that the stray at `at` moved on from, though they went on to have
// their turn. Either the job was under way, or the stray passed it by just before it was begun.
pub fn overtaken_by(route: Route, at: Size, stray: Step) -> List<Step> {
  layout = route.layout
  rest = route.rest_at(at)
  var late = List<Step>()
  for block in layout.blocks {
    job = block.span
    if not (block.is_optional() and layout.follows(stray, job)) { continue }

    turns = turns_in(layout, route.turns_from(at), job)
    if turns.is_empty() { continue }

    if rest.shortest_finish().any(site => job.has(site)) {
      late.extend(turns)
    } else if rest.next_steps().any(site => site.id == stray.id)
        and route.last_position(at, job).0 is :before {
      late.extend(turns[1..])
    }
  }

  late.filter(site => site.is_critical).map(without_site)
}

// Those of the steps that a job calls for again, by being begun after the stray at `at` moved on
// from it and before the stray's own turn. They were `done` in time, but are too late for that.
pub fn called_for_again(
  account: Account,
  route: Route,
  at: Size,
  stray: Step,
  done: [Step],
) -> List<Step> {
  critical = done.filter(step => step.is_critical)
  var late = List<Step>()
  for turn in route.turns_from(at) {
    if critical.is_empty() or turn.step.id == stray.id { break }
    if not turn.is_done(account) { continue }

    for (job, owed) in jobs_begun_by(route.layout, turn.step) {
      if not route.layout.follows(stray, job.span) { continue }
      late.extend(
        critical.filter(step => owed.after(Set.of(route.layout.mentions_of(step))) != owed)
      )
    }
  }

  late
}

// The first of the work's turns, for as long as they stay in the job.
fn turns_in(layout: Layout, turns: [Turn], job: Span) -> List<Step> {
  var inside = List<Step>()
  for turn in turns {
    match layout.position(turn.step, job) {
      :inside => if not layout.is_answer(turn.step) { inside.push(turn.step) }
      :beside => {}
      :before | :after | :either_side | :instead => break
    }
  }

  inside
}
