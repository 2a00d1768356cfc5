// Rules on what a stray jumps that go by its place in the procedure, whether or not it has had a
// turn before.
import ./attempt { Account }
import ./during { During, Plan, Response }
import ./fronts
import ./layout { Block, Span, without_site }
import ./obligations
import ./route { Route }
import ./runs
import ./term { Event, Step, Term }

// The responses and redos that the stray at `at` came ahead of, as the trainee went on to do them.
// It's empty unless they have a critical step.
pub fn answers_jumped(account: Account, route: Route, at: Size, step: Step) -> List<Step> {
  var jumped = Set<Step>()
  for block in suspended_in(route.rest_at(at)) {
    span = Span.of(block.plan.work)
    if not has_to_wait(route, step, span) { continue }

    due = block.responses
      .filter(response => not has_had(account, route, at, step, causes_of(block, response)))
      .map(response => response.rest)
    jumped.extend(spent_on(route, at, term.in_order(due), span).map(without_site))
  }

  place = if account.entries[at] is :stray(_, left) { left } else { panic("it's a stray") }
  in_front = jumped.keys().filter(other => other != step)
  others = fronts.divide(step, place, in_front, runs.latest_strays(account.entries[..at])).jumped
  if others.any(other => other.is_critical) { others } else { [] }
}

// The steps of the answers that had their turn from `at` until the suspended work went on, and any
// critical ones that were still due then.
fn spent_on(route: Route, at: Size, answers: Term, work: Span) -> List<Step> {
  sites = Set.of(answers.steps())
  var spent = Set<Step>()
  for turn in route.turns_from(at) {
    if sites.has(turn.step) {
      spent.add(turn.step)
    } else if not route.layout.is_answer(turn.step)
        and route.layout.position(turn.step, work) is not :beside {
      break
    }
  }

  spent.keys() + obligations.required(answers).after(spent).shortest().keys()
}

// The blocks that are waiting for a response, with the outer ones first.
fn suspended_in(rest: Term) -> List<Frozen<During>> {
  match rest {
    :in_order(parts) | :interleave(parts) => parts.flat_map(suspended_in)
    :during(block) => {
      inner = suspended_in(block.rest)
      if block.responses.is_empty() { inner } else { [block] + inner }
    }
    :done | :step(_) | :one_of(_) | :any_order(_) | :repeat(_, _) => []
  }
}

// Whether the step is part of the suspended work, or would have been ahead of it the first time.
fn has_to_wait(route: Route, step: Step, work: Span) -> Bool {
  positions = route.layout.mentions_of(step).map(mention => route.layout.position(mention, work))
  positions.has(:inside) or positions.all(position => position is :after | :either_side)
}

// The events that may have called for a response, and the sites that it could have had.
data Causes { events: List<Event>, sites: List<Step> }

fn causes_of(block: During, response: Response) -> Causes {
  // What a restart left owing is for the inner blocks' events.
  cause = block.interruptions().first_where(each => each.event == response.event)
    else return Causes { events: block.plan.work.events(), sites: block.plan.work.steps() }
  redone: List<Step> = if cause.afterward is :redo(redo) { redo.work.steps() } else { [] }
  Causes { events: [cause.event], sites: cause.response.steps() + redone }
}

// Whether the step was done as part of the response, before `at` and since its event last came.
fn has_had(account: Account, route: Route, at: Size, step: Step, causes: Causes) -> Bool {
  began = account.entries[..at].find_last_where(
    entry => entry is :taken(:event(event), _) and causes.events.has(event)
  ) else 0
  for turn in reverse route.turns_before(at) {
    if turn.at <= began { break }

    is_done = account.entries[turn.at] is :taken(:step(done), _) and done == step
    if is_done and turn.step.id == step.id and causes.sites.has(turn.step) { return true }
  }

  false
}

// The steps that a restart has put back, and that haven't had their turn again, with their block.
pub type Undone { blocks: Map<Step, Frozen<Plan>> = Map() }

pub fn Undone.new() -> Undone { Undone {} }

// Takes in the action at `at`. It has to be given each one in order.
pub fn Undone.follow(edit self, account: Account, route: Route, at: Size) {
  if not @blocks.is_empty() {
    for step in account.passed_at(at) { _ = @blocks.swap_remove(step) }
  }

  plan = route.restarted_at(at) else return
  for site in own_sites(route, plan) { @blocks[without_site(site)] = plan }
}

// The critical steps of the restarted block that the stray at `at` is still to have its turn in.
pub fn Undone.guards_of(self, route: Route, at: Size, step: Step) -> List<Step> {
  plan = @blocks.get(step) else return []
  sites = own_sites(route, plan)
  if not route.rest_at(at).steps().any(site => site.id == step.id and sites.has(site)) { return [] }

  sites.filter(site => site.is_critical and site.id != step.id).map(without_site)
}

// An inner block's response is no part of the work that's restarted.
fn own_sites(route: Route, plan: Frozen<Plan>) -> List<Step> {
  plan.work.steps().filter(site => not route.layout.is_answer(site))
}

// Whether the stray at `at` is an optional step that a round has passed, while that round still has
// required steps left. It then belongs to that round, and isn't early for the next.
pub fn is_passed_in_round(route: Route, at: Size, step: Step) -> Bool {
  layout = route.layout
  rest = route.rest_at(at)
  if rest.next_steps().any(site => site.id == step.id) { return false }

  layout.mentions_of(step).any(site => {
    around = layout.blocks_around(site)
    optional = around.find_where(block => layout.blocks[block].is_optional()) else return false
    around[optional + 1..].any(block => has_passed(layout.blocks[block], rest, step))
  })
}

// Whether the block is in a round that can't end yet, and that has no place left for the step.
fn has_passed(block: Block, rest: Term, step: Step) -> Bool {
  if not block.has_rounds() { return false }

  left = without_rounds(rest, Set.of(block.work.steps()))
  left.shortest_finish().any(site => block.span.has(site))
    and not left.steps().any(site => site.id == step.id and block.span.has(site))
}

// The work without the rounds that haven't been begun, of the repeat that has these sites.
fn without_rounds(work: Term, sites: Set<Step>) -> Term {
  match work {
    :in_order(parts) => term.in_order(parts.map(part => without_rounds(part, sites)))
    :interleave(parts) => term.interleave(parts.map(part => without_rounds(part, sites)))
    :during(block) => without_rounds(block.uninterrupted(), sites)
    // Work that's under way has been rewritten into one of those.
    :done | :step(_) | :one_of(_) | :any_order(_) | :repeat(_, _) => {
      has_rounds = Set.of(work.steps()).has_all(sites)
      if has_rounds { :done } else { work }
    }
  }
}
