// An account says which steps had their turn, and this works out at which site each one did. It
// goes through the account again, on the procedure's layout. Where several routes fit, it takes the
// one that's earliest in the procedure.
import ./attempt { Account }
import ./during { Plan }
import ./layout { Layout, Position, Span }
import ./term { Event, Step, Term }

// Copies of a job give many routes that are as good as each other, so only this many are followed.
const kept_routes = 100

// The step was done at its site by the action at `at`, or was skipped just before it. `rest` is
// what was left to do until then.
pub data Turn { at: Size, step: Step, rest: Term = :done }

// Whether the turn's step was done, and not skipped.
pub fn Turn.is_done(self, account: Account) -> Bool {
  account.entries.get(@at) is some(:taken(:step(step), _)) and step.id == @step.id
}

pub type Route {
  pub readonly layout: Layout,
  turns: List<Turn> = [],
  restarts: Map<Size, Frozen<Plan>> = Map(),  // The block that each event restarted.
  rests: Map<Size, Term> = Map(),             // What was left to do at each stray.
}

// Routes share the notes that they have in common.
type Trail =
  | start
  | turn(Turn, earlier: Frozen<Trail>)
  | stray(at: Size, rest: Term, earlier: Frozen<Trail>)
  | restart(at: Size, plan: Frozen<Plan>, earlier: Frozen<Trail>)

// The trail that leads to each point in the work, with the best first.
type Routes = Map<Term, Frozen<Trail>>

// The response to an event that interrupted nothing is no part of the work, so a step that one
// offers needn't have a site. Straight after the event, that's the likelier explanation.
type Offer = not_offered | earlier | latest

// Only strays are judged by the route, so an account that has none gets an empty one.
pub fn Route.new(account: Account) -> Route {
  var route = Route { layout: Layout.new(account.work) }
  if not account.entries.any(entry => entry is :stray(_, _)) { return route }

  var trail = best_trail(account, route.layout)
  loop {
    trail = match trail.value {
      :start => break
      :turn(turn, earlier) => {
        route.turns.push(turn)
        earlier
      }
      :stray(at, rest, earlier) => {
        route.rests[at] = rest
        earlier
      }
      :restart(at, plan, earlier) => {
        route.restarts[at] = plan
        earlier
      }
    }
  }

  route.turns.reverse()
  route
}

fn best_trail(account: Account, layout: Layout) -> Frozen<Trail> {
  var routes = Routes(), idle = Set<Event>(), offered = Set<Step>(), is_latest = false
  routes[layout.work] = Frozen.of(:start)
  for at in 0..=account.entries.size {
    for step in account.passed_at(at) {
      is_latest = is_latest and offered.has(step)
      offer: Offer = if is_latest {
        :latest
      } else if offered.has(step) {
        :earlier
      } else {
        :not_offered
      }

      routes = after_step(routes, layout, Turn { at, step }, offer)
    }

    entry = account.entries.get(at) else break
    match entry {
      :taken(:step(_), _) | :unknown(_) => {}
      :taken(:event(event), _) => {
        if account.revisits.get(at) is some(things) {
          routes = Map.of(
            routes.entry_list(),
            each => (things.applied_to(layout.work, each.key, event), each.value),
          )
        }

        routes = after_event(routes, at, event)
        is_latest = false
      }
      :ignored(event) => {
        if idle.add(event) { offered.extend(account.work.any_response_to(event).steps()) }
        is_latest = true
      }
      :stray(_, _) => for rest, edit trail in routes { trail = Frozen.of(:stray(at, rest, trail)) }
    }
  }

  routes.value_at(routes.keys().find_where(rest => rest.can_end()) else 0)
}

fn after_step(routes: Routes, layout: Layout, turn: Turn, offer: Offer) -> Routes {
  var next = Routes()
  for rest, trail in routes {
    if offer is :latest { _ = next.get_or_insert(rest, trail) }
    for step in rest.next_steps() {
      if step.id != turn.step.id or next.size >= kept_routes { continue }

      for later in rest.after(:step(step)) {
        _ = next.get_or_insert(later, Frozen.of(:turn(Turn { ..turn, step, rest }, trail)))
      }
    }

    if next.size >= kept_routes { break }
    if offer is :earlier { _ = next.get_or_insert(rest, trail) }
  }

  if not next.is_empty() { return next }

  // The route that fits wasn't kept, so this catches up by the shortest way.
  ways = layout.mentions_of(turn.step)
    .flat_map(step => routes.key_at(0).ways_to(:step(step)).map(way => (step, way)))
  (step, way) = ways.min_by(((_, way)) => way.skipped.size) else return routes
  next[way.rest] =
    Frozen.of(:turn(Turn { ..turn, step, rest: routes.key_at(0) }, routes.value_at(0)))
  next
}

fn after_event(routes: Routes, at: Size, event: Event) -> Routes {
  var next = Routes()
  for rest, trail in routes {
    (block, interruption) = during.interrupted_in(rest, event) else continue
    is_restart = interruption.afterward is :restart
    noted = if is_restart { Frozen.of(Trail.restart(at, block.plan, trail)) } else { trail }
    for later in rest.after(:event(event)) { _ = next.get_or_insert(later, noted) }
  }

  if next.is_empty() { routes } else { next }
}

// What was left to do when the stray at `at` came, with its sites.
pub fn Route.rest_at(self, at: Size) -> read Term { @rests.get(at) else panic("it's a stray") }

// The block that the action at `at` restarted, with its sites.
pub fn Route.restarted_at(self, at: Size) -> Frozen<Plan>? { @restarts.get(at) }

pub fn Route.turns_before(self, at: Size) -> [Turn] { @turns[..@first_turn_at(at)] }

pub fn Route.turns_at(self, at: Size) -> [Turn] {
  @turns[@first_turn_at(at)..@first_turn_at(at + 1)]
}

pub fn Route.turns_from(self, at: Size) -> [Turn] { @turns[@first_turn_at(at)..] }

fn Route.first_turn_at(self, at: Size) -> Size { @turns.partition_point(turn => turn.at < at) }

// How far the work had got before `at`, seen from the job, and the action that this goes back to:
// the last of the work in front of the job, or else the job's first.
pub fn Route.last_position(self, at: Size, job: Span) -> (Position, Size) {
  var begun: Size? = none
  for turn in reverse @turns_before(at) {
    // A redo takes the trainee back into the job, wherever the work had got to.
    is_redone =
      @layout.is_answer(turn.step) and @layout.mentions_of(turn.step).any(site => job.has(site))
    if is_redone { return (:inside, turn.at) }

    match @layout.position(turn.step, job) {
      :beside | :either_side => {}
      :inside => begun = turn.at
      :after => return if begun is some(first) { (:inside, first) } else { (:after, turn.at) }
      position => return (if begun is none { position } else { :inside }, turn.at)
    }
  }

  (if begun is none { :before } else { :inside }, 0)
}
