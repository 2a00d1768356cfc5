// A step that can begin an optional job calls for the job's later critical steps, whenever it's
// done. They have to come after it, and before any work that follows the job. A reading only holds
// the trainee to that for a step in its turn, so these rules are for the strays.
import ./attempt { Account }
import ./layout { Layout, Position, Span, without_site }
import ./need { Need }
import ./obligations
import ./route { Route, Turn }
import ./term { Step }

// The critical steps that were never done after the stray at `at`, and those that came too late.
pub data Lapse { at: Size, missed: List<Step> = [], late: List<Step> = [] }

data Stray { at: Size, step: Step, is_early: Bool }

// What a stray called for in one job.
data Call {
  job: Span,
  is_in_rounds: Bool,
  owed: Need,
  is_reached: Bool,  // The work has got to the job, so any other work is moving on from it.
  is_overdue: Bool,
  late: List<Step> = [],
}

// Each way has the calls for one site that the stray could stand for. Any way will do.
data Debt { at: Size, ways: List<List<Call>> }

// `early` has the positions of the strays that are premature.
pub fn lapses_in(account: Account, route: Route, early: Set<Size>) -> List<Lapse> {
  claim if account.is_flawless() { result.is_empty() }

  var lapses = List<Lapse>(), debts = List<Debt>(), done_before = Set<Step>()
  for at in 0..=account.entries.size {
    entry = account.entries.get(at)
    turns = route.turns_at(at)
    var done = account.passed_at(at)
    if entry is some(:stray(step, _)) { done.push(step) }

    each_call(edit debts, (edit call) => {
      for step in done { call.settle(step) }
      for turn in turns { call.pass(route.layout.position(turn.step, call.job)) }
      if entry is some(:stray(step, _)) and follows(route.layout, step, call.job) {
        call.is_overdue = true
      }
    })

    if entry is some(:stray(step, _)) {
      stray = Stray { at, step, is_early: early.has(at) }

      // A premature step lists what it jumped already.
      if not stray.is_early { lapses.push(Lapse { at, late: overtaken_by(route, stray) }) }

      ways =
        sites_meant(route, stray).map(site => calls_of(account, route, stray, site, done_before))
      debts.push(Debt { at, ways })
    }

    done_before.extend(done.filter(step => step.is_critical))

    // The earliest of equal debts stands for them all, so they don't pile up in a long attempt.
    for debt in debts.take() {
      if debt.is_paid() or debts.any(earlier => earlier.ways == debt.ways) { continue }
      debts.push(debt)
    }
  }

  lapses + debts.map(debt => debt.lapse())
}

fn each_call(edit debts: List<Debt>, change: fn(edit Call)) {
  for edit debt in debts {
    for edit way in debt.ways {
      for edit call in way { change(edit call) }
    }
  }
}

// The step was done or skipped. A skipped step has a mistake of its own already.
fn Call.settle(edit self, step: Step) {
  if not step.is_critical { return }

  left = @owed.after(Set.of([step]))
  if @is_overdue and left != @owed { @late.push(step) }
  @owed = left
}

// The work has had a turn at this position.
fn Call.pass(edit self, position: Position) {
  match position {
    :inside => @is_reached = true
    :after => @is_overdue = true
    :either_side => if @is_reached { @is_overdue = true }
    // With no next round, only a restart goes back to these.
    :before | :instead => if @is_reached and @is_in_rounds { @is_overdue = true }
    :beside => {}
  }
}

fn Debt.is_paid(self) -> Bool {
  @ways.any(way => way.all(call => call.owed.is_nothing() and call.late.is_empty()))
}

fn Debt.lapse(self) -> Lapse {
  each_lapse = @ways.map(way => Lapse {
    at: @at,
    missed: need.all_of(way.map(call => call.owed)).shortest().keys(),
    late: way.flat_map(call => call.late),
  })

  each_lapse.min_by(lapse => (lapse.missed.size, lapse.late.size)) else panic("a step has a site")
}

// The sites that the stray could stand for. A step that's repeated or late stands for its last
// turn, unless it could only begin a job now.
fn sites_meant(route: Route, stray: Stray) -> List<Step> {
  sites = route.layout.mentions_of(stray.step)
  if sites.size == 1 { return sites }

  rest = route.rest_at(stray.at)
  next = rest.next_steps().intersection(Set.of(sites)).keys()
  if not next.is_empty() and next.all(site => not jobs_begun_by(route.layout, site).is_empty()) {
    return next
  }

  if stray.is_early {
    ahead = rest.steps().filter(site => sites.has(site))
    if not ahead.is_empty() { return ahead }
  }

  last = route.turns_before(stray.at).last_where(turn => sites.has(turn.step)) else return sites
  [last.step]
}

// The jobs around the site that its step can begin, each with the critical steps that this calls
// for. A response has its own rules.
fn jobs_begun_by(layout: Layout, site: Step) -> List<(Size, Need)> {
  if layout.is_answer(site) { return [] }

  layout.blocks_around(site).filter(at => layout.blocks[at].is_optional()).filter_map(at => {
    rests = layout.blocks[at].written.after(:step(without_site(site)))
    owed = try need.one_of(rests.map(obligations.required))
    if owed.is_nothing() { none } else { some((at, owed)) }
  })
}

fn calls_of(
  account: Account,
  route: Route,
  stray: Stray,
  site: Step,
  done_before: Set<Step>,
) -> List<Call> {
  layout = route.layout
  rest = route.rest_at(stray.at)
  jobs_begun_by(layout, site).map(((block, all_owed)) => {
    job = layout.blocks[block].span
    is_in_rounds =
      layout.blocks_around(site).any(outer => outer > block and layout.blocks[outer].has_rounds())
    (last, since) = last_position(route, stray.at, job)

    // The job may be ahead again, in the next round or after a restart.
    is_next = rest.next_steps().has(site)
    is_ahead = (stray.is_early or not is_in_rounds) and rest.steps().has(site)
    position: Position = if is_next { :inside } else if is_ahead { :before } else { last }
    has_strayed_past = last is not :after
      and account.entries[since..stray.at].any(
        entry => entry is :stray(step, _) and follows(layout, step, job)
      )

    // If the job's steps may come in any order, those that have been done aren't later ones.
    settled = done_before.filter(step => not is_next and not comes_later(layout, step, site, job))
    Call {
      job,
      is_in_rounds,
      owed: all_owed.after(settled),
      is_reached: position is not :before,
      is_overdue: position is :after or has_strayed_past,
    }
  })
}

// Whether the job has the step somewhere after the site.
fn comes_later(layout: Layout, step: Step, site: Step, job: Span) -> Bool {
  layout.mentions_of(step)
    .any(other => job.has(other) and layout.position(other, Span.of(:step(site))) is :after)
}

// How far the work had got before `at`, seen from the job, and the action that this goes back to:
// the last of the work in front of the job, or else the job's first.
fn last_position(route: Route, at: Size, job: Span) -> (Position, Size) {
  var begun: Size? = none
  for turn in reverse route.turns_before(at) {
    // A redo takes the trainee back into the job, wherever the work had got to.
    is_redone = route.layout.is_answer(turn.step)
      and route.layout.mentions_of(turn.step).any(site => job.has(site))
    if is_redone { return (:inside, turn.at) }

    match route.layout.position(turn.step, job) {
      :beside | :either_side => {}
      :inside => begun = turn.at
      :after => return if begun is some(first) { (:inside, first) } else { (:after, turn.at) }
      position => return (if begun is none { position } else { :inside }, turn.at)
    }
  }

  (if begun is none { :before } else { :inside }, 0)
}

// Whether the step can only be work that follows the job.
fn follows(layout: Layout, step: Step, job: Span) -> Bool {
  layout.mentions_of(step).all(site => layout.position(site, job) is :after)
}

// The critical steps of a job that the stray moved on from, though they went on to have their
// turn. Either the job was under way, or the stray passed it by just before it was begun.
fn overtaken_by(route: Route, stray: Stray) -> List<Step> {
  layout = route.layout
  rest = route.rest_at(stray.at)
  var late = List<Step>()
  for block in layout.blocks {
    job = block.span
    if not (block.is_optional() and follows(layout, stray.step, job)) { continue }

    turns = turns_in(layout, route.turns_from(stray.at), job)
    if turns.is_empty() { continue }

    if rest.shortest_finish().any(site => job.has(site)) {
      late.extend(turns)
    } else if rest.next_steps().any(site => site.id == stray.step.id)
        and last_position(route, stray.at, job).0 is :before {
      late.extend(turns[1..])
    }
  }

  late.filter(site => site.is_critical).map(without_site)
}

// Those of the steps that a job calls for again, by being begun after the stray at `at` moved on
// from it and before the stray's own turn. They were `done` in time, but are too late for that.
pub fn called_for_again(
  account: Account,
  route: Route,
  at: Size,
  stray: Step,
  done: [Step],
) -> List<Step> {
  critical = done.filter(step => step.is_critical)
  var late = List<Step>()
  for turn in route.turns_from(at) {
    if critical.is_empty() or turn.step.id == stray.id { break }
    if not (account.entries.get(turn.at) is some(:taken(:step(step), _))
        and step.id == turn.step.id) {
      continue
    }

    for (block, owed) in jobs_begun_by(route.layout, turn.step) {
      if not follows(route.layout, stray, route.layout.blocks[block].span) { continue }
      late.extend(critical.filter(step => owed.after(Set.of([step])) != owed))
    }
  }

  late
}

// The first of the work's turns, for as long as they stay in the job.
fn turns_in(layout: Layout, turns: [Turn], job: Span) -> List<Step> {
  var inside = List<Step>()
  for turn in turns {
    match layout.position(turn.step, job) {
      :inside => if not layout.is_answer(turn.step) { inside.push(turn.step) }
      :beside => {}
      :before | :after | :either_side | :instead => break
    }
  }

  inside
}
