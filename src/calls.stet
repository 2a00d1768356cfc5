// A stray commits the trainee to its job, and so calls for the job's critical steps. If it can
// begin an optional job, the later ones have to come after it, and before any work that follows the
// job. This says which visits a stray may be for, and what it calls for on each.
import ./attempt { Account }
import ./debts { Owing }
import ./jumps
import ./layout { Layout, Position, Span, without_site }
import ./need { Need }
import ./obligations
import ./route { Route, Turn }
import ./strays { Stray }
import ./term { Step }
import ./visits { Job, Laps, Visit, jobs_around, jobs_begun_by }

// A stray in its place on the route.
pub type Scene {
  account: read Account,
  pub readonly route: read Route,
  laps: Laps,
  pub readonly stray: Stray,
  pub readonly next: List<Step>,   // Its sites that are among the next moves,
  pub readonly ahead: List<Step>,  // and those that it could be early for.
}

pub fn Scene.new(account: Account, route: Route, laps: Laps, stray: Stray) -> Scene {
  rest = route.rest_at(stray.at)
  sites = route.layout.mentions_of(stray.step).filter(site => not route.layout.is_answer(site))
  next = rest.next_steps().intersection(Set.of(sites)).keys()
  ahead = if jumps.is_passed_in_round(route, stray.at, stray.step) {
    List<Step>()
  } else {
    rest.steps().filter(site => sites.has(site))
  }

  Scene { account, route, laps, stray, next, ahead }
}

// Whether the stray is for a visit that has the site ahead, and not for the last one.
fn Scene.is_for_later(self, site: Step) -> Bool {
  is_early = if @stray.due_at is some(due) { due > @stray.at } else { not @stray.had_turn }
  @next.has(site) or (is_early and @ahead.has(site))
}

fn Scene.visit_to(self, job: Job, site: Step) -> Visit {
  if not @is_for_later(site) { return @laps.current(@route.layout, job) }

  @laps.ahead(@route.layout, job, @route.rest_at(@stray.at), site)
}

// The visit to the site's innermost job that the stray would be for.
pub fn Scene.visit_at(self, site: Step) -> Visit? {
  @visit_to(try jobs_around(@route.layout, site).first(), site)
}

// The visits that the stray could be for, if it isn't repeated work.
pub fn Scene.fresh_visits(self) -> List<Visit> {
  fresh = Scene { ..self, stray: Stray { ..@stray, had_turn: false } }
  sites: [Step] = if @next.is_empty() { @route.layout.mentions_of(@stray.step) } else { @next }
  sites.filter_map(site => fresh.visit_at(site))
}

// How far the work has got with a job.
pub type Stage =
  | ahead      // It hasn't come to the job yet.
  | passed_by  // It has moved on without coming to the job.
  | reached    // It has come to the job, so any other work is moving on.
  | left       // It has come to the job, and moved on.

pub fn Stage.has_moved_on(self) -> Bool { self is :passed_by | :left }

// The stage once work has been done at a position. With no next round, only a restart goes back to
// the work before a job or to its rivals, so that's only moving on if the job `is_in_rounds`.
table stage_after(stage: Stage, position: Position, is_in_rounds: Bool) -> Stage {
  :ahead     | :inside                | _    => :reached
  :ahead     | :after                 | _    => :passed_by
  :passed_by | :inside                | _    => :left
  :reached   | :after or :either_side | _    => :left
  :reached   | :before or :instead    | true => :left
  _          | _                      | _    => stage
}

// A timed call's steps have to come before the trainee moves on. `late` has those that didn't.
pub type Timing = untimed | timed(late: List<Step>)

// What a stray called for on one visit to a job. `owed` is in sites.
pub data Call {
  visit: Visit,
  is_in_rounds: Bool,  // This is the job's.
  owed: Need,
  not_before: Set<Step>,  // Doing these before the stray doesn't count.
  timing: Timing = :untimed,
  stage: Stage = :reached,
  // Any visit to the job will do if a restart has dropped this one, or the stray is early for it.
  takes_any_visit: Bool = false,
  awaited: List<Step> = [],  // Those of its steps that other work has had a turn of.
}

pub fn Call.is_timed(self) -> Bool { @timing is :timed(_) }

pub Call is Owing {
  fn unpaid(self) -> read Need { @owed }
  fn paid_late(self) -> List<Step> {
    if @timing is :timed(late) { late } else { [] }
  }
}

pub fn Call.wants(self, sites: Set<Step>) -> Bool { @owed.after(sites) != @owed }

// One step was done, which counts for these of its sites.
pub fn Call.settle(edit self, sites: Set<Step>) {
  if not @wants(sites) { return }

  if @stage.has_moved_on() and edit @timing is :timed(late) {
    late.push(without_site(sites.keys()[0]))
  }

  @owed = @owed.after(sites)
}

// Work has been done at this position.
pub fn Call.pass(edit self, position: Position) {
  @stage = stage_after(@stage, position, @is_in_rounds)
}

// The critical steps of each job around the site, from the innermost out.
pub fn Scene.calls_at(self, site: Step) -> List<Call> {
  layout = @route.layout
  var calls = List<Call>(), mistaken = Set<Step>()
  for job in jobs_around(layout, site) {
    var owed = obligations.with_step(job.work, site)
    if job.least_turns(site) <= 1 { owed = owed.after(Set.of(layout.mentions_of(site))) }
    if owed.is_nothing() { continue }

    not_before = if @is_for_later(site) { critical_after(layout, site, job) } else { Set() }
    mistaken.add_all(@mistaken_sites(job, site, not_before))
    calls.push(@call_on(job, site, owed.after(mistaken), not_before))
  }

  calls
}

// The later critical steps of each optional job that the site begins.
pub fn Scene.timed_calls_at(self, site: Step) -> List<Call> {
  jobs_begun_by(@route.layout, site).map(((job, later)) => {
    (stage, not_before) = (@stage_of(job, site), critical_after(@route.layout, site, job))
    owed = if stage.has_moved_on() {
      later
    } else {
      later.after(@mistaken_sites(job, site, not_before))
    }

    Call {
      ..@call_on(job, site, owed, not_before),
      timing: :timed([]),
      stage,
      takes_any_visit: @next.is_empty() and @stray.due_at is some(due) and due > @stray.at,
    }
  })
}

fn Scene.call_on(self, job: Job, site: Step, take owed: Need, take not_before: Set<Step>) -> Call {
  Call { visit: @visit_to(job, site), is_in_rounds: job.is_in_rounds, owed, not_before }
}

// How far the work had got with the job, when the stray began it at the site.
fn Scene.stage_of(self, job: Job, site: Step) -> Stage {
  at = @stray.at
  (last, since) = @route.last_position(at, job.span)

  // The job may be ahead again, in the next round or after a restart.
  is_ahead =
    (@stray.is_premature() or not job.is_in_rounds) and @route.rest_at(at).steps().has(site)
  position: Position = if @next.has(site) { :inside } else if is_ahead { :before } else { last }
  has_strayed_past = last is not :after
    and @account.entries[since..at].any(
      entry => entry is :stray(step, _) and @route.layout.follows(step, job.span)
    )

  match position {
    :before => if has_strayed_past { :passed_by } else { :ahead }
    :after => :left
    :inside | :either_side | :instead | :beside => if has_strayed_past { :left } else { :reached }
  }
}

// The job's critical sites that come after this one.
fn critical_after(layout: Layout, site: Step, job: Job) -> Set<Step> {
  span = Span.of(:step(site))
  Set.of(
    job.work.steps().filter(other => other.is_critical and layout.position(other, span) is :after)
  )
}

// The job's critical sites that were done for it, though the reading gives them to other work.
fn Scene.mistaken_sites(self, job: Job, site: Step, not_before: Set<Step>) -> Set<Step> {
  @mistaken_for_others(job, not_before).union(@mistaken_for_last_round(job, site))
}

// A reading may give this job's critical step to a shorter job that has the same step: a rival
// alternative, or optional work next to it. These are its sites here, if nothing else that was done
// says that the trainee took on the other job.
fn Scene.mistaken_for_others(self, job: Job, not_before: Set<Step>) -> Set<Step> {
  (layout, at) = (@route.layout, @stray.at)
  (before, after) = (@route.turns_before(at), @route.turns_from(at))
  turns = @turns_near(job, before.size, away => before[before.size - 1 - away], :after)
    + @turns_near(job, after.size, away => after[away], :before)
  foreign = turns.filter(turn => @is_foreign(job, turn))

  var sites = Set<Step>()
  for turn in turns {
    if not (turn.step.is_critical and job.has_step(layout, turn.step)) { continue }

    other = jobs_around(layout, turn.step).first() else continue
    can_do_without = other.is_optional or layout.position(turn.step, job.span) is :instead
    if not can_do_without or foreign.any(each => other.span.has(each.step)) { continue }

    // A stray from some third job would have as good a claim to it.
    between = @account.entries[min(turn.at, at)..max(turn.at, at)]
    if between.any(entry => entry is :stray(step, _) and not job.has_step(layout, step)) {
      continue
    }

    own = layout.mentions_of(turn.step).filter(site => job.span.has(site))
    sites.extend(own.filter(site => turn.at > at or not not_before.has(site)))
  }

  sites
}

// A stray may be for a further round, when the last one needs nothing more. A reading can still
// give the last one the steps that follow, as more of a repeat at its end. These are their critical
// sites.
fn Scene.mistaken_for_last_round(self, job: Job, site: Step) -> Set<Step> {
  (layout, rest) = (@route.layout, @route.rest_at(@stray.at))
  if @visit_to(job, site) == @laps.current(layout, job) { return Set() }
  if not rest.next_steps().any(next => job.is_begun_again(layout, rest, next)) { return Set() }

  var times = Map<Step, Int>()
  for turn in @route.turns_from(@stray.at) {
    if layout.position(turn.step, job.span) is :beside { continue }
    if not job.span.has(turn.step) or job.is_begun_again(layout, turn.rest, turn.step) { break }
    if turn.step.is_critical { times.increment(turn.step) }
  }

  Set.of(times.keys().filter(step => times[step] >= job.least_turns(step)))
}

// Whether the turn was an action that the job has no step for.
fn Scene.is_foreign(self, job: Job, turn: Turn) -> Bool {
  turn.is_done(@account) and not job.has_step(@route.layout, turn.step)
}

// The turns on one side of the stray, as far as the first that's foreign to the job. `turn_at` goes
// away from the stray. A rival alternative may be beyond other work that's at `between`.
fn Scene.turns_near(
  self,
  job: Job,
  count: Size,
  turn_at: fn(Size) -> Turn,
  between: Position,
) -> List<Turn> {
  layout = @route.layout
  var first = 0
  while first < count and [between, :beside].has(layout.position(turn_at(first).step, job.span)) {
    first += 1
  }

  if first == count or layout.position(turn_at(first).step, job.span) is not :instead { first = 0 }

  var turns = List<Turn>()
  for away in first..count {
    turn = turn_at(away)
    position = layout.position(turn.step, job.span)
    if position is :inside { break }

    turns.push(turn)
    if position is not :beside and @is_foreign(job, turn) { break }
  }

  turns
}

// The sites that the stray could stand for. A step that's repeated or late stands for its last
// turn, unless it could only begin a job now.
pub fn Scene.sites_meant(self) -> List<Step> {
  sites = @route.layout.mentions_of(@stray.step)
  if sites.size == 1 { return sites }

  rest = @route.rest_at(@stray.at)
  next = rest.next_steps().intersection(Set.of(sites)).keys()
  if not next.is_empty() and next.all(site => not jobs_begun_by(@route.layout, site).is_empty()) {
    return next
  }

  if @stray.is_premature() {
    ahead = rest.steps().filter(site => sites.has(site))
    if not ahead.is_empty() { return ahead }
  }

  last = @route.turns_before(@stray.at).last_where(turn => sites.has(turn.step)) else return sites
  [last.step]
}
