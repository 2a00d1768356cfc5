// A reading only holds the trainee to a job's critical steps if it takes the job in its turn. This
// goes through an account, and holds them to those that its strays call for. Each critical step
// that's done counts for one visit to one job, and for the jobs around that.
import ./attempt { Account }
import ./calls { Call, Scene }
import ./debts { Debt, Shortfall, drop_settled, each_call }
import ./during { Plan }
import ./layout { Layout, Span, without_site }
import ./route { Route, Turn }
import ./strays { Stray }
import ./term { Step }
import ./visits { Laps, Visit, jobs_around }

// `spent` has the positions of the critical strays that counted for some job.
pub data Reckoning { shortfalls: List<Shortfall> = [], spent: Set<Size> = Set() }

// Critical strays that no job has wanted yet, and the visits that each could be for. One that may
// only be repeated work is brief, and lasts until the work goes on.
data Spare { strays: List<Size>, visits: List<Visit>, is_brief: Bool }

// How a critical step was done. A spare came before the strays that it now counts for.
type Source = turn | stray | spare

type Ledger {
  layout: Layout,
  laps: Laps = Laps.new(),
  debts: List<Debt<Call>> = [],
  done: Map<Visit, Set<Step>> = Map(),     // The critical sites that each visit is through with.
  times: Map<(Visit, Step), Int> = Map(),  // How often it has had each critical step as a stray.
  spares: Map<Step, Spare> = Map(),
  reckoning: Reckoning = Reckoning {},
}

// `strays` has each of the account's, by its position.
pub fn reckon(account: Account, route: Route, strays: Map<Size, Stray>) -> Reckoning {
  claim if strays.is_empty() { result.shortfalls.is_empty() }

  if strays.is_empty() { return Reckoning {} }

  var ledger = Ledger { layout: route.layout }
  for at in 0..=account.entries.size {
    for turn in route.turns_at(at) { ledger.take_turn(turn) }
    if route.restarted_at(at) is some(plan) { ledger.restart(plan) }
    if strays.get(at) is some(stray) { ledger.take_stray(account, route, stray) }
    drop_settled(edit ledger.debts)
  }

  ledger.reckoning.shortfalls.extend(ledger.debts.map(debt => debt.shortfall()))
  ledger.reckoning
}

// A skipped step settles a call too, since it has a mistake of its own already.
fn Ledger.take_turn(edit self, turn: Turn) {
  (site, step) = (turn.step, without_site(turn.step))
  @laps.follow(@layout, turn)
  @spares.retain((other, spare) => other != step and not spare.is_brief)
  if step.is_critical
      and not @layout.is_answer(site)
      and jobs_around(@layout, site).first() is some(job) {
    @count_for(@laps.current(@layout, job), site, :turn)
  }

  if @debts.is_empty() { return }

  layout = @layout
  mentions = Set.of(layout.mentions_of(step))
  each_call(edit @debts, (edit call) => {
    is_redone = call.is_timed() and layout.is_redo(site)
    if is_redone or (call.takes_any_visit and call.visit.job.has(site)) { call.settle(mentions) }

    // If a step that the job is waiting for is done twice, the first time may have been for the
    // job.
    if call.wants(mentions) and not call.awaited.has(step) {
      call.awaited.push(step)
    } else {
      call.pass(layout.position(site, call.visit.job))
    }
  })
}

fn Ledger.restart(edit self, plan: Frozen<Plan>) {
  @laps.restart(@layout, plan)
  work = Span.of(plan.work)
  each_call(edit @debts, (edit call) => {
    if work.first <= call.visit.job.first < work.end { call.takes_any_visit = true }
  })
}

// The critical step at the site was done on this visit, and so on the visits that it's part of. A
// job that has the step several times takes as many strays, as no reading holds it to the others.
fn Ledger.count_for(edit self, visit: Visit, site: Step, source: Source) {
  sites = Set.of(@layout.mentions_of(site).filter(other => visit.job.has(other)))
  var jobs = jobs_around(@layout, site)
  jobs.retain(job => job.span.holds(visit.job))
  jobs.dedup_by(job => job.span)
  for job in jobs {
    own = visit.within(job)
    var is_through = true
    if source is not :turn {
      edit times = @times.get_or_insert((own, without_site(site)), 0)
      times += 1
      is_through = times >= job.least_turns(site)
    }

    if is_through { @done.get_or_insert(own, Set()).add_all(sites) }
    each_call(edit @debts, (edit call) => {
      if call.visit == own and (is_through or call.is_timed()) {
        call.settle(if source is :spare { sites.difference(call.not_before) } else { sites })
      }
    })
  }
}

fn Ledger.take_stray(edit self, account: Account, route: Route, stray: Stray) {
  layout = route.layout
  if layout.mentions_of(stray.step).any(site => not jobs_around(layout, site).is_empty()) {
    laps = copy @laps
    @take_from_job(Scene.new(account, route, laps, stray))
  }

  each_call(edit @debts, (edit call) => {
    if layout.follows(stray.step, call.visit.job) { call.pass(:after) }
  })
}

fn Ledger.take_from_job(edit self, scene: Scene) {
  stray = scene.stray
  is_wanted = stray.step.is_critical and @spend(scene)
  if stray.step.is_critical and not is_wanted and stray.due_at is none { @keep_spare(scene) }
  if not is_wanted and not stray.is_answer { @charge(scene, @ways_begun(scene)) }
  @charge(scene, scene.sites_meant().map(site => scene.timed_calls_at(site)))
}

// Counts a critical stray for one visit that wants it, and says whether there was one. The surest
// debt comes first, and then the latest.
fn Ledger.spend(edit self, scene: Scene) -> Bool {
  mentions = copy @layout.mentions_of(scene.stray.step)
  next = scene.next.filter_map(site => scene.visit_at(site))
  skipped: [Turn] = if scene.stray.due_at is some(due) { scene.route.turns_at(due) } else { [] }
  for debt in @debts.sorted_by(debt => (debt.ways.size, -debt.at)) {
    for call in debt.ways.flat_map(way => way) {
      if not call.wants(Set.of(mentions)) { continue }

      // Once the job has been left, it's for another if it begins that or repeats its turn.
      begins_another = not next.is_empty() and not next.any(visit => call.visit.holds(visit))
      if call.stage.has_moved_on() and (begins_another or call.awaited.has(scene.stray.step)) {
        continue
      }

      if skipped.any(turn => mentions.has(turn.step) and not call.visit.job.has(turn.step)) {
        continue
      }

      // It counts for a job inside that one too, such as a round that it requires.
      site = mentions.first_where(site => call.visit.job.has(site)) else panic("the job wants it")
      inner = scene.visit_at(site) else panic("it's in a job")
      is_inner = call.visit.holds(inner) and mentions.count(other => call.visit.job.has(other)) == 1
      @count_for(if is_inner { inner } else { call.visit }, site, :stray)
      @reckoning.spent.add(scene.stray.at)

      // Such a job may have critical steps of its own.
      @charge(scene, [scene.calls_at(site).filter(own => not own.visit.job.holds(call.visit.job))])
      return true
    }
  }

  false
}

fn Ledger.keep_spare(edit self, scene: Scene) {
  Stray { at, step, had_turn, .. } = scene.stray
  var spare = Spare {
    strays: [],
    visits: scene.fresh_visits(),
    is_brief: had_turn and scene.next.is_empty(),
  }

  if @spares.get(step) is some(earlier) and earlier.visits == spare.visits {
    spare.strays.extend(earlier.strays.last_items(spare.visits.size))
  }

  spare.strays.push(at)
  @spares[step] = spare
}

// The calls for each site at which the stray may have begun a job. There are none if it's only
// repeated, or is early or late for a job that's being done, or for work with no critical steps.
fn Ledger.ways_begun(self, scene: Scene) -> List<List<Call>> {
  stray = scene.stray
  if scene.next.is_empty() and (stray.had_turn or stray.due_at is not none) { return [] }
  if scene.ahead.any(site => scene.calls_at(site).is_empty()) { return [] }
  if not scene.next.is_empty() { return scene.next.map(site => scene.calls_at(site)) }

  var ways = List<List<Call>>()
  for site in @layout.mentions_of(stray.step) {
    way = scene.calls_at(site)
    if scene.ahead.is_empty() {
      ways.push(way)
      continue
    }

    visit = way.first()?.visit else continue
    is_ahead = scene.ahead.has(site)
    is_late_for_owing = @debts.any(
      debt => visits_of(debt)
        .any(other => other.job == visit.job and (other != visit or not is_ahead))
    )
    if is_late_for_owing { return [] }
    if is_ahead or @done.has(visit) { ways.push(way) }
  }

  ways
}

// Charges the stray with a debt. It's first paid from what its visits have had, and then from the
// spare strays.
fn Ledger.charge(edit self, scene: Scene, take ways: List<List<Call>>) {
  var debt = Debt { at: scene.stray.at, ways }
  for edit way in debt.ways {
    for edit call in way {
      sites = @done.get(call.visit) else continue
      call.owed = call.owed.after(sites.difference(call.not_before))
    }
  }

  if debt.ways.is_empty() or debt.is_paid() { return }

  // Whatever is done from now on is for this visit, so a debt for an earlier one is closed, unless
  // this one will do for it.
  for earlier in @debts.take() {
    if not is_before(earlier, debt) {
      @debts.push(earlier)
    } else if earlier.ways.any(way => way.any(call => call.takes_any_visit)) {
      @debts.push(moved_to(earlier, visits_of(debt)))
    } else {
      @reckoning.shortfalls.push(earlier.shortfall())
    }
  }

  all = debt.ways.flat_map(way => way)
  @debts.push(debt)
  for call in all {
    for step in @spares.keys() {
      // A timed call is for the steps that come after the stray, so it can't be one of them.
      if not (call.is_timed() and step == scene.stray.step) { @spend_spare(step, call) }
    }
  }
}

// Counts an earlier stray of the step for the call's visit, if it could have been for that.
fn Ledger.spend_spare(edit self, step: Step, call: Call) {
  sites = @layout.mentions_of(step)
    .filter(site => call.visit.job.has(site) and not call.not_before.has(site))
  if not call.wants(Set.of(sites)) { return }

  visit = copy (@spares[step].visits.first_where(visit => call.visit.holds(visit)) else return)
  site = sites.first_where(site => visit.job.has(site)) else return
  at = @spares[step].strays.pop() else return
  @reckoning.spent.add(at)
  @count_for(visit, site, :spare)
}

// Whether the other debt is for the same jobs, on a later visit.
fn is_before(debt: Debt<Call>, other: Debt<Call>) -> Bool {
  (mine, theirs) = (visits_of(debt), visits_of(other))
  mine.map(visit => visit.job) == theirs.map(visit => visit.job)
    and mine.map(visit => visit.laps.reversed()) < theirs.map(visit => visit.laps.reversed())
}

fn visits_of(debt: Debt<Call>) -> List<Visit> {
  debt.ways.flat_map(way => way.map(call => call.visit))
}

// `visits` has one for each call, in order.
fn moved_to(debt: Debt<Call>, visits: [Visit]) -> Debt<Call> {
  var moved = copy debt, at = 0
  for edit way in moved.ways {
    for edit call in way {
      if call.takes_any_visit { call.visit = visits[at] }
      at += 1
    }
  }

  moved
}
