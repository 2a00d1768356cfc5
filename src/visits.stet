// A job is work that a trainee may take on or not: an optional block, an alternative, or a round
// that isn't required. The work may come to it again in each round and after each restart, and a
// critical step only counts for the visit that it was done on.
import ./during { Plan }
import ./layout { Layout, Span }
import ./need { Need }
import ./obligations
import ./route { Turn }
import ./term { Step, Term }

pub data Job {
  work: Term,  // This has its sites.
  span: Span,
  loops: List<Size>,  // The blocks that can come back to it, from the innermost out.
  is_optional: Bool,
  is_in_rounds: Bool,  // It's inside another repeat.
}

pub fn Job.has_step(self, layout: Layout, step: Step) -> Bool {
  layout.mentions_of(step).any(site => @span.has(site))
}

// Whether getting to the site takes a new visit to the job, when `rest` is left to do.
pub fn Job.is_begun_again(self, layout: Layout, rest: Term, site: Step) -> Bool {
  @span.has(site) and @loops.any(at => begins_round(layout, at, rest, site))
}

// The fewest turns of the step that the job can be done with.
pub fn Job.least_turns(self, step: Step) -> Int { least_turns_in(@work, step.id) }

fn least_turns_in(work: Term, id: Size) -> Int {
  match work {
    :done => 0
    :step(step) => if step.id == id { 1 } else { 0 }
    :in_order(parts) | :any_order(parts) | :interleave(parts) =>
      parts.sum(part => least_turns_in(part, id))
    :one_of(parts) =>
      parts.map(part => least_turns_in(part, id)).min() else panic("a choice has parts")
    :repeat(body, rounds) => rounds.least * least_turns_in(body.value, id)
    :during(block) => least_turns_in(block.rest, id)
  }
}

// `laps` says which round each of the job's loops is on, or how often it has restarted.
pub data Visit { job: Span, laps: List<Int> }

// The jobs that hold the site, from the innermost out. A response is no job, and nor is any block
// in it, since responses.stet has the rules for those.
pub fn jobs_around(layout: Layout, site: Step) -> List<Job> {
  around = layout.blocks_around(site)
  var jobs = List<Job>()
  var part = Term.step(site)
  var span = Span { first: site.site, end: site.site + 1 }
  for at in around {
    block = layout.blocks[at]
    match block.work {
      :one_of(_) => jobs.push(job_of(layout, around, at, part, span))
      :repeat(body, rounds) => if rounds.most != rounds.least {
        jobs.push(job_of(layout, around, at, body.value, block.span))
      }
      :during(inner) => if layout.is_answer(site) and not Span.of(inner.plan.work).has(site) {
        jobs.clear()
      }
      :done | :step(_) | :in_order(_) | :any_order(_) | :interleave(_) => {}
    }

    (part, span) = (block.work, block.span)
  }

  jobs
}

fn job_of(layout: Layout, around: [Size], own: Size, work: Term, span: Span) -> Job {
  loops = around.filter(at => {
    block = layout.blocks[at]
    block.span.holds(span) and (block.has_rounds() or block.work is :during(_))
  })

  is_in_rounds = loops.any(at => at > own and layout.blocks[at].has_rounds())
  Job { work, span, loops, is_optional: layout.blocks[own].is_optional(), is_in_rounds }
}

// The optional jobs around the site that its step can begin, each with the critical steps that this
// calls for. A site in a response or a redo begins none.
pub fn jobs_begun_by(layout: Layout, site: Step) -> List<(Job, Need)> {
  if layout.is_answer(site) { return [] }

  jobs_around(layout, site).filter(job => job.is_optional).filter_map(job => {
    rests = layout.mentions_of(site).flat_map(mention => job.work.after(:step(mention)))
    owed = try need.one_of(rests.map(obligations.required))
    if owed.is_nothing() { none } else { some((job, owed)) }
  })
}

// The visit to a job around this visit's, or to the same one, that this visit is part of.
pub fn Visit.within(self, job: Job) -> Visit {
  Visit { job: job.span, laps: @laps.last_items(job.loops.size) }
}

// Whether the other visit is this one, or is part of it.
pub fn Visit.holds(self, other: Visit) -> Bool {
  @job.holds(other.job) and other.laps.last_items(@laps.size) == @laps
}

// The laps so far, by block. A block starts counting again in each lap of one around it.
pub type Laps { counts: Map<Size, Int> = Map() }

pub fn Laps.new() -> Laps { Laps {} }

// It has to be given each turn and each restart, in order.
pub fn Laps.follow(edit self, layout: Layout, turn: Turn) {
  if layout.is_answer(turn.step) { return }

  for at in reverse layout.blocks_around(turn.step) {
    if begins_round(layout, at, turn.rest, turn.step) { @begin_lap(layout, at) }
  }
}

pub fn Laps.restart(edit self, layout: Layout, plan: Frozen<Plan>) {
  at = layout.blocks.find_where(block => block.work is :during(own) and own.plan == plan)
    else panic("the route's blocks are the layout's")
  @begin_lap(layout, at)
}

fn Laps.begin_lap(edit self, layout: Layout, at: Size) {
  span = layout.blocks[at].span
  @counts.retain((other, _) => other >= at or not span.holds(layout.blocks[other].span))
  @counts.increment(at)
}

// The visit that the work is on, or was on last. A repeat that hasn't begun is on its first round.
pub fn Laps.current(self, layout: Layout, job: Job) -> Visit {
  Visit { job: job.span, laps: job.loops.map(at => @counts.get(at) else first_lap(layout, at)) }
}

fn first_lap(layout: Layout, at: Size) -> Int {
  if layout.blocks[at].has_rounds() { 1 } else { 0 }
}

// The first visit that has the site ahead, when `rest` is left to do.
pub fn Laps.ahead(self, layout: Layout, job: Job, rest: Term, site: Step) -> Visit {
  var visit = @current(layout, job)
  outermost =
    job.loops.find_last_where(at => begins_round(layout, at, rest, site)) else return visit
  for inner in 0..outermost { visit.laps[inner] = first_lap(layout, job.loops[inner]) }
  visit.laps[outermost] = (@counts.get(job.loops[outermost]) else 0) + 1
  visit
}

// Whether the block at `at` needs a new round to get to the site.
fn begins_round(layout: Layout, at: Size, rest: Term, site: Step) -> Bool {
  block = layout.blocks[at]
  block.work is :repeat(round, _) and block.has_rounds() and not is_left(rest, round, site)
}

// Whether the work has the site, outside the repeats of this round.
fn is_left(work: Term, round: Frozen<Term>, site: Step) -> Bool {
  match work {
    :done => false
    :step(step) => step == site
    :in_order(parts) | :one_of(parts) | :any_order(parts) | :interleave(parts) =>
      parts.any(part => is_left(part, round, site))
    :repeat(body, _) => body != round and is_left(body.value, round, site)
    :during(block) => is_left(block.rest, round, site)
  }
}
