// A plain model of procedures with events, written from README.md and NOTES.md. It only knows
// correct attempts: it lists every state that one could be in, and calls nothing of the program's.
import random { Rng }
import ./logs { names_in }
import ./model { Afterward, Kind, Times }

// A capital is a critical step.
pub const steps: List<Text> = ["a", "b", "C", "d", "h", "I", "j", "k"]
pub const events: List<Text> = ["alarm", "call", "siren"]

const wheels: List<Text> = ["1", "2", "3"]

const wheel_steps: List<Text> =
  wheels.flat_map(wheel => ["JACK", "check", "lower"].map(step => "{step}.{wheel}"))

const responses: List<Text> = ["", "h", "h I", "h I j", "k", "I k", "b h"]

// A redo repeats `a`, at most `redo_turns` times, and then `wheel_redo` for each unfinished wheel.
pub data Rule {
  event: Text,
  response: List<Text>,
  afterward: Afterward,
  redo_turns: Int,
  wheel_redo: List<Text> = [],
}

pub type Job =
  | step(Text)
  | block(Kind, List<Job>)
  | repeat(Times, rounds_done: Int, Job)
  | during(Job, List<Rule>)
  | under_way(Frozen<Progress>)

// A `during` between its first step and its last.
pub data Progress {
  work: Job,
  rules: List<Rule>,
  left: Job,
  turns_of_a: Int = 0,       // In the work itself, and not in a redo.
  reached: List<Text> = [],  // The wheels' steps that the work has had, sorted.
  owed: List<Owed> = [],
  owed_inside: Job = :block(:in_order, []),  // What inner blocks owed when this one restarted.
}

// What's left of a response. In a list of these, the latest comes first.
pub data Owed { event: Text, left: List<Text>, is_optional: Bool = false, is_idle: Bool = false }

// `waiting` holds the responses to events that interrupted nothing, and to any that came since.
pub data State { waiting: List<Owed> = [], job: Job }

fn nothing() -> Job { :block(:in_order, []) }

fn Owed.may_stop(self) -> Bool { @is_optional or @left.is_empty() }

fn Job.may_stop(self) -> Bool {
  match self {
    :step(_) => false
    :block(:one_of, parts) => parts.any(part => part.may_stop())
    :block(_, parts) => parts.all(part => part.may_stop())
    :repeat(times, rounds_done, body) => rounds_done >= times.least or body.may_stop()
    :during(work, _) => work.may_stop()
    :under_way(block) => block.all_owed().may_stop() and block.left.may_stop()
  }
}

fn is_for(step: Str, wheel: Str) -> Bool { step.ends_with(".{wheel}") }

fn Job.can_do_without(self, wheel: Str) -> Bool {
  match self {
    :step(name) => not is_for(name, wheel)
    :block(:one_of, parts) => parts.any(part => part.can_do_without(wheel))
    :block(_, parts) => parts.all(part => part.can_do_without(wheel))
    :repeat(times, rounds_done, body) => rounds_done >= times.least or body.can_do_without(wheel)
    :during(work, _) => work.can_do_without(wheel)
    :under_way(block) => block.left.can_do_without(wheel)
  }
}

fn Job.is_over(self) -> Bool {
  match self {
    :step(_) | :during(_, _) | :under_way(_) => false
    :block(_, parts) => parts.all(part => part.is_over())
    :repeat(times, rounds_done, _) => times.most == rounds_done
  }
}

fn Job.after_step(self, name: Str) -> List<Job> {
  match self {
    :step(due) => if due == name { [nothing()] } else { [] }
    :block(kind, parts) => block_after_step(kind, parts, name)
    :repeat(times, rounds_done, body) => {
      if @is_over() { return [] }

      later: Job = :repeat(times, min(rounds_done + 1, 2), body)
      body.after_step(name).map(left => Job.block(:in_order, [left, later]))
    }
    :during(work, rules) => Progress { work, rules, left: work }.after_step(name)
    :under_way(block) => block.after_step(name)
  }
}

fn block_after_step(kind: Kind, parts: [Job], name: Str) -> List<Job> {
  var jobs = List<Job>()
  for at, part in parts {
    for left in part.after_step(name) {
      jobs.push(match kind {
        :one_of => left
        :in_order => :block(kind, [left] + parts[at + 1..])
        :any_order => :block(:in_order, [left, :block(kind, parts[..at] + parts[at + 1..])])
        :interleave => :block(kind, parts[..at] + [left] + parts[at + 1..])
      })
    }

    if kind is :in_order and not part.may_stop() { break }
  }

  jobs
}

fn Progress.after_step(self, name: Str) -> List<Job> {
  var next = self
  next.owed.retain(owed => not owed.left.is_empty())
  if edit next.owed.first() is some(owed) {
    if owed.left.remove(0) != name { return [] }
    return [:under_way(Frozen.of(next))]
  }

  if not @owed_inside.is_over() {
    return @owed_inside.after_step(name)
      .map(owed_inside => Job.under_way(Frozen.of(Progress { ..next, owed_inside })))
  }

  @left.after_step(name).map(left => {
    if left.is_over() { return nothing() }

    is_own = name == "a" and left.all_owed().size() == @left.all_owed().size()
    turns_of_a = @turns_of_a + if is_own { 1 } else { 0 }
    var reached = @reached
    if wheel_steps.has(name) { reached.push_unique(name) }
    :under_way(Frozen.of(Progress { ..next, left, turns_of_a, reached: reached.sorted() }))
  })
}

// How many steps there are in what's owed.
fn Job.size(self) -> Int {
  if self is :block(_, parts) { parts.sum(part => part.size()) } else { 1 }
}

fn Job.all_owed(self) -> Job {
  match self {
    :step(_) | :repeat(_, _, _) | :during(_, _) => nothing()
    :block(kind, parts) => :block(kind, parts.map(part => part.all_owed()))
    :under_way(block) => block.all_owed()
  }
}

fn Progress.all_owed(self) -> Job {
  own = @owed.flat_map(owed => owed.left.map(name => Job.step(name)))
  :block(:in_order, own + [@owed_inside, @left.all_owed()])
}

// Interrupts the block that's under way for the event, if there is one, and returns what's owed.
// The block keeps that itself if it `is_held`.
fn Job.interrupt(edit self, event: Str, is_held: Bool) -> Owed? {
  if edit self is :block(_, parts) {
    for edit part in parts {
      if part.interrupt(event, is_held) is some(owed) { return owed }
    }
  }

  :under_way(block) = self else return none
  var next = block.value
  owed = next.interrupt(event, is_held)
  self = :under_way(Frozen.of(next))
  owed
}

fn Progress.interrupt(edit self, event: Str, is_held: Bool) -> Owed? {
  rule = @rules.first_where(rule => rule.event == event) else return @left.interrupt(event, is_held)
  var owed = Owed { event, left: rule.response }
  if rule.afterward is :redo { owed.left.grow_by(min(@turns_of_a, rule.redo_turns), "a") }
  for wheel in wheels.filter(wheel => not @left.can_do_without(wheel)) {
    owed.left.extend(
      rule.wheel_redo.map(step => "{step}.{wheel}").filter(step => @reached.has(step))
    )
  }

  if rule.afterward is :restart {
    @owed_inside = :block(:in_order, [@owed_inside, @left.all_owed()])
    @left = @work
    @turns_of_a = 0
    @reached.clear()
  }

  @owed.retain(earlier => earlier.event != event)
  if is_held { @owed.insert(0, owed) }
  owed
}

pub fn State.may_stop(self) -> Bool { @waiting.all(owed => owed.may_stop()) and @job.may_stop() }

// What would be owed if the event came now. It's none if that would interrupt nothing.
pub fn State.response_to(self, event: Str) -> List<Text>? {
  var job = @job
  job.interrupt(event, true)?.left
}

// Whether the step is in the work of a block that's owed a critical response to the event.
pub fn State.forbids(self, step: Str, event: Str) -> Bool {
  @job.forbids(step, event, @waiting.filter(owed => not owed.is_idle))
}

fn Job.forbids(self, step: Str, event: Str, waiting: [Owed]) -> Bool {
  if self is :block(_, parts) { return parts.any(part => part.forbids(step, event, waiting)) }

  :under_way(block) = self else return false
  is_owed = block.rules.any(rule => rule.event == event)
    and (block.owed + waiting).any(owed => owed.event == event and owed.left.has("I"))
  (is_owed and block.work.has_step(step)) or block.left.forbids(step, event, waiting)
}

fn Job.has_step(self, step: Str) -> Bool {
  match self {
    :step(name) => name == step
    :block(_, parts) => parts.any(part => part.has_step(step))
    :repeat(_, _, body) | :during(body, _) => body.has_step(step)
    :under_way(block) => block.work.has_step(step)
  }
}

fn State.after_step(self, name: Str) -> List<State> {
  var states = List<State>()
  for at, owed in @waiting {
    if owed.left.first() == name {
      var waiting = [Owed { ..owed, left: owed.left[1..], is_optional: false }] + @waiting[at + 1..]
      for edit earlier in waiting[1..] {
        is_covered = earlier.left.all(step => not is_critical(step) or owed.left.has(step))
        if earlier.is_idle and earlier.event == owed.event and is_covered {
          earlier.is_optional = true
        }
      }

      states.push(State { waiting, job: @job })
    }

    if not owed.may_stop() { return states }
  }

  states + @job.after_step(name).map(job => State { job })
}

fn State.after_event(self, event: Str, rules: [Rule], may_ignore: Bool) -> List<State> {
  var job = @job
  owed = job.interrupt(event, false) else {
    offers = rules
      .filter(rule => rule.event == event and not rule.response.is_empty())
      .map(rule => Owed { event, left: rule.response, is_optional: may_ignore, is_idle: true })
    if offers.is_empty() { return [self] }
    return offers.map(offer => State { waiting: [offer] + @waiting, job })
  }

  var states = List<State>()
  if @waiting.any(earlier => not earlier.left.is_empty()) {
    others = @waiting.filter(earlier => earlier.is_idle or earlier.event != event)
    states.push(State { waiting: [owed] + others, job })
  }

  if @waiting.all(earlier => earlier.may_stop()) {
    job = @job
    _ = job.interrupt(event, true)
    states.push(State { job })
  }

  states
}

pub fn is_critical(step: Str) -> Bool { step == step.upper_ascii() }

// Every state that a correct attempt could be in. It's empty once the attempt has gone wrong.
pub data Trainee { steps: List<Text>, rules: List<Rule>, may_ignore: Bool, states: Set<State> }

// One who may not ignore an event answers it even if it interrupts nothing.
pub fn Trainee.new(job: Job, may_ignore: Bool = true) -> Trainee {
  known = steps + wheel_steps.filter(step => job.has_step(step))
  Trainee { steps: known, rules: rules_in(job), may_ignore, states: Set.of([State { job }]) }
}

pub fn Trainee.after(self, actions: [Text]) -> Trainee {
  var states = @states
  for name in actions {
    states = Set.of(states.keys().flat_map(state => if events.has(name) {
      state.after_event(name, @rules, @may_ignore)
    } else {
      state.after_step(name)
    }))
  }

  Trainee { ..self, states }
}

pub fn Trainee.may_stop(self) -> Bool { @states.any(state => state.may_stop()) }

pub fn Trainee.next_steps(self) -> List<Text> {
  @steps.filter(step => @states.any(state => not state.after_step(step).is_empty()))
}

pub fn allows(job: Job, actions: [Text]) -> Bool { Trainee.new(job).after(actions).may_stop() }

fn rules_in(job: Job) -> List<Rule> {
  match job {
    :step(_) | :under_way(_) => []
    :block(_, parts) => parts.flat_map(rules_in)
    :repeat(_, _, body) => rules_in(body)
    :during(work, rules) => rules + rules_in(work)
  }
}

// The job in the procedure language.
pub fn source_of(job: Job) -> Text {
  match job {
    :step(name) => name
    :block(kind, parts) => "{kind.name.replace("_", " ")} \{ {parts.map(source_of).join(" ")} }"
    :repeat(times, _, body) => "{times.text} \{ {source_of(body)} }"
    :during(work, rules) => "during \{ {source_of(work)} } {rules.map(source_of_rule).join(" ")}"
    :under_way(_) => panic("only an attempt begins a block")
  }
}

fn source_of_rule(rule: Rule) -> Text {
  response = if rule.response.is_empty() { "" } else { "\{ {rule.response.join(" ")} }" }
  var redo = "repeat {rule.redo_turns} \{ a }"
  if not rule.wheel_redo.is_empty() {
    redo.add(" for each unfinished wheel in order \{ {rule.wheel_redo.join(" ")} }")
  }

  afterward = rule.afterward.text.replace("\{ a }", "\{ {redo} }")
  "on {rule.event} {response} {afterward}"
}

fn pick<T: Copy>(edit rng: Rng, items: [T]) -> T { items[rng.below(items.size)] }

// A procedure with at least one `during`. They may be nested, repeated, interleaved or in a row.
pub fn draw_job(edit rng: Rng) -> Job {
  loop {
    job = draw_part(edit rng, rng.between(2, 4), events)
    if not rules_in(job).is_empty() { return job }
  }
}

// Only the `free` events may be named, since no two blocks can be under way for one event.
fn draw_part(edit rng: Rng, depth: Int, free: [Text]) -> Job {
  if depth == 0 or rng.below(5) == 0 { return :step(pick(edit rng, steps[..4])) }
  if rng.below(6) == 0 {
    return :repeat(pick(edit rng, Times.all), 0, draw_part(edit rng, depth - 1, free))
  }

  if not free.is_empty() and rng.below(2) == 0 { return draw_during(edit rng, depth, free) }

  kind = pick(edit rng, [Kind.in_order, :in_order, :one_of, :any_order, :interleave])
  if kind is :interleave {
    cut = rng.below(free.size + 1)
    first = draw_part(edit rng, depth - 1, free[..cut])
    return :block(kind, [first, draw_part(edit rng, depth - 1, free[cut..])])
  }

  :block(kind, [draw_part(edit rng, depth - 1, free), draw_part(edit rng, depth - 1, free)])
}

fn draw_during(edit rng: Rng, depth: Int, free: [Text]) -> Job {
  own = rng.sample(free, if free.size > 1 and rng.below(4) == 0 { 2 } else { 1 })
  var parts: List<Job> = [draw_part(edit rng, depth - 1, free.filter(event => not own.has(event)))]

  // A redo repeats `a`, so every block holds one.
  parts.insert(rng.below(2), :step("a"))
  rules = own.map(event => Rule {
    event,
    response: names_in(pick(edit rng, responses)),
    afterward: pick(edit rng, Afterward.all),
    redo_turns: rng.between(1, 3),
  })

  :during(:block(pick(edit rng, [Kind.in_order, :in_order, :interleave]), parts), rules)
}

// A block that does a drawn job on each wheel, and has the unfinished ones redone.
pub fn draw_wheels(edit rng: Rng) -> Job {
  kind = pick(edit rng, [Kind.in_order, :any_order, :interleave, :one_of])
  free: List<Text> = if kind is :interleave { [] } else { ["call"] }
  var body: List<Job> = [:step("C"), :step("b")]
  body.insert(rng.below(3), draw_part(edit rng, 1, free))
  copies = wheels.map(wheel => Job.block(:in_order, body).on_wheel(wheel))

  var parts: List<Job> = [:block(kind, copies)]
  parts.insert(rng.below(2), :step("a"))
  var rules: List<Rule> = [
    Rule {
      event: "siren",
      response: names_in(pick(edit rng, responses)),
      afterward: :redo,
      redo_turns: 1,
      wheel_redo: rng.sample(["JACK", "check"], rng.between(1, 2)).map(step => copy step),
    },
  ]

  if rng.below(3) == 0 {
    afterward = pick(edit rng, Afterward.all)
    rules.push(Rule { event: "alarm", response: ["k"], afterward, redo_turns: 1 })
  }

  :block(:in_order, [:during(:block(:in_order, parts), rules), :step("d")])
}

// A test that calls this runs on both kinds of procedure.
pub fn draw_either(edit rng: Rng) -> Job {
  if each(false, true) { draw_wheels(edit rng) } else { draw_job(edit rng) }
}

// Every step of the work but `a` becomes the wheel's.
fn Job.on_wheel(self, wheel: Str) -> Job {
  match self {
    :step("b") => :step("check.{wheel}")
    :step("C") => :step("JACK.{wheel}")
    :step("d") => :step("lower.{wheel}")
    :step(_) | :under_way(_) => self
    :block(kind, parts) => :block(kind, parts.map(part => part.on_wheel(wheel)))
    :repeat(times, rounds_done, body) => :repeat(times, rounds_done, body.on_wheel(wheel))
    :during(work, rules) => :during(work.on_wheel(wheel), rules)
  }
}

// A correct attempt with up to four events, which come at any time and often close together.
pub fn draw_attempt(edit rng: Rng, job: Job, may_ignore: Bool = true) -> List<Text> {
  var trainee = Trainee.new(job, may_ignore), actions = List<Text>(), events_left = 4
  loop {
    next = trainee.next_steps()
    if events_left > 0 and rng.below(4) == 0 {
      events_left -= 1
      actions.push(pick(edit rng, trainee.rules).event)
    } else if trainee.may_stop() and (next.is_empty() or rng.below(3) == 0) {
      return actions
    } else {
      actions.push(pick(edit rng, next))
    }

    trainee = trainee.after(actions.last_items(1))
  }
}

// The actions with one left out, one added, or two swapped.
pub fn with_slip(edit rng: Rng, actions: [Text]) -> List<Text> {
  var changed = copy actions
  at = rng.below(actions.size + 1)
  match rng.below(3) {
    0 if at < actions.size => _ = changed.remove(at)
    1 if at + 1 < actions.size => changed.swap(at, at + 1)
    else => {
      names = steps + events + wheel_steps.filter(step => actions.has(step))
      changed.insert(at, pick(edit rng, names))
    }
  }

  changed
}
