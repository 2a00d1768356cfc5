// Which things an event finds unfinished goes by the actions before it. Otherwise a reading could
// save itself a long redo by calling a thing's last step late, or excuse work on a finished thing
// by calling that step premature. But a thing that the trainee leaves for good may have been
// finished, with its last step forgotten.
import ./during { During, Interruption }
import ./proofs/rewriting { is_sound }
import ./resumed { ToCome }
import ./term { Event, Step, Term, Thing, Way }

// What the leading readings make of the things when an event comes.
pub type Findings {
  event: Event,
  resumed: List<Thing>,  // The trainee left these earlier, and goes back to them.
  surely: Set<Thing> = Set(),  // These are unfinished in all of them,
  perhaps: Set<Thing>,  // and these in some.
  left: Set<Thing> = Set(),  // These are the unfinished ones that the trainee never goes back to.
  pub readonly excused: Set<Step> = Set(),  // The steps that are only redone for those.
}

// `leaders` has the work that's left in each leading reading. `to_come` is none if the later
// actions aren't known yet.
pub fn Findings.new(leaders: [Term], event: Event, resumed: [Thing], to_come: ToCome?) -> Findings {
  var findings = Findings { event, resumed, perhaps: Set.of(resumed) }
  findings.surely = findings.unfinished_in(leaders[0])
  for work in leaders {
    things = findings.unfinished_in(work)
    findings.surely.retain_all(things)
    findings.perhaps.add_all(things)
    if not things.is_empty() and to_come is some(steps) { findings.add_left(work, things, steps) }
  }

  findings
}

fn Findings.add_left(edit self, work: Term, things: Set<Thing>, to_come: ToCome) {
  (block, interruption) = during.interrupted_in(work, @event) else panic("it has unfinished things")
  continued =
    block.plan.work.steps().filter(step => to_come.has(step)).filter_map(step => step.thing)
  left = things.difference(Set.of(continued))
  if left.is_empty() { return }

  @left.add_all(left)
  owed = Set.of(block.answer(interruption, things.difference(left)).steps())
  @excused.extend(block.answer(interruption, things).steps().filter(step => not owed.has(step)))
}

// Whether a reading agrees with them, if the event takes its work from `before` to `after`. Where
// the leaders differ it may go with either, but not change sides by forgetting a step now.
// Nor may it begin a thing that was left by forgetting a step now.
pub fn Findings.allow(self, before: Term, after: Term) -> Bool {
  own = @unfinished_in(before)
  if @resumed.any(thing => @surely.has(thing) and not own.has(thing)) { return false }

  owed = @surely.union(@perhaps.intersection(own))
  (block, interruption) = during.interrupted_in(after, @event) else return owed.is_empty()
  things = @unfinished(block.value, interruption)
  @perhaps.has_all(things)
    and owed.difference(things).all(thing => @left.has(thing) and block.has_begun(thing))
}

// Skips the last step of each thing that the trainee leaves, if that's all it lacks. The block has
// to go on after it.
pub fn Findings.way_leaving(self, work: Term) -> Way {
  claim every event: Event { is_sound(work, :event(event), result.skipped, result.rest) }

  var way = Way { rest: work }
  for thing in @left {
    (step, rest) = @last_step(way.rest, thing) else continue
    way = Way { skipped: way.skipped + [step], rest }
  }

  way
}

// The kindest step that would finish the thing now, and the work after it.
fn Findings.last_step(self, work: Term, thing: Thing) -> (Step, Term)? {
  claim if result is some((step, rest)) { is_sound(work, :step(step), [], rest) }

  if not @unfinished_in(work).has(thing) { return none }

  steps = work.next_steps().keys().filter(step => step.thing == thing)
  for step in steps.sorted_by(step => (step.is_critical, step.marks)) {
    for rest in work.after(:step(step)) {
      (block, interruption) = during.interrupted_in(rest, @event) else continue
      if not block.unfinished(interruption).has(thing) { return (step, rest) }
    }
  }

  none
}

// What the event would call for if no thing was unfinished. It's none unless some thing is.
pub fn answer_without_things(work: Term, event: Event) -> Term? {
  (block, interruption) = try during.interrupted_in(work, event)
  if block.unfinished(interruption).is_empty() { none } else { block.answer(interruption, Set()) }
}

fn Findings.unfinished_in(self, work: Term) -> Set<Thing> {
  (block, interruption) = during.interrupted_in(work, @event) else return Set()
  @unfinished(block.value, interruption)
}

fn Findings.unfinished(self, block: During, interruption: Interruption) -> Set<Thing> {
  block.unfinished(interruption).union(Set.of(@resumed.filter(thing => block.has_begun(thing))))
}
