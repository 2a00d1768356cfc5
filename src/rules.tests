// The rules in NOTES.md, tried against the model on drawn procedures with events.
import random
import ./attempt { Attempt }
import ./event_model { Job, Trainee, allows, draw_attempt, draw_either, source_of, with_slip }
import ./fixtures { assess_log, procedure_of }
import ./mistakes { Mistake }
import ./procedure { Procedure }
import ./report

// A seed says little, so a rule that's broken is reported with the procedure and the actions.
fn holds(rule: Bool, job: Job, actions: [Text]) -> Bool {
  if not rule {
    panic("broken by `{actions.join(" ")}` in `{source_of(job)}`")
  }

  rule
}

fn shown_moves(written: Procedure, actions: [Text], attempt: Attempt) -> Set<Text> {
  advice = report.progress(written, actions, attempt, false)
  moves = advice.cut_text("next: ").1 else panic("no next moves in {advice}")
  Set.of(moves.trim().split_text(", ").map(move => copy move))
}

test "until a mistake, the next moves are exactly the model's" (seed: u64) {
  var rng = random.new(seed)
  job = draw_either(edit rng)
  written = procedure_of(source_of(job))
  for _ in 0..4 {
    actions = draw_attempt(edit rng, job)
    var attempt = Attempt.new(written.work), trainee = Trainee.new(job)
    for at, name in actions {
      attempt.do_named(written, name)
      trainee = trainee.after([name])

      var allowed = Set.of(trainee.next_steps())
      if trainee.may_stop() { allowed.add("(finish)") }
      expect holds(shown_moves(written, actions[..=at], attempt) == allowed, job, actions[..=at])
    }
  }
}

test "exactly the attempts that the model allows get full marks" (seed: u64) {
  var rng = random.new(seed)
  job = draw_either(edit rng)
  written = procedure_of(source_of(job))
  for _ in 0..2 {
    correct = draw_attempt(edit rng, job)
    result = assess_log(written, correct)
    expect holds(result.mistakes == [] and result.score.lost == 0 and result.is_pass, job, correct)

    for _ in 0..4 {
      actions = with_slip(edit rng, correct)
      is_allowed = actions.all(name => written.ids.has(name)) and allows(job, actions)
      marked = assess_log(written, actions)
      expect holds(marked.mistakes.is_empty() == is_allowed, job, actions)
      expect holds((marked.score.percent() == 100) == is_allowed, job, actions)
    }
  }
}

// Each step that could be put back somewhere to make the attempt correct.
fn fillers(job: Job, actions: [Text]) -> Set<Text> {
  var found = Set<Text>(), trainee = Trainee.new(job)
  for at in 0..=actions.size {
    found.extend(
      trainee.next_steps().filter(step => trainee.after([step] + actions[at..]).may_stop())
    )
    trainee = trainee.after(actions[at..].first_items(1))
  }

  found
}

// Whether an event from `from` on came while the actions so far left its block under way.
fn is_interrupted(job: Job, actions: [Text], from: Size) -> Bool {
  any at in from..actions.size {
    Trainee.new(job)
      .after(actions[..at]).states
      .any(state => state.response_to(actions[at]) is not none)
  }
}

test "a forgotten step is the only mistake, wherever the events come" (seed: u64) {
  var rng = random.new(seed)
  job = draw_either(edit rng)
  written = procedure_of(source_of(job))
  for may_ignore in [false, true] {
    correct = draw_attempt(edit rng, job, may_ignore)
    for at, forgotten in correct {
      actions = correct[..at] + correct[at + 1..]
      if event_model.events.has(forgotten) or allows(job, actions) { continue }

      // Ignoring an event is a mistake of its own if the omission left the event's block
      // unfinished.
      answers_all = Trainee.new(job, may_ignore: false).after(correct).may_stop()
      if not answers_all and is_interrupted(job, actions, at) { continue }

      result = assess_log(written, actions)
      expect holds(result.mistakes is [Mistake { fault: :missed(_), .. }], job, actions)

      // Another step may fit just as well.
      step = result.mistakes[0].fault.step() else panic("a missed step")
      expect holds(fillers(job, actions).has(written.name_of(step)), job, actions)
      expect holds(result.score.lost == 1 and result.is_pass == not step.is_critical, job, actions)
    }
  }
}

test "a critical response that's never given fails, whatever else goes wrong" (seed: u64) {
  var rng = random.new(seed)
  job = draw_either(edit rng)
  written = procedure_of(source_of(job))
  for _ in 0..3 {
    correct = draw_attempt(edit rng, job)
    for at, event in correct {
      // However the attempt so far is read, the event interrupts it and calls for `I`.
      trainee = Trainee.new(job).after(correct[..at])
      is_certain =
        trainee.states.all(state => state.response_to(event) is some(steps) and steps.has("I"))
      if not is_certain { continue }

      ignored = correct[at + 1..].filter(name => name != "I")
      for later in [
        ignored,
        with_slip(edit rng, ignored),
        ignored.filter(name => name is not "h" | "j" | "k"),
      ] {
        if later.has("I") { continue }
        actions = correct[..=at] + later
        result = assess_log(written, actions)

        // The same actions may be a correct attempt with another step forgotten.
        if result.is_pass and result.mistakes.size == 1 and not fillers(job, actions).is_empty() {
          continue
        }

        expect holds(not result.is_pass, job, actions)
      }
    }
  }
}

test "no step of a block may be done while its critical response is due" (seed: u64) {
  var rng = random.new(seed)
  job = draw_either(edit rng)
  written = procedure_of(source_of(job))
  for _ in 0..3 {
    correct = draw_attempt(edit rng, job)
    for at in 1..correct.size {
      trainee = Trainee.new(job).after(correct[..at])
      for event in event_model.events {
        event_at = correct[..at].find_last_where(name => name == event) else continue

        // A reading may count another response's `I` as this one's.
        if correct[event_at..at].has("I") { continue }

        for step in trainee.steps {
          if not trainee.states.all(state => state.forbids(step, event)) { continue }
          if trainee.next_steps().has(step) or correct[event_at..at].has(step) { continue }

          // The same actions may be a correct attempt with a step forgotten.
          actions = correct[..at] + [step] + correct[at..]
          if allows(job, actions) or not fillers(job, actions).is_empty() { continue }

          expect holds(not assess_log(written, actions).is_pass, job, actions)
        }
      }
    }
  }
}

test "repeating easy work neither raises the score nor turns a fail into a pass" (seed: u64) {
  var rng = random.new(seed)
  job = draw_either(edit rng)
  written = procedure_of("interleave \{ {source_of(job)} repeat 1 or more \{ e } }")
  for _ in 0..2 {
    correct = draw_attempt(edit rng, job)
    slipped = with_slip(edit rng, correct)
    var actions: List<Text> = ["e"] + with_slip(edit rng, slipped)
    before = assess_log(written, actions)

    // Work between an event and its optional response would be a new mistake, so none goes there.
    until = actions.find_where(name => event_model.events.has(name)) else actions.size
    actions.push("e")
    for _ in 0..3 { actions.insert(rng.between(1, until), "e") }

    after = assess_log(written, actions)
    expect holds(after.score.percent() <= before.score.percent(), job, actions)
    expect holds(before.is_pass or not after.is_pass, job, actions)
  }
}
