import random
import ./fixtures { procedure_of }
import ./model { Recipe }

// Whether the procedure allows exactly this order, with every event interrupting something.
fn allows(work: Str, actions: Str) -> Bool {
  written = procedure_of(work)
  var rests: List<Term> = [written.work]
  for name in actions.words() {
    action = written.action_named(name) else return false
    rests = rests.flat_map(rest => rest.after(action))
  }

  rests.any(rest => rest.can_end())
}

test "work resumes after the response" {
  work = `during { a b c } on call { h i }`
  expect allows(work, "a b c") and allows(work, "a call h i b call h i c")
  expect not allows(work, "a call h b i c") and not allows(work, "a call h i a b c")
}

test "a restart repeats the whole block" {
  work = `x during { a b c } on alarm { h } then restart`
  expect allows(work, "x a b alarm h a b c") and allows(work, "x a alarm h alarm h a b c")
  expect not allows(work, "x a b alarm h c") and not allows(work, "x a alarm h x a b c")
}

test "a redo repeats just those of its steps that were done" {
  work = `during { any order { a b c } d } on call { h } then redo { a b }`
  expect allows(work, "c call h a b d") and allows(work, "b call h b a c d")
  expect allows(work, "b a call h a b c d") and not allows(work, "b a call h b a c d")
  expect not allows(work, "a call h b c d")
}

test "a redo of alternatives repeats the one that was chosen" {
  work = `during { one of { a b } c } on call then redo { one of { a b } }`
  expect allows(work, "a call a c")
    and not allows(work, "a call b c")
    and not allows(work, "a call c")
}

test "a step that two alternatives share doesn't excuse the rest of a redo" {
  choice = `one of { in order { x A } in order { x B } }`
  work = "during \{ {choice} c } on call then redo \{ {choice} }"
  expect allows(work, "x A call x A c") and not allows(work, "x A call x c")
}

test "a redo of a choice takes all that was done of it, or a whole alternative" (seed: u64) {
  var rng = random.new(seed)
  names: List<Text> = ["a", "B", "c", "D"]
  alternatives = List.filled_by(3, _ => rng.sample(names, rng.between(1, 4)))
  choice = alternatives.map(steps => "in order \{ {steps.join(" ")} }").join(" ")
  work = "during \{ one of \{ {choice} } z } on call then redo \{ one of \{ {choice} } }"
  for taken in alternatives {
    for cut in 1..=taken.size {
      done = taken[..cut]
      (start, end) = ("{done.join(" ")} call", "{taken[cut..].join(" ")} z")
      expect allows(work, "{start} {done.join(" ")} {end}")

      // The trainer let a shorter alternative stand for the redo, if all of its steps were done.
      if alternatives.any(other => other.size < cut and other.all(step => done.has(step))) {
        continue
      }

      for left_out in done {
        expect not allows(work, "{start} {done.filter(step => step != left_out).join(" ")} {end}")
      }
    }
  }
}

test "a redo keeps a step's earliest turns, and its optional rounds" {
  listed = `during { a b a c z } on call then redo { a b a c }`
  expect allows(listed, "a b call a b a c z") and not allows(listed, "a b call b a a c z")

  ranged = `during { repeat 3 { a } z } on call then redo { repeat 2 to 3 { a } }`
  expect allows(ranged, "a call a a a z") and allows(ranged, "a call a a a a z")
  expect not allows(ranged, "a call a a z") and not allows(ranged, "a call a a a a a z")

  open_ended = `during { a b z } on call then redo { a b repeat 0 or more { a b } }`
  expect allows(open_ended, "a b call a b z") and allows(open_ended, "a b call a b a b a b z")

  inside = `during { repeat 3 { a } z } on call then redo { optional { repeat 3 { a } } }`
  expect allows(inside, "a call a a z") and allows(inside, "a call a a a z")
}

test "a redo counts turns that were chosen, or that parts share" {
  for (work, done, later) in [
    (`repeat 4 { one of { a b } }`, "b a", "a a"),
    (`repeat 4 { one of { in order { a b } in order { c d } } }`, "c d a b a", "b c d"),
    (`one of { a b } a c`, "b a", "c"),
    (`any order { in order { j a c } in order { j b c } }`, "j b c", "j a c"),
  ] {
    redone = "during \{ {work} z } on call then redo \{ {work} }"
    expect allows(redone, "{done} call {done} {later} z")
    expect not allows(redone, "{done} call {done[2..]} {later} z")
  }
}

test "rounds that are cut short don't stand for an alternative" {
  choice = `one of { repeat 3 { a } in order { a B } }`
  work = "during \{ {choice} z } on call then redo \{ {choice} }"
  expect allows(work, "a B call a B z") and not allows(work, "a B call a z")
}

test "an inner block's redo adds no turn to an outer block's" {
  inner = `during { repeat 3 { a } } on alarm then redo { a }`
  work = "during \{ {inner} z } on call then redo \{ repeat 3 \{ a } }"
  expect allows(work, "a alarm a call a a a z") and not allows(work, "a alarm a call a a a a z")
}

// Work whose rounds are all required, with each step in one place.
fn draw_rounds(edit rng: random.Rng, edit names: List<Text>, depth: Int) -> Text {
  if depth == 0 or rng.below(4) == 0 { return names.remove(0) }

  first = draw_rounds(edit rng, edit names, depth - 1)
  kinds: List<Text> = ["in order", "any order", "interleave", "repeat 2", "repeat 3"]
  "{kinds[rng.below(kinds.size)]} \{ {first} {draw_rounds(edit rng, edit names, depth - 1)} }"
}

test "a redo of all the work is just what was done, and then the work resumes" (seed: u64) {
  var rng = random.new(seed)
  var names: List<Text> = ["a", "B", "c", "D", "e", "f", "g", "h"]
  rounds = draw_rounds(edit rng, edit names, 3)
  work = "during \{ {rounds} z } on call then redo \{ {rounds} }"
  written = procedure_of(rounds)
  var order = List<Text>(), rest = written.work
  while rng.choice(rest.next_steps().keys()) is some(step) {
    order.push(written.name_of(step))
    rest = rest.after(:step(step))[0]
  }

  cut = rng.between(1, order.size)
  (done, later) = (order[..cut].join(" "), "{order[cut..].join(" ")} z")
  expect allows(work, "{done} call {done} {later}")
  expect allows(work, "{done} call {done} call {done} {later}")
  for at in 0..cut {
    fewer = (order[..at] + order[at + 1..cut]).join(" ")
    expect not allows(work, "{done} call {fewer} {later}")
  }
}

test "no redo requires a step more often than it was done" (done: Recipe, redone: Recipe) {
  shape = model.shape_of(done)
  redo = model.source_of(model.shape_of(redone))
  work = "during \{ {model.source_of(shape)} z a b c } on call then redo \{ {redo} }"
  written = procedure_of(work)
  call = written.action_named("call") else panic("the work names it")
  for order in model.all_orders(3).filter(order => model.allows(shape, order)) {
    steps = order.filter_map(letter => written.action_named(letter.name))
    var rests: List<Term> = [written.work]
    for action in steps + [call] { rests = rests.flat_map(rest => rest.after(action)) }

    // Some way to do the redo takes no more than was done.
    for rest in rests { expect can_end_within(rest.responses_due(), steps) }
  }
}

fn can_end_within(work: Term, steps: [Action]) -> Bool {
  work.can_end() or any at in 0..steps.size {
    work.after(steps[at]).any(rest => can_end_within(rest, steps[..at] + steps[at + 1..]))
  }
}

test "a response can itself be interrupted" {
  work = `during { a b } on call { h i } on alarm { j }`
  expect allows(work, "a call h alarm j i b") and not allows(work, "a call h alarm i j b")
  expect allows(work, "a call h call h i b") and not allows(work, "a call h call i b")
}

test "an inner block's event waits for the outer block's response" {
  work = `during { during { a b } on call { h } c } on alarm { j }`
  expect allows(work, "a alarm call j h b c") and allows(work, "a call alarm j h b c")
  expect not allows(work, "a b call h c")
}

test "a restart doesn't let the trainee off an inner block's response" {
  work = `during { during { a b } on siren { h I } c } on call { k } then restart`
  expect allows(work, "a siren h call k I a b c") and not allows(work, "a siren h call k a b c")
  expect allows(work, "a siren call k h call k I a b c")
  expect not allows(work, "a siren call call k a b c")
}

test "only the interrupted part of an interleave is suspended" {
  expect allows(`interleave { during { a b } on call { h } z }`, "a call z h b")
}

test "a redo has copies for just the things that are unfinished" {
  wheels = `for each wheel interleaved { jack check lower }`
  start = "jack.1 check.1 lower.1 jack.3 check.3 jack.2 call"
  end = "check.2 lower.2 lower.3"
  for (order, right, wrong) in [
    ("", "jack.3 check.3 jack.2", "jack.3 jack.2 check.3"),
    ("in order", "jack.2 jack.3 check.3", "jack.3 check.3 jack.2"),
    ("interleaved", "jack.3 jack.2 check.3", "jack.3 check.3"),
  ] {
    work = "during \{ {wheels} } on call then redo \{ for each unfinished wheel {order} \{ jack check } }"
    expect allows(work, "{start} {right} {end}") and not allows(work, "{start} {wrong} {end}")
    expect not allows(work, "{start} jack.1 check.1 {right} {end}")
  }
}

test "any step for a thing begins it, and optional work doesn't keep it unfinished" {
  wheels = `for each wheel in order { a jack check optional { wipe } }`
  work = "during \{ {wheels} z } on call then redo \{ for each unfinished wheel \{ a check } }"
  later = "a jack.2 check.2 a jack.3 check.3 z"
  expect allows(work, "a call jack.1 call a check.1 call wipe.1 {later}")
  expect not allows(work, "a call a jack.1 check.1 {later}")
  expect not allows(work, "a jack.1 call check.1 {later}")
  expect not allows(work, "a jack.1 check.1 call a check.1 {later}")
}

test "a thing is unfinished for as long as the block's own work needs it" {
  redo = `on call then redo { for each unfinished wheel { jack } }`
  twice =
    "during \{ for each wheel \{ jack } for one wheel \{ check } for each wheel \{ lower } } {redo}"
  expect allows(
    twice,
    "jack.1 jack.2 call jack.1 jack.2 jack.3 check.1 lower.2 call jack.1 jack.3 lower.1 lower.3",
  )

  choice = "during \{ for each wheel \{ jack } for one wheel \{ check lower } } {redo}"
  expect allows(choice, "jack.1 jack.2 jack.3 call check.2 call jack.2 lower.2")

  inner = `during { for each wheel { jack lower } } on alarm { jack.3 } then redo { jack.1 }`
  nested = "during \{ {inner} z } {redo}"
  later = "jack.2 lower.2 jack.3 lower.3 z"
  expect allows(nested, "jack.1 lower.1 alarm call jack.3 call jack.1 {later}")

  restarted = "during \{ a for each wheel \{ jack lower } z } {redo} on alarm then restart"
  expect allows(restarted, "a jack.1 alarm a call jack.1 lower.1 {later}")
}

test "copies for two lists may nest in a redo" {
  redo = `for each unfinished wheel { jack for each unfinished side { lamp } }`
  work = "during \{ interleave \{ for each wheel \{ jack lower } for each side \{ lamp lamp } } } on call then redo \{ {redo} }"
  later = "jack.2 lower.2 jack.3 lower.3 lamp.r"
  expect allows(work, "lamp.l lamp.l lamp.r call jack.1 call jack.1 lamp.r lower.1 {later}")
}
