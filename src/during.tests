import random
import ./fixtures { procedure_of }

// Whether the procedure allows exactly this order, with every event interrupting something.
fn allows(work: Str, actions: Str) -> Bool {
  written = procedure_of(work)
  var rests: List<Term> = [written.work]
  for name in actions.words() {
    action = written.action_named(name) else return false
    rests = rests.flat_map(rest => rest.after(action))
  }

  rests.any(rest => rest.can_end())
}

test "work resumes after the response" {
  work = `during { a b c } on call { h i }`
  expect allows(work, "a b c") and allows(work, "a call h i b call h i c")
  expect not allows(work, "a call h b i c") and not allows(work, "a call h i a b c")
}

test "a restart repeats the whole block" {
  work = `x during { a b c } on alarm { h } then restart`
  expect allows(work, "x a b alarm h a b c") and allows(work, "x a alarm h alarm h a b c")
  expect not allows(work, "x a b alarm h c") and not allows(work, "x a alarm h x a b c")
}

test "a redo repeats just those of its steps that were done" {
  work = `during { any order { a b c } d } on call { h } then redo { a b }`
  expect allows(work, "c call h a b d") and allows(work, "b call h b a c d")
  expect allows(work, "b a call h a b c d") and not allows(work, "b a call h b a c d")
  expect not allows(work, "a call h b c d")
}

test "a redo of alternatives repeats the one that was chosen" {
  work = `during { one of { a b } c } on call then redo { one of { a b } }`
  expect allows(work, "a call a c")
    and not allows(work, "a call b c")
    and not allows(work, "a call c")
}

test "a step that two alternatives share doesn't excuse the rest of a redo" {
  choice = `one of { in order { x A } in order { x B } }`
  work = "during \{ {choice} c } on call then redo \{ {choice} }"
  expect allows(work, "x A call x A c") and not allows(work, "x A call x c")
}

test "a redo of a choice takes all that was done of it, or a whole alternative" (seed: u64) {
  var rng = random.new(seed)
  names: List<Text> = ["a", "B", "c", "D"]
  alternatives = List.filled_by(3, _ => rng.sample(names, rng.between(1, 4)))
  choice = alternatives.map(steps => "in order \{ {steps.join(" ")} }").join(" ")
  work = "during \{ one of \{ {choice} } z } on call then redo \{ one of \{ {choice} } }"
  for taken in alternatives {
    for cut in 1..=taken.size {
      done = taken[..cut]
      (start, end) = ("{done.join(" ")} call", "{taken[cut..].join(" ")} z")
      expect allows(work, "{start} {done.join(" ")} {end}")

      // The trainer let a shorter alternative stand for the redo, if all of its steps were done.
      if alternatives.any(other => other.size < cut and other.all(step => done.has(step))) {
        continue
      }

      for left_out in done {
        expect not allows(work, "{start} {done.filter(step => step != left_out).join(" ")} {end}")
      }
    }
  }
}

test "a response can itself be interrupted" {
  work = `during { a b } on call { h i } on alarm { j }`
  expect allows(work, "a call h alarm j i b") and not allows(work, "a call h alarm i j b")
  expect allows(work, "a call h call h i b") and not allows(work, "a call h call i b")
}

test "an inner block's event waits for the outer block's response" {
  work = `during { during { a b } on call { h } c } on alarm { j }`
  expect allows(work, "a alarm call j h b c") and allows(work, "a call alarm j h b c")
  expect not allows(work, "a b call h c")
}

test "a restart doesn't let the trainee off an inner block's response" {
  work = `during { during { a b } on siren { h I } c } on call { k } then restart`
  expect allows(work, "a siren h call k I a b c") and not allows(work, "a siren h call k a b c")
  expect allows(work, "a siren call k h call k I a b c")
  expect not allows(work, "a siren call call k a b c")
}

test "only the interrupted part of an interleave is suspended" {
  expect allows(`interleave { during { a b } on call { h } z }`, "a call z h b")
}
