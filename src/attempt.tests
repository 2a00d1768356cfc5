import random
import ./fixtures { attempt_at, procedure_of }
import ./model { Recipe }

// Writes the best reading with `-` before a skipped step, `+` before a stray and `?` before an
// unknown action. An event that interrupted nothing is in parentheses.
fn reading_of(work: Str, actions: Str) -> Text {
  written = procedure_of(work)
  account = attempt_at(written, actions).account()
  var words = List<Text>()
  for entry in account.entries {
    match entry {
      :taken(action, skipped) => {
        for passed in skipped { words.push("-{written.name_of(passed)}") }
        words.push(match action {
          :step(step) => written.name_of(step)
          :event(event) => written.name_of_event(event)
        })
      }
      :stray(step, _) => words.push("+{written.name_of(step)}")
      :ignored(event) => words.push("({written.name_of_event(event)})")
      :unknown(name) => words.push("?{name}")
    }
  }

  for step in account.unfinished { words.push("-{written.name_of(step)}") }
  words.join(" ")
}

// Every action that wasn't taken counts, and so does every step that was skipped.
fn count_mistakes(account: Account) -> Int {
  account.unfinished.size
    + account.entries.sum(entry => if entry is :taken(_, skipped) { skipped.size } else { 1 })
}

test "the reading recovers after each kind of mistake" {
  expect reading_of("a b c d", "a b c d") == "a b c d"
  expect reading_of("a b c d", "a c d") == "a -b c d"
  expect reading_of("a b c d", "d a b c") == "+d a b c -d"
  expect reading_of("a b c d", "b c d a") == "-a b c d +a"
  expect reading_of("a b c d", "a c b d") == "a +c b -c d"
  expect reading_of("a b c d", "a b b c d") == "a b +b c d"
  expect reading_of("a b c d", "a x b") == "a ?x b -c -d"
  expect reading_of("a b c d", "") == "-a -b -c -d"
}

test "later actions decide between readings" {
  work = `one of { in order { a b c d } in order { a e c f } }`
  expect reading_of(work, "a c d") == "a -b c d"
  expect reading_of(work, "a c f") == "a -e c f"
  expect reading_of(work, "a b e c f") == "a +b e c f"
}

test "a step that's done twice doesn't begin a new round" {
  expect reading_of(`repeat 1 or more { a b c }`, "a b b c") == "a b +b c"
  expect reading_of(`repeat 1 or more { a b c }`, "a b a b c") == "a b -c a b c"
}

test "the reading recovers from a long skip, though many others are cheaper at first" {
  work = `any order { a b c d e f g h i j k l } repeat 30 { m } n o p`
  expect reading_of(work, "a b c d e f g h i j k l n o p")
    == "a b c d e f g h i j k l {"-m ".repeat(30)}n o p"
}

test "an event only interrupts a block from its first step until its last" {
  work = `a during { b c } on alarm { h } d`
  expect reading_of(work, "a alarm b alarm h c alarm d") == "a (alarm) b alarm h c (alarm) d"
  expect reading_of(work, "a alarm h c d") == "a (alarm) h -b c d"
}

test "a response to an event that interrupts nothing is due at once, and undoes nothing" {
  work = `a during { b c } on alarm { h } then restart d`
  expect reading_of(work, "a b c alarm h d alarm h") == "a b c (alarm) h d (alarm) h"
  expect reading_of(work, "alarm a h b c d") == "(alarm) a +h b c d"
  expect reading_of(work, "a alarm h h b c d") == "a (alarm) h +h b c d"
  expect reading_of(work, "a b c d alarm h b") == "a b c d (alarm) h +b"
}

test "an interruption is answered before the rest of an optional response" {
  unused = `optional { during { v w } on call { p q } }`
  work = "during \{ a b } on alarm \{ h i } then redo \{ a } {unused}"
  expect reading_of(work, "a call p alarm h i a q b") == "a (call) p alarm h i a q b"
  expect reading_of(work, "a call alarm h i a p q b") == "a (call) alarm h i a p q b"
  expect reading_of(work, "a call p alarm q b") == "a (call) p alarm -h -i -a q b"
  expect reading_of(work, "a call p alarm h alarm h i a q b")
    == "a (call) p alarm h alarm h i a q b"

  mixed = "interleave \{ during \{ a b } on alarm \{ h } z } {unused}"
  expect reading_of(mixed, "a call p alarm h q z b") == "a (call) p alarm h q z b"
  expect reading_of(mixed, "a call alarm z h b") == "a (call) alarm z h b"

  nested = "during \{ during \{ a b } on alarm \{ h } c } on siren then restart {unused}"
  expect reading_of(nested, "a call p alarm h q b c") == "a (call) p alarm h q b c"
  expect reading_of(nested, "a call p alarm h siren a b c") == "a (call) p alarm h siren -q a b c"
}

test "an ignored interruption isn't explained away, however long its response" {
  work = `x interleave { during { a b } on alarm { h i j k l m } z }`
  expect reading_of(work, "x a z alarm b") == "x a z alarm -h -i -j -k -l -m b"
  expect reading_of(work, "a alarm b z") == "-x a alarm -h -i -j -k -l -m b z"
}

test "work that an interruption undid is missed if it isn't done again" {
  expect reading_of(`during { a b c } on alarm { h } then restart`, "a b alarm h c")
    == "a b alarm h -a -b c"
  expect reading_of(`during { a b c } on alarm then redo { a c }`, "a b alarm c")
    == "a b alarm -a c"
}

test "a forgotten choice doesn't decide what has to be redone" {
  work = `during { one of { a b } c d } on alarm then redo { a }`
  expect reading_of(work, "c alarm d") == "-b c alarm d"
  expect reading_of(work, "c alarm a d") == "-a c alarm a d"
}

test "a forgotten step may have put an answered event outside its block" {
  work = `during { A B c } on alarm { H } then restart x y`
  expect reading_of(work, "A B alarm H x y") == "A B -c alarm H x y"
  expect reading_of(work, "A B alarm alarm H H x y") == "A B -c alarm alarm H H x y"

  open_ended = `during { A optional { b } } on alarm { H } then restart x y`
  expect reading_of(open_ended, "A alarm H y") == "A -x alarm H y"

  choice = `one of { during { A b } on alarm { H } then restart in order { z A c } }`
  expect reading_of(choice, "A alarm H c") == "-z A alarm H c"
}

test "a forgotten last step excuses neither an ignored event nor a missed restart" {
  work = `during { A B C d } on alarm { H } then restart x y`
  expect reading_of(work, "A B C alarm x y") == "A B C alarm -H -A -B -C -d x y"
  expect reading_of(work, "A B C alarm H d x y") == "A B C alarm H -A -B -C d x y"
  expect reading_of(work, "A B C alarm H A x y") == "A B C alarm H A -B -C -d x y"
  expect reading_of(work, "A B C alarm H x") == "A B C alarm H -A -B -C -d x -y"

  // If either step could have been forgotten, the block counts as interrupted.
  expect reading_of(`during { A b } on alarm then redo { A } optional { b }`, "A alarm b")
    == "A alarm -A b"
}

test "a forgotten part of an `any order` may be redone" {
  work = `during { any order { a in order { b C } } d } on alarm then redo { a }`
  expect reading_of(work, "b alarm a C d") == "-a b alarm a C d"
}

test "a forgotten part of an `any order` may have come before one that's open-ended" {
  last = `during { a any order { repeat 1 to 2 { b } c } } on alarm { h } then restart`
  expect reading_of(last, "a c alarm h") == "a -b c alarm h"

  redone = `during { any order { a repeat 1 to 2 { b } } c } on alarm then redo { a }`
  expect reading_of(redone, "b alarm a b c") == "-a b alarm a b c"
}

test "one step forgotten in a response that begins anew is one mistake" {
  work = `during { a b } on alarm { h I j } during { c d } on alarm { I k }`
  expect reading_of(work, "alarm h alarm k a b c d") == "(alarm) h (alarm) -I k a b c d"

  other = `during { a b } on alarm { h I j } during { c d } on alarm { k }`
  expect reading_of(other, "alarm h alarm k a b c d") == "(alarm) h (alarm) -I k a b c d"
}

test "copies of a job leave just one interpretation, however they're placed and done" (seed: u64) {
  var rng = random.new(seed)
  jobs: List<Text> = [`in order { a b c }`, `in order { d e }`, "f"]
  parts = List.filled_by(8, _ => copy jobs[rng.below(jobs.size)]).join(" ")
  for kind in ["interleave", "any order"] {
    written = procedure_of("{kind} \{ {parts} }")
    var attempt = Attempt.new(written.work)
    loop {
      open = attempt.open_work()
      expect open.size == 1

      step = rng.choice(open[0].next_steps().keys()) else break
      attempt.do_named(written, written.name_of(step))
    }
  }
}

test "no allowed order is nearer to the actions than the best reading is" (recipe: Recipe) {
  shape = model.shape_of(recipe)
  written = procedure_of(model.source_of(shape))
  allowed = model.all_orders(4).filter(order => model.allows(shape, order))
  for actions in model.all_orders(3) {
    mistakes = count_mistakes(attempt_at(written, model.actions_of(actions)).account())
    expect (mistakes == 0) == allowed.has(actions)
    for order in allowed { expect mistakes <= model.distance(actions, order) }
  }
}
