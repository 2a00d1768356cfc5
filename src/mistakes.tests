import random
import ./fixtures { attempt_at, mistakes_of, procedure_of }
import ./logs { inserting, names_in }
import ./model { Recipe }

test "each kind of mistake is named once" {
  expect mistakes_of("a b c d", "a c d") == ["1: missed b"]
  expect mistakes_of("a b c d", "a b") == ["2: missed c", "2: missed d"]
  expect mistakes_of("a b c d", "d a b c") == ["0: d before a b c"]
  expect mistakes_of("a b c d", "d a b c d") == ["0: d before a b c"]
  expect mistakes_of("a b c d", "b c d a") == ["3: a due at 0"]
  expect mistakes_of("a b c d", "a b c b d") == ["3: extra b"]
  expect mistakes_of("a b c d", "a x c d") == ["1: unknown x", "2: missed b"]
  expect mistakes_of(`one of { a b } c`, "a b c") == ["1: extra b"]
}

test "redoing an optional step that was left out is an extra" {
  expect mistakes_of(`during { optional { a } b c } on alarm then redo { a }`, "b alarm a c")
    == ["2: extra a"]
}

test "starting optional work calls for its critical steps" {
  work = `x optional { a b c D } y`
  expect mistakes_of(work, "x a y") == ["1: extra a", "1: neglected D"]
  expect mistakes_of(work, "x y a") == ["2: extra a", "2: neglected D"]
  expect mistakes_of(work, "x D a y") == ["1: D before a b c", "2: extra a", "2: neglected D"]
  expect mistakes_of(work, "a x a b c D y") == ["0: a before x"]
  expect mistakes_of(`repeat 1 or more { a b C }`, "a b C a") == ["3: extra a", "3: neglected C"]
  expect mistakes_of(`repeat 1 or more { a b C }`, "a b C b") == ["3: extra b"]
  expect mistakes_of(`one of { in order { a B } in order { a c } } d`, "a c d a") == ["3: extra a"]
}

test "a stray from an optional response calls for that response's critical steps" {
  work = `x optional { during { A b } on alarm { h I j k } } y z`
  expect mistakes_of(work, "x alarm h y z") == ["2: extra h", "2: neglected I"]
  expect mistakes_of(work, "x alarm y z h") == ["4: extra h", "4: neglected I"]

  // Answering a later event doesn't make up for it.
  expect mistakes_of(work, "alarm h x alarm h I j k y z") == ["1: extra h", "1: neglected I"]
  expect mistakes_of(work, "alarm h x A alarm h I j k b y z") == ["1: extra h", "1: neglected I"]
}

test "a critical step that came before a job's first step is missed, whatever follows" {
  for actions in ["x I a y z", "x I a y j z"] {
    expect mistakes_of(`x optional { a b c d e I j } y z`, actions).has("2: neglected I")
  }
}

fn is_neglect(line: Str) -> Bool { line.contains("neglected") }

fn is_stray(line: Str, name: Str) -> Bool {
  line.ends_with("extra {name}") or line.contains(": {name} ")
}

test "an optional response is marked like an optional block in its place" (
  recipe: Recipe,
  picks: [u8; 6],
) {
  job = "{model.source_of(model.shape_of(recipe))} h I j"

  // A block of one step can't be under way, so both procedures have the same readings to keep.
  unused = "optional \{ during \{ U } on alarm \{ {job} } }"
  alone = procedure_of(job)
  openers = alone.work.next_steps().map(step => copy alone.name_of(step))
  names: List<Text> = ["a", "b", "c", "h", "I", "j", "Y", "z"]
  for size in 0..=picks.size {
    actions = picks[..size].map(pick => names[Int(pick) % names.size]).join(" ")
    as_response = mistakes_of("Y z {unused}", "alarm {actions}")
    var as_block = mistakes_of("x optional \{ {job} } Y z", "x {actions}")

    // Only a block's first step calls for its critical step when it's done again or late.
    if as_block.any(line => openers.any(name => is_stray(line, name))) {
      expect as_block.any(is_neglect) or not as_response.any(is_neglect)
      as_block.retain(line => not is_neglect(line))
      expect as_response.filter(line => not is_neglect(line)) == as_block
    } else {
      expect as_response == as_block
    }
  }
}

// Each of its steps is tried in twenty rounds, so a larger shape takes too long.
type ShortRecipe = List<model.Move> where it.size <= 4

test "an optional step that its round has passed is an extra, until the round can end" (
  recipe: ShortRecipe,
  pick: u8,
) {
  set_time_limit(120s)
  shape = model.shape_of(recipe)
  orders = model.all_orders(3).filter(order => model.allows(shape, order))
  if orders.is_empty() { return }

  middle = model.with_critical(model.source_of(shape))
  round = "J optional \{ w } K {middle} L"
  done = "J K {model.with_critical(model.actions_of(orders[Int(pick) % orders.size]))} L"
  size = done.words().count()
  actions = names_in("{done} {done} {done} {done}")
  for work in [
    "repeat 4 \{ {round} }",
    "repeat 1 or more \{ {round} }",
    "repeat 2 \{ repeat 2 \{ {round} } }",
    "repeat 2 \{ {round} } repeat 2 \{ {round} }",
    "during \{ repeat 4 \{ {round} } } on alarm \{ H }",
  ] {
    for at in 0..actions.size {
      if at % size < 2 { continue }
      expect mistakes_of(work, inserting(actions, at, "w")) == ["{at}: extra w"]
    }
  }

  expect mistakes_of("repeat 4 \{ {round} }", inserting(actions, size, "w"))
    == ["{size}: w before J"]
}

test "an optional step that its round has passed isn't the next round's" {
  work = `repeat 2 { J optional { w x } k l }`
  expect mistakes_of(work, "J k w l J x k l") == ["2: extra w", "5: missed w"]
  expect mistakes_of(work, "J x k w l J k l") == ["3: w due at 1"]

  // It still calls for its job's critical steps, and still jumps a critical response.
  expect mistakes_of(`repeat 2 { J optional { g H } k l }`, "J k g l J k l")
    == ["2: extra g", "2: neglected H"]
  interrupted = `during { repeat 2 { J optional { w } k l } } on alarm { H }`
  expect mistakes_of(interrupted, "J k alarm w H l J k l") == ["3: w before H"]
}

test "an optional step is early if its round hasn't passed it, or can end" {
  expect mistakes_of(`repeat 2 { x J optional { w } k }`, "x w J k x J k") == ["1: w before J"]
  expect mistakes_of(`k repeat 2 { J optional { w } k }`, "w k J k J k") == ["0: w before k J"]
  expect mistakes_of(`repeat 2 { J optional { w } k optional { l } }`, "J k w J k")
    == ["2: w before J"]

  mixed = `repeat 2 { interleave { in order { J optional { w } k } any order { x y } } }`
  expect mistakes_of(mixed, "J k w x y J k x y") == ["2: extra w"]
  expect mistakes_of(mixed, "x w J k y J k x y") == ["1: w before J"]
}

test "a stray accounts for only one of the rounds that lack it" {
  work = `repeat 3 { a b c d }`
  expect mistakes_of(work, "b c d a b c d b c d a") == ["0: missed a", "10: a due at 7"]
  expect mistakes_of(`repeat 3 { x a b c d }`, "x b c d a x a b c d x b c d")
    == ["4: a due at 1", "11: missed a"]
}

test "a late step doesn't stand for a redo that a later event calls for" {
  expect mistakes_of(`during { a b c d e } on alarm then redo { a }`, "b c d a alarm e")
    == ["3: a due at 0", "5: missed a"]
}

test "when a job is done and then done again, the extras are the second time" (
  recipe: Recipe,
  pick: u8,
) {
  shape = model.shape_of(recipe)
  orders = model.all_orders(4).filter(order => model.allows(shape, order))
  if orders.is_empty() { return }

  job = "J {model.with_critical(model.source_of(shape))} K l"
  done = "J {model.with_critical(model.actions_of(orders[Int(pick) % orders.size]))} K l"
  names = names_in(done)
  extras = List.filled_by(names.size, at => "{1 + names.size + at}: extra {names[at]}")

  // If the job has room for more work, putting some of the second time there saves strays.
  found = mistakes_of("x {job} y", "x {done} {done} y")
  strays = found.count(line => not (line.contains("missed") or line.contains("neglected")))
  if strays < extras.size {
    expect ["repeat", "optional", "one of"].any(block => job.contains(block))
    return
  }

  // Later work may begin with one of the job's steps.
  long = "p q r s t u v w"
  for later in ["", "optional \{ J {long} {long} }", "optional \{ l {long} {long} }"] {
    expect mistakes_of("x {job} {later} y", "x {done} {done} y") == extras
  }

  // The step before the job may have been forgotten.
  expect mistakes_of("x f {job} y", "x {done} {done} y") == ["1: missed f"] + extras
}

test "a step was in its turn if it was so in any interpretation" {
  work = `J interleave { one of { B C } B C } K l`
  expect mistakes_of(work, "J B C B K l J B C B K l").all(mistake => mistake.contains("extra"))
}

test "after an omission, a job that's done twice is extra, but one step is premature" {
  expect mistakes_of(`x any order { a B }`, "a B B a")
    == ["0: missed x", "2: extra B", "3: extra a"]
  expect mistakes_of("x a b", "a a b") == ["0: a before x", "1: missed x"]
}

test "a step doesn't jump one that was just done in its turn" {
  expect mistakes_of(`J repeat 1 or more { a } K l`, "J a K l J a K l")
    == ["2: K before a", "3: l before a", "4: extra J"]
}

test "a job that's done again may be long, or done in another order" (seed: u64) {
  var rng = random.new(seed)
  names = names_in("a B c D e F g H i J k L m N o P")
  cut = rng.between(0, 6)
  (free, fixed) = (names[..=cut], names[cut + 1..].first_items(rng.between(0, 12)))
  var again = copy free
  rng.shuffle(edit again)

  work = "x any order \{ {free.join(" ")} } {fixed.join(" ")} y"
  (first, second) = (free + fixed, again + fixed)
  actions = "{first.join(" ")} {second.join(" ")} y"
  expect mistakes_of(work, "x {actions}")
    == List.filled_by(second.size, at => "{1 + first.size + at}: extra {second[at]}")

  // One step that's done twice after an omission is premature the first time.
  if first.size == 1 { return }

  expect mistakes_of(work, actions)
    == ["0: missed x"] + List.filled_by(second.size, at => "{first.size + at}: extra {second[at]}")
}

test "a repeated step is ahead of all that an interruption still calls for" {
  work = `during { A b C d } on alarm { h one of { i I } } then redo { A b C }`
  expect mistakes_of(work, "A b alarm b h I A b C d") == ["3: b before h I A"]
  expect mistakes_of(work, "A b C alarm h i A b b C d") == ["8: extra b"]
  expect mistakes_of(work, "A b alarm h i A alarm h A i A b C d") == ["8: extra A"]
  expect mistakes_of(work, "A b alarm h i A b alarm h b i A b C d") == ["9: b before i A"]

  // It's no excuse that another event's redo has had the step.
  both = `during { a b } on alarm { H } on call then redo { a }`
  expect mistakes_of(both, "a alarm call a a H b") == ["4: a before H"]

  // The other parts of an `interleave` aren't suspended, and nothing jumps an ordinary response.
  expect mistakes_of(`interleave { during { a b } on alarm { H } z }`, "a z alarm z H b")
    == ["3: extra z"]
  expect mistakes_of(`during { a b } on alarm { h }`, "a alarm a h b") == ["2: extra a"]
}

test "a response that a restart or another event has put back is still due" {
  nested = `during { x during { a b } on alarm { H } c } on call then restart`
  expect mistakes_of(nested, "x a alarm call a H x a b c") == ["4: a before H"]

  idle = `during { a b } on alarm { H } during { c d } on call { p q }`
  expect mistakes_of(idle, "a call p alarm a H q b c d") == ["4: a before H"]

  // An event that interrupts nothing is answered first, even with the same step.
  same = `during { a b } on alarm { H } during { c d } on call { H }`
  expect mistakes_of(same, "a alarm call H a H b c d") == ["4: a before H"]

  // The shortest reading of these actions skips some of the work before the response is over.
  inner =
    `during { b a } on siren { I k } during { interleave { d a } } on siren { I k } then redo { a }`
  expect mistakes_of(
    "during \{ interleave \{ a in order \{ {inner} b } } } on call \{ h I j } then restart",
    "b a d a siren I call h d siren I call h I j k a b a a d b",
  ).has("8: d before I")
}

test "repeated work is premature ahead of a restarted block's critical step" {
  work = `x during { a B c d e } on alarm { h } on call { I } then restart y`
  restarted = work.replace("on call", "then restart on call")
  expect mistakes_of(restarted, "x a B c d alarm h c a B c d e y") == ["7: c before a B"]
  expect mistakes_of(restarted, "x a B c d alarm c h a B c d e y") == ["6: c before h a B"]
  expect mistakes_of(work, "x a B c d call c I a B c d e y") == ["6: c before I a B"]
  expect mistakes_of(work, "x a B c d call I a B c call I c a B c d e y") == ["12: c before a B"]

  // These jump nothing critical, or are from outside the block, or have had their turn again.
  expect mistakes_of(work, "x a B c d call I a B d c d e y") == ["9: extra d"]
  expect mistakes_of(work, "x a B c d call I B a B c d e y") == ["7: extra B"]
  expect mistakes_of(work, "x a B c d call I x a B c d e y") == ["7: extra x"]
  expect mistakes_of(`during { repeat 2 { J a } z } on call then restart`, "J a call J a a J a z")
    == ["5: extra a"]
}

test "a restart only puts back the work of the block that it interrupts" {
  both = `repeat 2 { during { A b c } on call during { d e } on call then restart }`
  expect mistakes_of(both, "A b c d call d e b A b c d e") == ["7: extra b"]

  nested = `during { A during { b c d } on call then restart e } on alarm then restart`
  expect mistakes_of(nested, "A b c call b c alarm c A b c d e") == ["7: c before A b"]

  later = `during { A optional { w } b } on call then restart x A w`
  expect mistakes_of(later, "A w call A b x w A w") == ["6: extra w"]
}

test "a part of an `any order` has to be finished before another begins" {
  parts = `{ in order { a b c } in order { d e } }`
  expect mistakes_of("interleave {parts}", "a b d e c") == []
  expect mistakes_of("any order {parts}", "a b d e c") == ["4: c due at 2"]
}

test "only allowed orders have no mistakes, and one omission makes just one" (recipe: Recipe) {
  shape = model.shape_of(recipe)
  written = procedure_of(model.source_of(shape))
  for order in model.all_orders(4) {
    is_allowed = model.allows(shape, order)
    expect mistakes_in(attempt_at(written, model.actions_of(order)).account()).is_empty()
      == is_allowed
    if not is_allowed { continue }

    for at in 0..order.size {
      shorter = order[..at] + order[at + 1..]
      found = mistakes_in(attempt_at(written, model.actions_of(shorter)).account())
      if model.allows(shape, shorter) { continue }

      // Another step may fit the gap just as well, so the one that's named has to complete an
      // order.
      [Mistake { at: gap, fault: :missed(step), put_off: [] }] = found else panic("found {found}")
      letter = model.Letter.from_name(written.name_of(step)) else panic("not a letter")
      expect model.allows(shape, shorter[..gap] + [letter] + shorter[gap..])
    }
  }
}

test "steps that are done in the procedure's order don't jump each other" {
  expect mistakes_of(`x optional { a b c d e } y`, "x a b y") == ["1: extra a", "2: extra b"]
  expect mistakes_of(`repeat 1 or more { a b c K d }`, "K d a b c K d")
    == ["0: K before a b c", "1: d before a b c"]
  expect mistakes_of(`during { x y } on alarm { H i j K }`, "x alarm K x H i j K y")
    == ["2: K before H i j", "3: x before H i j"]
}

test "a step that was done is still jumped, if it came too soon or is due more than once" {
  expect mistakes_of("a b c K d", "K b d a b c K d")[2] == "2: d before a c K"
  expect mistakes_of(`a b c repeat 2 { K } d`, "K d a b c K K d")[1] == "1: d before a b c K"

  restarted = `during { x a b c K d } on alarm then restart`
  expect mistakes_of(restarted, "x K alarm d x a b c K d")[1] == "3: d before x a b c K"
}

test "a critical step that's only done for another job or round is missed" {
  expect mistakes_of(`optional { g h i K } optional { p q K }`, "g p q K")
    == ["0: extra g", "0: neglected K"]
  expect mistakes_of(`repeat 2 { x optional { g h i j K } }`, "x h x g h i j K")
    == ["1: h before g", "1: neglected K"]
  expect mistakes_of(`repeat 2 { x optional { g h i j K } }`, "x h x g i j K") == ["1: h before g"]
}
