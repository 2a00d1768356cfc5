import random { Rng }
import ./fixtures { attempt_at, mistakes_of, procedure_of, result_of }

const list_orders: List<Text> = ["", "in order", "interleaved"]

// Each wheel has these steps and then `lower`, and an alarm has them redone.
fn wheels(order: Str, steps: Str) -> Text {
  block = "during \{ a for each wheel {order} \{ {steps} lower } z }"
  "x {block} on alarm \{ H } then redo \{ for each unfinished wheel \{ {steps} } } y"
}

fn on_wheel(steps: Str, wheel: Int) -> Text {
  steps.words().map(step => "{step}.{wheel}").join(" ")
}

test "whoever carries on with a thing owes its redo, however long" {
  for order in list_orders {
    for steps in ["jack check wipe", "JACK check wipe"] {
      (first, second, third) = (on_wheel(steps, 1), on_wheel(steps, 2), on_wheel(steps, 3))
      actions = "x a {first} alarm H lower.1 {second} lower.2 {third} lower.3 z y"
      expect mistakes_of(wheels(order, steps), actions)
        == first.words().map(step => "7: missed {step}")
    }
  }
}

test "a premature step before the event doesn't save the redo" {
  later = "jack.2 check.2 wipe.2 lower.2 jack.3 check.3 wipe.3 lower.3 z y"
  for order in list_orders {
    actions = "x a jack.1 check.1 wipe.1 z alarm H lower.1 {later}"
    expect mistakes_of(wheels(order, "jack check wipe"), actions) == [
      "5: z before lower.1 jack.2 check.2 wipe.2 lower.2 jack.3 check.3 wipe.3 lower.3",
      "8: missed jack.1",
      "8: missed check.1",
      "8: missed wipe.1",
    ]
  }
}

test "a thing's first step isn't set aside to save a redo" {
  redo = `for each unfinished wheel { a b c jack }`
  work = "during \{ a b c for one wheel \{ jack lower } } on alarm then redo \{ {redo} }"
  expect mistakes_of(work, "a b c jack.1 alarm lower.1")
    == ["5: missed a", "5: missed b", "5: missed c", "5: missed jack.1"]
}

test "going back to a finished thing after an event doesn't call for its redo" {
  later = "JACK.2 check.2 lower.2 JACK.3 check.3 lower.3 z y"
  for order in list_orders {
    actions = "x a JACK.1 check.1 lower.1 alarm H check.1 lower.1 {later}"
    expect mistakes_of(wheels(order, "JACK check"), actions)
      == ["7: extra check.1", "8: extra lower.1"]
  }
}

test "a thing that's left with two steps to go still owes its redo" {
  later = "JACK.2 check.2 lower.2 JACK.3 check.3 lower.3 z y"
  for order in list_orders {
    expect not result_of(wheels(order, "JACK check"), "x a JACK.1 alarm H {later}").is_pass
  }
}

test "a thing whose steps were all done isn't redone, whatever their order" {
  later = "JACK.2 check.2 wipe.2 lower.2 JACK.3 check.3 wipe.3 lower.3 z y"
  for order in list_orders {
    for done in ["check.1 lower.1 wipe.1", "lower.1 check.1 wipe.1", "wipe.1 lower.1 check.1"] {
      expect result_of(
        wheels(order, "JACK check wipe"),
        "x a JACK.1 {done} alarm H {later}",
      ).is_pass
    }
  }
}

test "leaving a thing doesn't excuse the response, or the rest of the redo" {
  block = `during { A for each wheel { JACK lower } z }`
  work = "{block} on alarm \{ H } then redo \{ A for each unfinished wheel \{ JACK } }"
  later = "JACK.2 lower.2 JACK.3 lower.3 z"
  expect mistakes_of(work, "A JACK.1 alarm H {later}") == ["2: missed lower.1", "4: missed A"]
  expect mistakes_of(work, "A JACK.1 alarm A {later}") == ["2: missed lower.1", "3: missed H"]
}

test "the block's very last step may be forgotten, whether or not the rest of the redo is done" {
  block = `during { A for each wheel { JACK lower } }`
  work = "x {block} on alarm \{ H } then redo \{ A for each unfinished wheel \{ JACK } } y"
  start = "A JACK.1 lower.1 JACK.2 lower.2 JACK.3 alarm"
  for answer in ["H", "H A"] {
    expect mistakes_of(work, "x {start} {answer} y") == ["7: missed lower.3"]
    expect not result_of(work, "x {start} {answer} lower.3 y").is_pass

    // As with any block's last step, a second mistake makes it count as interrupted.
    expect not result_of(work, "{start} {answer} y").is_pass
  }

  expect not result_of(work, "x {start} A y").is_pass
}

test "going back to a thing is carrying on with it, but later work on it isn't" {
  others = "JACK.2 check.2 lower.2 JACK.3 check.3 lower.3"
  for order in list_orders {
    work = "{wheels(order, "JACK check")} wipe.1 wipe.2 wipe.3"
    start = "a JACK.1 check.1 alarm H {others}"
    expect not result_of(work, "x {start} lower.1 z y wipe.1 wipe.2 wipe.3").is_pass
    expect mistakes_of(work, "{start} z y wipe.1 wipe.2 wipe.3")
      == ["0: missed x", "3: missed lower.1"]
  }
}

// A correct order of the steps for the three wheels.
fn draw_order(edit rng: Rng, order: Str, steps: Str) -> List<Text> {
  written = procedure_of("for each wheel {order} \{ {steps} lower }")
  var names = List<Text>(), rest = written.work
  while rng.choice(rest.next_steps().keys()) is some(step) {
    names.push(written.name_of(step))
    rest = rest.after(:step(step))[0]
  }

  names
}

test "whatever follows an event, nothing is redone for a thing that was finished or not begun" (
  seed: u64,
) {
  var rng = random.new(seed)
  order = list_orders[rng.below(list_orders.size)]
  all = draw_order(edit rng, order, "JACK check wipe")
  done = all[..rng.below(all.size + 1)]
  var later = copy all[done.size..]
  for _ in 0..rng.below(4) {
    at = rng.below(later.size + 1)
    later.replace_range(at, at, all[rng.below(all.size)..].first_items(rng.between(1, 4)))
  }

  work = wheels(order, "JACK check wipe")
  actions = "x a {done.join(" ")} alarm H {later.join(" ")} z y"
  account = attempt_at(procedure_of(work), actions).account()
  passed = List
    .filled_by(account.entries.size + 1, at => account.passed_at(at))
    .flat_map(steps => steps.map(step => copy procedure_of(work).name_of(step)))
  for wheel in 1..=3 {
    is_unfinished = done.has("JACK.{wheel}") and not done.has("lower.{wheel}")
    turns = passed.count(name => name == "JACK.{wheel}")

    // One forgotten step may change that, as a trainee can't be told from one who had done it.
    is_one_omission = result_of(work, actions).mistakes is [mistake] and mistake.fault is :missed(_)
    if not is_one_omission and turns != (if is_unfinished { 2 } else { 1 }) {
      panic("JACK.{wheel} has {turns} turns for `{actions}` in `{work}`")
    }
  }
}

test "whoever forgets any things' last steps and moves on has missed only those" (seed: u64) {
  var rng = random.new(seed)
  order = list_orders[rng.below(list_orders.size)]
  forgotten = rng.sample(["x", "y", "lower.1", "lower.2", "lower.3"], rng.between(1, 5))
  var actions: List<Text> = ["x", "a"], begun = List<Text>()
  for name in draw_order(edit rng, order, "JACK check wipe") {
    actions.push(name)
    wheel = name.cut('.').1 else panic("it's for a wheel")
    if name.starts_with("lower") {
      begun.retain(step => not step.ends_with(wheel))
    } else {
      begun.push(name)
    }

    if rng.below(5) == 0 {
      actions.extend(["alarm", "H"] + begun.sorted_by(step => step[step.size - 1]))
    }
  }

  kept = (actions + ["z", "y"]).filter(name => not forgotten.has(name)).join(" ")
  work = wheels(order, "JACK check wipe")
  found = mistakes_of(work, kept).map(line => copy line.cut(' ').1 else "")
  if Set.of(found) != Set.of(forgotten.map(name => "missed {name}"))
      or found.size != forgotten.size {
    panic("`{kept}` in `{work}` has {found}")
  }
}

test "whoever goes back to a thing after an event passes only with its redo" (seed: u64) {
  var rng = random.new(seed)
  order = list_orders[rng.below(2)]
  var wheels: List<Int> = [1, 2, 3]
  if order == "" { rng.shuffle(edit wheels) }

  // One wheel is left part of the way through, and the trainee does some more of the work.
  steps: List<Text> = ["JACK", "check", "wipe", "lower"]
  (left, cut) = (rng.below(3), rng.between(1, 3))
  (begun, rest) =
    (on_wheel(steps[..cut].join(" "), wheels[left]), on_wheel(steps[cut..].join(" "), wheels[left]))
  whole = wheels.map(wheel => on_wheel(steps.join(" "), wheel))
  last: Str = if rng.below(2) == 0 { "" } else { "z" }
  later = whole[left + 1..] + (if last == "" { List<Text>() } else { ["z"] })
  between = rng.below(later.size + 1)
  back = rng.between(between, later.size)
  before = "a {whole[..left].join(" ")} {begun} {later[..between].join(" ")}"
  after = "{later[between..back].join(" ")} {rest} {later[back..].join(" ")}"

  block = "during \{ a for each wheel {order} \{ {steps.join(" ")} } {last} } on alarm \{ H }"
  round = "x {block} then redo \{ a for each unfinished wheel \{ JACK check wipe } } y"
  perfect = "x a {whole.join(" ")} {last} y"
  has_rounds = rng.below(4) == 0
  work: Text = if has_rounds { "repeat 3 \{ {round} }" } else { round }
  other: Str = if has_rounds { perfect } else { "" }
  times = rng.between(1, 2)
  for (answer, is_pass) in [("alarm H a ", false), ("alarm H a {begun} ", true)] {
    actions = "{other} x {before} {answer.repeat(times)} {after} y {other}"
    if result_of(work, actions).is_pass != is_pass {
      panic("`{actions}` in `{work}` has {mistakes_of(work, actions)}")
    }
  }

  // Whoever never goes back owes no redo for a forgotten last step.
  if cut == 3 and 0 < between < later.size {
    result = result_of(work, "{other} x {before} alarm H a {later[between..].join(" ")} y {other}")
    expect result.mistakes.size == 1 and result.is_pass
  }
}

test "a thing that was left is only redone as far as the trainee had got with it" {
  others = "JACK.2 check.2 wipe.2 lower.2"
  end = "wipe.1 lower.1 JACK.3 check.3 wipe.3 lower.3 z y"
  actions = "x a JACK.1 check.1 {others} alarm H JACK.1 check.1 {end}"
  expect mistakes_of(wheels("", "JACK check wipe"), actions)
    == ["12: wipe.1 due at 4", "13: lower.1 due at 4"]
}

test "a late step owes no redo if its thing was finished, or hadn't been begun" {
  (second, third) = ("JACK.2 check.2 lower.2", "JACK.3 check.3 lower.3")
  work = wheels("", "JACK check")
  expect mistakes_of(work, "x a JACK.1 lower.1 {second} alarm H check.1 {third} z y")
    == ["9: check.1 due at 3"]
  expect mistakes_of(work, "x a JACK.1 check.1 {second} lower.1 alarm H check.1 {third} z y")
    == ["7: lower.1 due at 4", "10: extra check.1"]

  in_order = wheels("in order", "jack check")
  actions = "x a jack.2 check.2 lower.2 jack.3 check.3 lower.3 alarm H jack.1 check.1 lower.1 z y"
  expect mistakes_of(in_order, actions).all(line => line.contains(" due at "))
}

test "a thing that was begun out of order and left owes its redo too" {
  later = "check.2 JACK.2 lower.2 check.1 JACK.1 lower.1 lower.3 check.3 z y"
  work = wheels("", "check JACK")
  expect not result_of(work, "x a JACK.3 check.2 alarm H {later}").is_pass
}
