import ./fixtures { assess_log, attempt_at, passes, procedure_of, result_of }
import ./logs { inserting, names_in }
import ./model { Afterward, Letter, Recipe }
import ./parser

test "a mistake costs its own step's marks, and no others" {
  expect result_of("a b c d", "a b c d").score == Score { earned: 4, lost: 0 }
  for actions in ["a c d", "d a b c", "b c d a", "a b b b c d"] {
    expect result_of("a b c d", actions).score == Score { earned: 3, lost: 1 }
  }

  expect result_of("a b", "a x x y b").score == Score { earned: 2, lost: 2 }
  expect result_of("a b", "").score == Score { earned: 0, lost: 2 }
  expect result_of(`optional { a }`, "").score.percent() == 100
}

test "extra rounds don't make up for a mistake" (rounds: u8) {
  actions = "a b ".repeat(rounds % 20 + 1) + "d"
  expect result_of(`repeat 1 or more { a b } c d`, actions).score == Score { earned: 3, lost: 1 }
}

test "repeating easy work doesn't turn a premature step into a late one" (rounds: u8) {
  work = `repeat 2 { x repeat 1 or more { e } A b y z }`
  padding = "e ".repeat(rounds % 20)
  expect not result_of(work, "x e A y z x e b {padding} A y z").is_pass
  expect result_of(work, "x e {padding} A y z b x e {padding} A y z").is_pass
}

expect result_of(`repeat 2 { a b c D }`, "b c a D b c a D").is_pass

test "a score passes at the pass mark, and isn't rounded up to it" {
  written = parser.parse(`procedure "T" step a marks 2 step b do { a b }`)
  account = attempt_at(written, "a").account()
  expect mark(account, 66).is_pass
  expect not mark(account, 67).is_pass
}

test "a critical step has to be done in its turn" {
  work = "a B c d e"
  for actions in ["a c d e", "a c B d e", "a c d e B", "e a B c d", "c a B c d e", "", "a"] {
    expect not result_of(work, actions).is_pass
  }

  expect not result_of("a b c D", "D a b c").is_pass
  expect not result_of(`repeat 2 { a B }`, "a a B").is_pass
}

test "a premature step jumps the alternative that was taken, and not the shortest" {
  expect result_of(`one of { A in order { b c } } d`, "d b c").is_pass
  expect not result_of(`one of { a in order { B c } } d`, "d B c").is_pass
}

test "a step that's premature in several rounds is judged in each" {
  work = `repeat 1 or more { one of { a B } optional { d f g } y }`
  expect result_of(work, "a y d a y d a y").is_pass
  expect not result_of(work, "a y d a y d B y").is_pass
}

test "a premature step jumps exactly the work that came before its turn" (recipe: Recipe) {
  shape = model.shape_of(recipe)
  front = model.with_critical(model.source_of(shape))

  // After only one step, that one may be the one that's out of turn.
  orders = model.all_orders(3).filter(order => order.size > 1 and model.allows(shape, order))
  for order in orders.last_items(6) {
    done = model.with_critical(model.actions_of(order))
    for (work, actions) in [
      ("{front} z", "z {done}"),
      ("{front} z", "z {done} z"),
      ("repeat 2 \{ {front} z x y }", "z {done} x y {done} z x y"),
      ("interleave \{ in order \{ {front} z } K }", "z K {done}"),
      ("during \{ x {front} z y } on alarm \{ H }", "x z alarm H {done} y"),
    ] {
      result = result_of(work, actions)
      [Mistake { fault: :premature(_, jumped), .. }] =
        result.mistakes else panic("`{actions}` in `{work}` has {result.mistakes}")
      written = procedure_of(work)
      expect jumped.map(step => written.name_of(step)).join(" ")
        == model.with_critical(model.actions_of(Set.of(order).keys()))
      expect result.is_pass == order.all(letter => letter is :a)
    }
  }
}

test "a mistake on another step doesn't count against a critical one" {
  for actions in ["B c d e", "B a c d e", "B c d e a", "a B e c d", "a B c d e B", "a B"] {
    expect result_of("a B c d e", actions).is_pass
  }

  expect result_of(`one of { A b } optional { C }`, "b").is_pass
}

test "a late step doesn't begin another round" {
  expect result_of(`repeat 1 or more { a B c d }`, "B a c d").is_pass
  expect result_of(`repeat 1 or more { a b c D }`, "b c a a D").is_pass
  expect not result_of(`repeat 1 or more { a b C }`, "b C a").is_pass
}

test "optional work that's never begun doesn't change the verdict on a step out of turn" (
  are_critical: [Bool; 4],
) {
  letters: List<Text> = ["a", "b", "c", "d"]
  names = List.filled_by(4, at => if are_critical[at] {
    letters[at].upper_ascii()
  } else {
    copy letters[at]
  })

  job = "{names.join(" ")} z"
  for from, moved in names {
    others = names[..from] + names[from + 1..]
    for to in 0..names.size {
      for times in 1..=2 {
        actions = "{others[..to].join(" ")} {"{moved} ".repeat(times)}{others[to..].join(" ")} z"
        for work in ["repeat 1 or more \{ {job} }", "{job} optional \{ {moved} x y K }"] {
          expect result_of(work, actions).is_pass == result_of(job, actions).is_pass
        }
      }
    }
  }
}

test "whoever begins a job fails without its critical step" (
  recipe: Recipe,
  order: [Letter; 6],
  at: u8,
) {
  others = model.source_of(model.shape_of(recipe))
  cut = Int(at) % 7
  actions = "{model.actions_of(order[..cut])} g {model.actions_of(order[cut..])}"
  job = `in order { g h i J }`
  for work in [
    "{others} optional \{ {job} } {others}",
    "one of \{ {job} {others} }",
    "interleave \{ {others} repeat 0 or more \{ {job} } }",
  ] {
    expect not result_of(work, actions).is_pass
  }
}

test "the rules hold wherever an interruption comes" (recipe: Recipe, afterward: Afterward) {
  shape = model.shape_of(recipe)
  work = model.interruptible_source(shape, afterward)
  orders = model.all_orders(4).filter(order => model.allows(shape, order))
  for order in orders.last_items(4) {
    for cut in 1..order.size {
      actions = model.interrupted(order, cut, afterward)
      expect result_of(work, actions.join(" ")).mistakes == []

      for at, forgotten in actions {
        if forgotten == "alarm" { continue }
        result = result_of(work, (actions[..at] + actions[at + 1..]).join(" "))

        // Leaving out an optional `a` isn't an omission, and then redoing it isn't called for.
        was_optional =
          forgotten == "a" and at <= cut and model.allows(shape, order[..at - 1] + order[at..])
        if afterward is :redo and was_optional {
          expect result.mistakes.size <= 1
        } else {
          expect result.mistakes is [] | [Mistake { fault: :missed(_), .. }]
        }

        expect result.is_pass == (forgotten != "I")
      }

      // Unless the block may already have been over, ignoring the alarm misses its critical step.
      if not model.allows(shape, order[..cut]) {
        expect not result_of(work, actions.join(" ").replace("h I j", "")).is_pass
      }
    }
  }
}

// A few correct attempts at `model.source_with_idle_call`, with and without an alarm.
fn some_correct_attempts(shape: model.Shape, afterward: Afterward, pick: u8) -> List<List<Text>> {
  orders = model.all_orders(3).filter(order => model.allows(shape, order))
  if orders.is_empty() { return [] }

  order = orders[Int(pick) % orders.size]
  model.correct_attempts(order, Int(pick) % (order.size + 1), afterward)
}

test "an event that interrupts nothing costs nothing, wherever it's answered or ignored" (
  recipe: Recipe,
  afterward: Afterward,
  pick: u8,
) {
  shape = model.shape_of(recipe)
  work = model.source_with_idle_call(shape, afterward)
  for actions in some_correct_attempts(shape, afterward, pick) {
    for at in 0..=actions.size {
      var asides: List<Text> = ["call", "call p Q r", "call S"]
      if at <= 1 or at >= actions.size - 1 { asides.extend(["alarm", "alarm h I j"]) }

      for aside in asides {
        result = result_of(work, inserting(actions, at, aside))
        expect result.mistakes == [] and result.score.lost == 0 and result.is_pass
      }
    }
  }
}

test "an interruption in the middle of an optional response excuses neither" (
  recipe: Recipe,
  afterward: Afterward,
  pick: u8,
) {
  shape = model.shape_of(recipe)
  work = model.source_with_idle_call(shape, afterward)
  [_, actions] = some_correct_attempts(shape, afterward, pick) else return

  // The call's response is finished once the alarm's is, with anything that it undid.
  alarm_at = actions.find("alarm") else panic("this attempt has an alarm")
  is_redone = afterward is :redo and actions[..alarm_at].has("a")
  last = if is_redone { "j a" } else { "j" }
  correct = actions.join(" ").replace("alarm h I {last}", "call p alarm h I {last} Q r")
  expect correct.contains("call") and result_of(work, correct).mistakes == []
  for left_out in ["Q", "Q r", "I", "h I j"] {
    expect not result_of(work, correct.replace(left_out, "")).is_pass
  }
}

test "a missed critical step fails, whatever event comes and however it's answered" (
  recipe: Recipe,
  afterward: Afterward,
  pick: u8,
  place: u8,
) {
  shape = model.shape_of(recipe)
  work = model.source_with_idle_call(shape, afterward)
  for correct in some_correct_attempts(shape, afterward, pick) {
    for critical in ["X", "D", "E", "I"].filter(name => correct.any(action => action == name)) {
      actions = correct.filter(action => action != critical)
      for aside in ["call", "call p", "call p Q r", "call S", "alarm", "alarm h j"] {
        at = Int(place) % (actions.size + 1)
        expect not result_of(work, inserting(actions, at, aside)).is_pass
      }
    }
  }
}

test "work that's repeated or late jumps a critical response or redo" (recipe: Recipe, pick: u8) {
  shape = model.shape_of(recipe)
  orders = model.all_orders(3).filter(order => model.allows(shape, order))
  if orders.is_empty() { return }

  order = model.actions_of(orders[Int(pick) % orders.size])
  block = "during \{ D f g {model.source_of(shape)} z } on alarm \{ h I j } then redo \{ D }"
  answer: List<Text> = ["h", "I", "j", "D"]
  for at in 0..=answer.size {
    // Step f is late where it was left out, and the others are repeated.
    for (start, step) in [("D g", "f"), ("D f g", "f"), ("D f g", "g")]
        + order.words().map(step => ("D f g", step)) {
      actions = "x {start} {order} alarm {inserting(answer, at, step)} z y"
      expect result_of("x {block} y", actions).is_pass == (at == answer.size)
    }

    // Work from before the block isn't suspended, but work after it is ahead of the response.
    round = "x D f g {order}"
    for (step, is_pass) in [("x", true), ("y", at == answer.size)] {
      actions = "{round} z y {round} alarm {inserting(answer, at, step)} z y"
      expect result_of("repeat 2 \{ x {block} y }", actions).is_pass == is_pass
    }
  }
}

test "after a restart, a step out of turn gets the verdict that it would have the first time" (
  recipe: Recipe,
  pick: u8,
) {
  shape = model.shape_of(recipe)
  orders = model.all_orders(3).filter(order => model.allows(shape, order))
  if orders.is_empty() { return }

  middle = model.with_critical(model.source_of(shape))
  work = "x during \{ d E f {middle} G i z } on alarm \{ h } then restart y"
  done = "d E f {model.with_critical(model.actions_of(orders[Int(pick) % orders.size]))} G i"
  steps = names_in(done)
  for at in 0..=steps.size {
    for step in Set.of(steps) {
      slipped = inserting(steps, at, step)
      expect result_of(work, "x {done} alarm h {slipped} z y").is_pass
        == result_of(work, "x {slipped} z y").is_pass
    }
  }
}

test "a late step fails ahead of a restarted block's critical step" {
  work = `during { A b c d } on alarm { h } then restart`
  result = result_of(work, "A c alarm h b A b c d")
  expect result.mistakes is [Mistake { fault: :late(_, _), .. }] and not result.is_pass
}

fn skips_and_strays(account: Account) -> Int {
  account.unfinished.size + account.entries.sum(entry => match entry {
    :taken(_, skipped) => skipped.size
    :stray(_, _) => 1
    :ignored(_) | :unknown(_) => 0
  })
}

test "whatever slips came first, an event interrupts a block until its last step, and not after" (
  recipe: Recipe,
  afterward: Afterward,
  slips: [Letter; 5],
) {
  middle = model.source_of(model.shape_of(recipe))
  work = "x during \{ g {middle} z } on alarm \{ h I j } {afterward.text} y"
  written = procedure_of(work)
  for size in 0..=slips.size {
    for start in ["x g", "x x g"] {
      done = "{start} {model.actions_of(slips[..size])}"
      expect not result_of(work, "{done} alarm z y").is_pass

      quiet = attempt_at(written, "{done} z y").account()
      for aside in ["alarm", "alarm h I j"] {
        account = attempt_at(written, "{done} z {aside} y").account()
        expect skips_and_strays(account) <= skips_and_strays(quiet)

        // A restart drops a long alternative that was begun, so the shortest reading may call the
        // last step premature.
        if afterward is :restart and account.entries.any(entry => entry is :taken(:event(_), _)) {
          continue
        }

        result = mark(account, 0)
        expect result.is_pass and result.score.lost == mark(quiet, 0).score.lost
      }
    }
  }
}

test "a block's last step ends it, however many readings are open" {
  parts = `interleave { `.repeat(9) + "a" + ` b c }`.repeat(9)
  work = "x during \{ g {parts} z } on alarm \{ h I j } y"
  expect result_of(work, "x g b a c a b z alarm y").is_pass
}

test "an event that comes again may be ignored, answered too, or begin its response anew" {
  work = `x during { a b } on alarm { h I j } during { c d } on alarm { k }`
  for aside in [
    "alarm alarm h I j",
    "alarm alarm h I j k",
    "alarm h alarm I j",
    "alarm h alarm h I j",
    "alarm h alarm h I j I j",
    "alarm h alarm h alarm h I j",
    "alarm h I alarm k",
    "alarm alarm h alarm h I j h I j",
  ] {
    expect result_of(work, "x {aside} a b c d").mistakes == []
  }

  expect result_of(work, "x alarm alarm k k k a b c d").mistakes
    is [Mistake { fault: :extra(_), .. }]
  expect result_of(work, "x alarm h I alarm a b c d").mistakes
    is [Mistake { fault: :missed(_), .. }]
  for aside in ["alarm h alarm", "alarm h alarm k", "alarm h alarm h j"] {
    expect not result_of(work, "x {aside} a b c d").is_pass
  }

  choice = `during { a b } on alarm { h one of { I J } } during { c d } on alarm { k }`
  expect result_of(choice, "alarm h alarm h J a b c d").mistakes == []
  expect not result_of(choice, "alarm h alarm k a b c d").is_pass
}

test "a critical step of an optional response isn't blamed on the block's first step" {
  work = `during { a b } on alarm { h I } on call { k } then redo { a }`
  expect not result_of(work, "alarm alarm h I h call k a alarm h I b").is_pass
}

test "an ignored event isn't handed to a block with an easier response" {
  work = `during { a optional { b } } on alarm during { c d } on alarm { h I j k }`
  expect not result_of(work, "a c alarm d").is_pass
  expect not result_of("x {work}", "a c alarm d").is_pass
}

test "a choice of critical steps is owed by whoever begins its job" {
  expect not result_of(`x optional { g h one of { I J } } y`, "x g y").is_pass
}

test "a choice of critical steps is owed by whoever ignores its event" {
  work = `during { a optional { b } } on alarm during { c d } on alarm { h one of { I J } k }`
  expect not result_of(work, "a c alarm d").is_pass
}

test "a choice of critical steps is made by a response that begins anew" {
  work = `during { a b } on alarm { h one of { I J } } during { c d } on alarm { k J }`
  expect result_of(work, "alarm h alarm k J a b c d").mistakes == []
}

// Whether the steps include the critical ones of some way to do the job, where b and c are
// critical.
fn is_safe(job: model.Shape, done: [Letter]) -> Bool { model.can_do_with(job, done + [:a]) }

test "whoever begins a job passes only with the critical steps of some way to do it" (
  recipe: Recipe,
) {
  job = model.shape_of(recipe)
  for work in [
    "x optional \{ g h i j {model.source_of(job)} } y",
    "x one of \{ y in order \{ g h i j {model.source_of(job)} } }",
  ] {
    for actions in ["x g y", "x y g"] { expect passes(work, actions) == is_safe(job, []) }

    for done in model.all_orders(2) {
      if passes(work, "x g {model.actions_of(done)} y") { expect is_safe(job, done) }
    }
  }
}

test "whoever is interrupted passes only with the critical steps of some way to respond" (
  recipe: Recipe,
) {
  shape = model.shape_of(recipe)
  for response in [shape, :block(:one_of, [shape, :letter(:c)])] {
    for other in ["k", "b", `one of { b c }`] {
      first = "during \{ p optional \{ q } } on alarm \{ {other} }"
      work = "{first} during \{ r s } on alarm \{ h i j {model.source_of(response)} }"
      for done in model.all_orders(1) {
        if passes(work, "p r alarm {model.actions_of(done)} s") { expect is_safe(response, done) }
      }
    }
  }
}

test "a response that begins anew excuses an earlier one by any of its ways" (recipe: Recipe) {
  response = model.shape_of(recipe)
  first = "during \{ p q } on alarm \{ h {model.source_of(response)} }"
  for order in model.all_orders(3).filter(order => model.allows(response, order)) {
    answer = "k {model.actions_of(order)}"
    expect passes(
      "{first} during \{ r s } on alarm \{ {answer} }",
      "alarm h alarm {answer} p q r s",
    )
  }
}

const haul_truck: Str = embed "../examples/haul-truck.procedure"
const alex: Str = embed "../examples/alex.actions"
const sam: Str = embed "../examples/sam.actions"

fn actions_in(log: Str) -> List<Text> {
  log.lines().filter(line => not line.starts_with("#")).map(line => copy line)
}

fn haul_truck_result(actions: [Text]) -> Result {
  written = parser.parse(haul_truck)
  assess_log(written, names_in(actions.join(" ")), written.pass_mark)
}

test "in the example, Alex passes, and Sam fails with a passing score" {
  expect haul_truck_result(actions_in(alex)).mistakes == []

  result = haul_truck_result(actions_in(sam))
  expect result.score.percent() == 79 and not result.is_pass
}

test "in the example, whoever forgets the tag and then shelters has only missed the tag" {
  correct = actions_in(alex).join(" ")
  actions_with = [" blast_siren take_shelter ", " blast_siren "].map(
    aside => correct.replace(" remove_tag ", aside)
  )
  sheltered = haul_truck_result(actions_with[..1])
  expect sheltered.mistakes is [Mistake { fault: :missed(_), .. }]
  expect sheltered.score.lost == 1 and sheltered.is_pass

  expect not haul_truck_result(actions_with[1..]).is_pass
}

test "in the example, whoever removes the tag and then works on the fan fails" {
  fan_job = "remove_guard check_belt refit_guard"
  others = actions_in(alex).filter(name => not fan_job.contains(name)).join(" ")
  result = haul_truck_result([others.replace("remove_tag", "remove_tag {fan_job}")])
  expect result.mistakes is [Mistake { fault: :premature(_, [_, _, _]), .. }]
  expect not result.is_pass
}

test "in the example, two slips don't make a siren after the tag comes off an interruption" {
  actions = actions_in(alex)
    .join(" ")
    .replace("check_hoses ", "")
    .replace(
      "check_coolant remove_tag",
      "check_coolant check_coolant remove_tag blast_siren take_shelter",
    )
  result = haul_truck_result([actions])
  expect result.mistakes.size == 2 and result.is_pass
}

const wheel_check: Str = embed "../examples/wheel-check.procedure"

test "in the wheel example, a siren has just the interrupted wheel begun again" {
  start = "isolate jack.rear check.rear lower.rear jack.front siren shelter isolate jack.front"
  end = "check.front lower.front jack.middle check.middle lower.middle remove_tag"
  expect assess(attempt_at(parser.parse(wheel_check), "{start} {end}"), 100).is_pass
}

test "in the example, forgetting any one step costs only that step" {
  written = parser.parse(haul_truck)
  actions = actions_in(alex)
  for at, name in actions {
    some(:step(step)) = written.action_named(name) else continue
    result = haul_truck_result(actions[..at] + actions[at + 1..])

    // Without the only cab test before it, the call interrupts nothing, and the attempt is correct.
    if actions.get(at + 1) == "radio_call" {
      expect result.mistakes == [] and result.is_pass
      continue
    }

    expect result.mistakes is [Mistake { fault: :missed(_), .. }]
    expect result.score.lost <= step.marks
    expect result.is_pass == not step.is_critical
  }
}
