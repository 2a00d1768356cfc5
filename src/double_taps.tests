import random
import ./event_model { draw_either }
import ./fixtures { assess_log, procedure_of }
import ./logs { names_in }
import ./model { Letter, Recipe }
import ./report

// The actions with the double taps in brackets, and then the steps that have a mistake.
fn taps_in(work: Str, actions: Str) -> Text {
  written = procedure_of(work)
  marked = mark(written, names_in(actions))
  var words = names_in(actions)
  for at in marked.taps { words[at] = "({words[at]})" }
  for mistake in marked.result.mistakes {
    words.push("!{written.name_of(mistake.fault.step() else panic("every action is known"))}")
  }

  words.join(" ")
}

test "an allowed order has no double taps" {
  expect taps_in(`repeat 4 { a } b`, "a a a a b") == "a a a a b"
  expect taps_in(`repeat 1 or more { a }`, "a a a") == "a a a"
  expect taps_in(`repeat 2 { any order { a B } }`, "a B B a") == "a B B a"
  expect taps_in(`during { a b } on alarm { A } then redo { a }`, "a alarm A a b")
    == "a alarm A a b"
  expect taps_in(`during { a b } on alarm { a } then restart`, "a alarm a a b") == "a alarm a a b"
}

test "a forgotten step is the only mistake, even if it leaves a step straight after itself" {
  expect taps_in(`repeat 4 { A }`, "A A A") == "A A A !A"
  expect taps_in(`repeat 2 { A b }`, "A A b") == "A A b !b"
}

test "a double tap in a perfect attempt is only taken for a forgotten step that's critical" {
  expect taps_in(`repeat 2 { a B }`, "a a B a B") == "a (a) B a B"
  expect taps_in(`repeat 1 or more { a b }`, "a a b") == "a (a) b"
  expect taps_in(`repeat 1 or more { a B }`, "a a B") == "a a B !B"
  expect taps_in(`a optional { a b } c`, "a a c") == "a (a) c"
  expect taps_in(`a optional { a B } c`, "a a c") == "a a c !B"
}

test "each repeat is judged apart from the other double taps" {
  work = `x repeat 1 or more { a B } repeat 1 or more { c d }`
  expect taps_in(work, "x x a a B a a B c c d") == "x (x) a a B a a B c (c) d !B !B"
  expect taps_in(`x repeat 3 { A b } y`, "x x A A A b y y") == "x (x) A A A b y (y) !b !b"
}

test "two double taps aren't work if only both together would show a missed critical step" {
  first = `in order { any order { C a } during { a d } on siren }`
  second = `during { a any order { a C } } on siren { h I } then redo { a }`
  work = "during \{ interleave \{ any order \{ {first} {second} } a } } on alarm \{ b h }"
  expect taps_in(work, "a a C a a C a d alarm alarm b b siren h h")
    == "a a C a a C a d alarm alarm b (b) siren h (h)"
}

test "beside another kind of mistake, a repeat that isn't among the next moves is a double tap" {
  expect taps_in(`x repeat 1 or more { a B }`, "x a a B x") == "x a (a) B x !x"
}

test "a run's double taps are those that the procedure has no room for" {
  expect taps_in(`repeat 4 { a } b`, "a a a a a a b b") == "a a a a (a) (a) b (b)"
  expect taps_in(`repeat 1 to 3 { a } b`, "a a b b") == "a a b (b)"
  expect taps_in(`repeat 2 { A b }`, "A A b b") == "A A b (b) !b"
}

test "later actions show which repeats were work" {
  work = `repeat 3 { any order { a B } }`
  expect taps_in(work, "a B B a B a B") == "a B (B) a B a B"
  expect taps_in(work, "a B B a a a B") == "a B B a a (a) B"
  expect taps_in(`repeat 2 { a } b optional { b c } d`, "a a b b d") == "a a b (b) d"
  expect taps_in(`repeat 2 { a } b optional { b C } d`, "a a b b d") == "a a b b d !C"
}

test "a repeat that's called for is still work after other mistakes, or before them" {
  expect taps_in(`b c repeat 3 { A } d e f`, "A A A f") == "A A A f !b !c !d !e"
  expect taps_in(`b c repeat 2 { any order { d E } } f`, "d E E d E f") == "d E (E) d E f !b !c"
}

test "a repeat only stands for a later turn if that leaves nothing wrong but missed steps" {
  expect taps_in(`a b A c`, "a a c") == "a (a) c !b !A"
  expect taps_in(`A b A c d`, "A A d") == "A A d !b !c"
  expect taps_in(`x A b A c d`, "A A d x") == "A (A) d x !b !A !c !x"
}

test "calling real repeats double taps doesn't hide a jumped critical step" {
  work = `any order { in order { F e } one of { repeat 3 { a } in order { b e } } `
    + `in order { repeat 3 { a } e F d } }`
  written = Procedure { ..procedure_of(work), pass_mark: 0 }
  names = names_in("a a a e F d a a a e F")
  expect mark_without(written, names, repeats_in(written, names)).result.is_pass
  expect mark(written, names) == Marked { result: assess_log(written, names) }
  expect not mark(written, names).result.is_pass
}

// Every log that deleting some of the repeats could leave.
fn cleanings_of(order: [Letter]) -> List<List<Letter>> {
  var cleanings: List<List<Letter>> = [[]]
  for at, letter in order {
    longer = cleanings.map(cleaning => cleaning + [letter])
    cleanings = if at > 0 and order[at - 1] == letter { cleanings + longer } else { longer }
  }

  cleanings
}

test "a log has no mistakes exactly if deleting repeats leaves an allowed order" (recipe: Recipe) {
  shape = model.shape_of(recipe)
  written = procedure_of(model.source_of(shape))
  for order in model.all_orders(4) {
    marked = mark(written, names_in(model.actions_of(order)))
    allowed = cleanings_of(order).filter(cleaning => model.allows(shape, cleaning))
    expect marked.result.mistakes.is_empty() == not allowed.is_empty()
    if allowed.map(cleaning => cleaning.size).max() is some(longest) {
      expect marked.taps.size == order.size - longest
    }
  }
}

// The actions with some of their steps entered two or three times.
fn with_taps(edit rng: random.Rng, actions: [Text]) -> List<Text> {
  var tapped = List<Text>()
  for name in actions {
    is_tapped = not event_model.events.has(name) and rng.below(4) == 0
    tapped.grow_by(if is_tapped { rng.between(2, 3) } else { 1 }, name)
  }

  tapped
}

// Whether the model allows the log with its double taps left out and its missed steps put in, and
// one of those is critical. The log then can't tell a double tap from a forgotten critical step.
fn looks_like_work(job: event_model.Job, names: [Text], marked: Marked) -> Bool {
  written = procedure_of(event_model.source_of(job))
  var mended = List<Text>()
  for at in 0..=names.size {
    for mistake in marked.result.mistakes.filter(each => each.at == at) {
      :missed(step) = mistake.fault else return false
      mended.push(written.name_of(step))
    }

    if at < names.size and not marked.taps.has(at) { mended.push(names[at]) }
  }

  not marked.result.critical_failures.is_empty() and event_model.allows(job, mended)
}

test "a correct attempt keeps its full marks, wherever the events and the taps come" (seed: u64) {
  var rng = random.new(seed)
  job = draw_either(edit rng)
  written = procedure_of(event_model.source_of(job))
  correct = event_model.draw_attempt(edit rng, job)
  result = assess_log(written, correct, written.pass_mark)
  expect mark(written, correct) == Marked { result }

  tapped = with_taps(edit rng, correct)
  marked = mark(written, tapped)
  expect marked.result == result
    or (looks_like_work(job, tapped, marked) and marked.ordinary_mistakes() == 0)
}

// What `follow` prints after each action.
fn advice_on(written: Procedure, names: [Text], looks_for_taps: Bool) -> List<Text> {
  var log = Versions.new(written.work, looks_for_taps), advice = List<Text>()
  for at in 0..names.size {
    log.add(written, names[..=at])
    best = log.best()
    advice.push(report.progress(written, names[..=at], best.attempt, true, best.has_tap_at(at)))
  }

  advice
}

test "a correct attempt gets the same advice, and a double tap never changes it" (seed: u64) {
  var rng = random.new(seed)
  job = draw_either(edit rng)
  written = procedure_of(event_model.source_of(job))
  correct = event_model.draw_attempt(edit rng, job)
  expect advice_on(written, correct, true) == advice_on(written, correct, false)

  slipped = event_model.with_slip(edit rng, correct)
  advice = advice_on(written, with_taps(edit rng, slipped), true)
  for at, said in advice {
    (remark, moves) = said.cut('\n')
    if remark.ends_with("double tap") { expect moves == advice[at - 1].cut('\n').1 }
  }
}

test "if no step may follow itself, any attempt is marked as if it had no taps" (seed: u64) {
  var rng = random.new(seed)
  written = procedure_of(
    `a during { B for each wheel { JACK check } optional { c D } e } on siren { h I } f`
  )
  var actions = names_in("a B JACK.1 check.1 JACK.2 check.2 siren h I JACK.3 check.3 c D e f")
  for _ in 0..rng.below(6) {
    name = actions.remove(rng.below(actions.size))
    for _ in 0..rng.below(3) { actions.insert(rng.below(actions.size + 1), name) }
  }

  actions.dedup()
  tapped = with_taps(edit rng, actions)
  clean = assess_log(written, actions, written.pass_mark)
  Marked { result, taps } = mark(written, tapped)
  expect taps.size == tapped.size - actions.size
  expect Result { ..result, mistakes: clean.mistakes } == clean
  expect result.mistakes.map(mistake => (mistake.fault.step(), tapped.get(mistake.at)))
    == clean.mistakes.map(mistake => (mistake.fault.step(), actions.get(mistake.at)))
}

test "one forgotten step stays the only mistake, with double taps or without" (seed: u64) {
  var rng = random.new(seed)
  job = draw_either(edit rng)
  written = procedure_of(event_model.source_of(job))
  var actions = event_model.draw_attempt(edit rng, job)
  if not actions.is_empty() { _ = actions.remove(rng.below(actions.size)) }
  result = assess_log(written, actions, written.pass_mark)
  if result.mistakes is not [Mistake { fault: :missed(_), .. }] { return }

  expect mark(written, actions).result.mistakes is [] | [Mistake { fault: :missed(_), .. }]

  tapped = with_taps(edit rng, actions)
  marked = mark(written, tapped)
  expect marked.result.mistakes is [] | [Mistake { fault: :missed(_), .. }]
    or looks_like_work(job, tapped, marked)
}

// Rounds in which forgetting a step often leaves another straight after itself.
fn draw_rounds(edit rng: random.Rng) -> (Text, List<Text>) {
  var work = "", actions = List<Text>()
  for bodies in [["a b", "a B", "A b", "A B", "a B c"], ["d e", "d E", "D e", "D E", "d d E"]] {
    (body, count) = (bodies[rng.below(bodies.size)], rng.between(2, 3))
    work.add("repeat {if rng.below(2) == 0 { "{count}" } else { "1 or more" }} \{ {body} } x ")
    actions.append(names_in("{"{body} ".repeat(count)}x"))
  }

  (work, actions)
}

test "whoever fails for one forgotten critical step also fails with the option" (seed: u64) {
  var rng = random.new(seed)
  (work, correct) = draw_rounds(edit rng)
  written = Procedure { ..procedure_of(work), pass_mark: 0 }
  for at in 0..correct.size {
    actions = correct[..at] + correct[at + 1..]
    if assess_log(written, actions).is_pass { continue }

    expect not mark(written, actions).result.is_pass

    // A double tap on a step that no round has makes no difference.
    expect not mark(written, actions + ["x"]).result.is_pass
  }
}

fn missed_critical(marked: Marked) -> Int {
  marked.result.mistakes.count(mistake => mistake.fault is :missed(step) and step.is_critical)
}

test "no double tap hides a missed critical step or adds an omission" (seed: u64) {
  var rng = random.new(seed)
  (work, correct) = draw_rounds(edit rng)
  var actions = correct
  for _ in 0..rng.between(1, 3) { _ = actions.remove(rng.below(actions.size)) }
  if rng.below(2) == 0 { actions = with_taps(edit rng, actions) }

  written = procedure_of(work)
  marked = mark(written, actions)
  for tap in marked.taps {
    counted = mark_without(written, actions, marked.taps.filter(other => other != tap))
    if counted.result.mistakes.all(mistake => mistake.fault is :missed(_))
        and (counted.result.mistakes.size < marked.result.mistakes.size
          or missed_critical(counted) > missed_critical(marked)) {
      panic("action {tap + 1} of `{actions.join(" ")}` is work in `{work}`")
    }
  }
}
