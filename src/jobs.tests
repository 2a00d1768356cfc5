import random { Rng }
import ./fixtures { passes, result_of }
import ./logs { names_in }
import ./model { Letter, Recipe, Shape }

// Repeats, moves or drops a few steps in a row.
fn slip(edit rng: Rng, edit actions: List<Text>) {
  from = rng.below(actions.size)
  steps = copy actions[from..].first_items(rng.between(1, 4))
  kind = rng.below(4)
  if kind < 2 and steps.size < actions.size { actions.remove_range(from, from + steps.size) }
  if kind == 0 { return }

  to = rng.below(actions.size + 1)
  actions.replace_range(to, to, steps)
}

// Whether each g is followed by the critical steps of some way to do the job, before any y or z.
// Unless there are rounds, that can't be so once either has been done.
fn is_safe(job: Shape, actions: [Text], has_rounds: Bool) -> Bool {
  every at in 0..actions.size {
    from = if has_rounds { at } else { 0 }
    end = from + (actions[from..].find_where(name => name is "y" | "z") else actions.size - from)
    done = actions[at..max(at, end)].filter_map(name => Letter.from_name(name))
    actions[at] != "g" or model.can_do_with(job, done + [:a])
  }
}

test "whoever begins an optional job passes only with its critical steps, before moving on" (
  recipe: Recipe,
  seed: u64,
) {
  var rng = random.new(seed)
  job = model.shape_of(recipe)
  order = rng.choice(model.all_orders(4).filter(order => model.allows(job, order))) else return
  optional = "optional \{ g h {model.source_of(job)} }"
  rounds: List<Text> = ["x g h {model.actions_of(order)} y z", "x y z"]
  for (work, count) in [
    ("x {optional} y z", 1),
    ("during \{ x optional \{ {optional} } y } on alarm \{ k } z", 1),
    ("interleave \{ in order \{ x {optional} y } repeat 0 or more \{ k } } z", 1),
    ("repeat 3 \{ x {optional} y z }", 3),
  ] {
    for _ in 0..6 {
      var actions = names_in(List.filled_by(count, _ => copy rounds[rng.below(2)]).join(" "))
      if rng.below(2) == 0 { actions.insert(rng.below(actions.size + 1), "g") }
      for _ in 0..rng.below(3) { slip(edit rng, edit actions) }

      if not is_safe(job, actions, count > 1) and passes(work, actions.join(" ")) {
        panic("`{actions.join(" ")}` passes `{work}`")
      }
    }
  }
}

test "an optional job may be done again in its place, in any round" (recipe: Recipe) {
  job = model.shape_of(recipe)
  source = model.source_of(job)
  has_room = ["optional", "or more", " to ", "one of"].any(block => source.contains(block))
  round = "x optional \{ g {source} K } y"
  for order in model.all_orders(3).filter(order => model.allows(job, order)).last_items(3) {
    done = "g {model.actions_of(order)} K"
    for again in [done, "K"] {
      // A job with room for more work takes some of the second time in the first.
      if again == done and has_room { continue }

      expect passes(round, "x {done} {again} y")
      expect passes("repeat 3 \{ {round} z }", "x y z x {done} {again} y z x {done} y z")
    }
  }
}

test "a job's critical steps are too late once later work has been done" {
  work = `x optional { g h i J } y z`
  for actions in ["x g y J z", "x y z g h i J", "x g h i J g y J z", "x g h i J y z g J"] {
    expect not passes(work, actions)
  }

  for actions in ["x g J y z", "x g h i J h y z", "x g h i J y z h", "g x g h i J y z"] {
    expect passes(work, actions)
  }

  expect not passes(`x optional { g J } y`, "x J g y")
  expect not passes(`repeat 0 to 2 { g h J } y z`, "g h J g h J g y z")
  expect not passes(`any order { optional { g h J } k } y`, "g h J g k J y")
  expect passes(`interleave { optional { g h J } k } y`, "g h J g k J y")
}

test "later work is too early for a job, even where it's read as a stray" {
  work = `x optional { g h interleave { one of { a interleave { a a a } c } b c } } y z`
  expect not passes(work, "x g h c b a y g c b a y")
}

test "steps that may come in any order aren't later than each other" {
  work = `x optional { any order { a b } J } y`
  expect passes(work, "x b a J b a J y") and passes(work, "x b a a J y")
  expect not passes(work, "x b a J a y") and not passes(work, "x y a J")
  expect passes(`optional { repeat 2 { J } } y`, "J J J y")
}

test "an inner job has its own later work" {
  work = `optional { optional { g J } h } y`
  expect passes(work, "g J g J h y") and not passes(work, "g J g h J y")
}

test "a step that's in several places stands for its last turn" {
  twice = `optional { g h i J } x y optional { g h i J } z`
  expect not passes(twice, "g h i J g x y g h i J z")
  expect passes(twice, "g h i J x y g J z") and not passes(twice, "x y z g J")

  plain = `optional { g h J } g y z`
  expect passes(plain, "g g y z") and passes(plain, "g h J g y g z")

  around = `k optional { g h J } k y`
  expect passes(around, "k k g h J g J k y") and not passes(around, "k g h J g k J y")
}

test "each round's job has to be finished in that round" {
  work = `repeat 2 { x optional { g h J } y z }`
  expect not passes(work, "x y z x g y h J y z") and not passes(work, "x y z x y g h J y z")
  expect not passes(`repeat 2 { x optional { g h J } }`, "x g h J g x g h J")

  // These belong to the round before, or are early for the next.
  expect passes(`repeat 2 { optional { g h J } y }`, "y y g h J y")
  expect passes(`repeat 2 { optional { g h J } y }`, "y y g h J g J y")
  expect passes(work, "x y z g x h J y z")
}

test "an interruption isn't moving on from a job, and a restart puts the job ahead again" {
  redone = `repeat 2 { during { D optional { g h J } y z } on alarm { k } then redo { D } }`
  expect passes(redone, "D g h J g alarm k D J y z D y z")
  expect not passes(redone, "D y alarm k D g J z D y z")

  restarted = `during { x optional { g h J } y z } on alarm then restart`
  expect passes(restarted, "x g h J y alarm g x g h J y z")
}

test "a job that's being redone isn't too late, but still needs its critical steps" {
  work = `during { optional { g h J } y z } on alarm { k } then redo { g h J }`
  expect passes(work, "g h J y alarm k g g h J z")
  expect not passes(work, "g h J y alarm k g h J g z")
}

test "a response isn't an optional job" {
  expect passes(`during { x y } on alarm { optional { g J } } z`, "x alarm g J g y z")
  expect passes(`x during { y z } on alarm { g J }`, "x alarm g J g y z")
}

test "a job that's begun after later work is too late, even if its steps came before that too" {
  work = `x optional { g h i J } y`
  expect not passes(work, "x g J y g h i J y") and not passes(work, "g J y x g h i J y")
  expect passes(work, "x g J y h i J y")
}

// Three jobs that share their critical step K, and each one's steps. Job 1 is reached by check.1.
// Rounds give the jobs the same names, and copies give each its own first two steps.
fn draw_three_jobs(edit rng: Rng) -> (Text, List<List<Text>>) {
  is_listed = rng.below(2) == 0
  (reach, own) = if is_listed { ("check", "jack wipe") } else { ("r", "g h") }
  job = "in order \{ {own} i j k K }"
  body = if rng.below(2) == 0 { "optional \{ {job} }" } else { "one of \{ {job} l }" }
  heads: List<Str> = if is_listed {
    ["for each wheel", "for each wheel in order"]
  } else {
    ["repeat 3", "repeat 1 or more"]
  }

  steps = List.filled_by(3, at => {
    named =
      names_in("{reach} {own}").map(name => if is_listed { "{name}.{at + 1}" } else { copy name })
    named + names_in("i j k K")
  })

  ("x {heads[rng.below(2)]} \{ {reach} {body} } y", steps)
}

test "each job that's begun needs a critical step of its own" (seed: u64) {
  var rng = random.new(seed)
  (work, jobs) = draw_three_jobs(edit rng)
  var actions = List<Text>(), is_each_finished = true
  for at, steps in jobs {
    // In rounds, a later step that has had a turn looks like repeated work, so it begins no job.
    opener = if at == 0 or steps[0] != "r" { rng.between(1, 2) } else { 1 }
    match rng.below(4) {
      0 => actions.extend(steps)
      1 => actions.extend([steps[0], steps[opener], "K"])
      2 => {
        actions.extend([steps[0], steps[opener]])
        is_each_finished = false
      }
      else =>
        actions.extend(steps[..1] + (if work.contains("one of") { ["l"] } else { List<Text>() }))
    }
  }

  if passes(work, "x {actions.join(" ")} y") != is_each_finished {
    panic("`x {actions.join(" ")} y` has the wrong verdict in `{work}`")
  }
}

test "a step that's only early or late for a job that gets done owes nothing more" (seed: u64) {
  var rng = random.new(seed)
  (work, jobs) = draw_three_jobs(edit rng)
  at = rng.below(3)
  var steps = jobs[at]
  moved = steps.remove(rng.between(2, 5))
  steps.insert(rng.below(steps.size + 1), moved)
  actions = (jobs[..at] + [steps] + jobs[at + 1..]).flat_map(each => each).join(" ")
  result = result_of(work, "x {actions} y")
  expect not result.mistakes.any(mistake => mistake.fault is :neglected(_))
}

test "a critical step counts for one job, however the jobs are arranged" {
  (first, second) = (`optional { g h i j K }`, `optional { p q r s K }`)
  for work in [
    "{first} {second}",
    "interleave \{ {first} {second} }",
    "any order \{ {first} {second} }",
  ] {
    for actions in ["g p q r s K", "p q r s K h", "h q K"] { expect not passes(work, actions) }
    for actions in ["g K p q r s K", "h K q K"] { expect passes(work, actions) }
  }

  // Nor does the work's own step count, or another job's that's done twice, or a response's.
  expect not passes("{first} K", "g K") and passes("{first} K", "g K K")
  expect not passes("{first} x {second}", "h x p q r s K K")
  expect not passes(`x during { y K } on alarm { h i j K }`, "x alarm h y K")
}

test "a job with a critical step in several turns needs them all" {
  work = `x optional { g h i j k l m repeat 2 { K } } y`
  expect not passes(work, "x g K y") and not passes(work, "x K y") and passes(work, "x g K K y")

  // Once it has been done, one more round only needs one.
  expect passes(`optional { repeat 2 { g K } } y`, "g K g K g K y")
}

test "a critical step isn't lost to a shorter job that the trainee never took on" {
  expect passes(`one of { K in order { g h i j K } }`, "g K")
  expect passes(`repeat 1 or more { one of { K in order { K g } } } y`, "K y g")
  expect passes(`optional { g h i j K } optional { p K }`, "g K")
  expect not passes(`optional { g h i j K } optional { p K }`, "g p K")
  expect not passes(`one of { in order { p K } in order { g h i j K } }`, "g p K")
}

test "a further round's critical step isn't lost to a repeat at the end of the round before" {
  for rounds in ["0 or more", "1 or more"] {
    work = "repeat {rounds} \{ g h i j repeat 1 or more \{ p K } } y"
    expect passes(work, "g h i j p K g p K y") and passes(work, "g h i j p K g p K g p K y")
    expect not passes(work, "g h i j p K p K g y") and not passes(work, "g h i j p K g p K g y")
  }
}

test "a critical step that one job waits for may begin a job inside it" {
  work = `optional { g h i j one of { K in order { L p q r M } } } y`
  expect passes(work, "g L M y") and not passes(work, "g L K y")
}

test "a step may be early for a job that's done some rounds later" {
  expect passes(`repeat 3 { x y optional { g h J } }`, "g x y x y h J x y")
}

test "a step may be early for a repeat's first round, after a restart or in an outer round" {
  (work, whole) = ("d e repeat 0 or more \{ g K } f", "d e g K f")
  for (around, between) in [
    ("repeat 2 \{ {work} z }", "z"),
    ("during \{ {work} z } on alarm \{ h } then restart", "alarm h"),
  ] {
    expect passes(around, "{whole} {between} d g e g K f z")
    expect not passes(around, "{whole} {between} d g e f z")
  }
}

test "a job that a restart cut short is made good afterward, even if strays begin it both times" {
  work = `during { optional { optional { g i j } d e K } z } on alarm { h } then restart`
  expect passes(work, "g d alarm h g d e K z") and not passes(work, "g d alarm h g z")
}

test "where the order is free, a job passes exactly if its critical steps were done" (seed: u64) {
  var rng = random.new(seed)
  steps = names_in("K L g h i j k l m n")
  free = "{if rng.below(2) == 0 { "any order" } else { "interleave" }} \{ {steps.join(" ")} }"
  done = rng.sample(steps, rng.between(1, 3)) + rng.sample(steps[..2], rng.below(3))
  var actions = Set.of(done).keys()
  rng.shuffle(edit actions)
  (some_steps, all_steps) = (actions.join(" "), steps.join(" "))
  for (work, log) in [
    ("x optional \{ {free} } y", "x {some_steps} y"),
    ("x optional \{ p q {free} } y", "x q {some_steps} y"),
    ("x one of \{ z {free} } y", "x {some_steps} y"),
    ("x repeat 1 or more \{ {free} } y", "x {all_steps} {some_steps} y"),
    ("repeat 2 \{ x optional \{ {free} } y }", "x {all_steps} y x {some_steps} y"),
    ("x optional \{ {free} } y optional \{ {free} }", "x {some_steps} y {all_steps}"),
    ("x during \{ y z } on alarm \{ {free} }", "x alarm {some_steps} y z"),
  ] {
    if passes(work, log) != (actions.has("K") and actions.has("L")) {
      panic("`{log}` has the wrong verdict in `{work}`")
    }
  }
}

test "a critical step that comes first is only for the job or the round that it's in" {
  rounds = `repeat 1 or more { any order { K g h i j } }`
  expect passes(rounds, "K g h i j K g") and passes(rounds, "g h i j K K g")
  expect not passes(rounds, "K g h i j g") and not passes(rounds, "K K g h i j g")

  both = `x optional { any order { K g h i j } } y optional { any order { K p q r s } }`
  expect passes(both, "x K g y K p") and passes(both, "K x g y")
  for actions in ["x K g y p", "x g y K p", "x g y p K", "x K y p"] {
    expect not passes(both, actions)
  }
}
