import random { Rng }
import ./fixtures { attempt_at, procedure_of }
import ./marking
import ./model { Letter, Recipe, Shape }

// The pass mark is 0, so only a critical step can fail the attempt. Steps b and c are critical.
fn passes(work: Str, actions: Str) -> Bool {
  written = procedure_of(model.with_critical(work))
  marking.assess(attempt_at(written, model.with_critical(actions)), 0).is_pass
}

fn words_of(text: Str) -> List<Text> { text.words().map(word => copy word) }

// Repeats, moves or drops a few steps in a row.
fn slip(edit rng: Rng, edit actions: List<Text>) {
  from = rng.below(actions.size)
  steps = copy actions[from..].first_items(rng.between(1, 4))
  kind = rng.below(4)
  if kind < 2 and steps.size < actions.size { actions.remove_range(from, from + steps.size) }
  if kind == 0 { return }

  to = rng.below(actions.size + 1)
  actions.replace_range(to, to, steps)
}

// Whether each g is followed by the critical steps of some way to do the job, before any y or z.
// Unless there are rounds, that can't be so once either has been done.
fn is_safe(job: Shape, actions: [Text], has_rounds: Bool) -> Bool {
  every at in 0..actions.size {
    from = if has_rounds { at } else { 0 }
    end = from + (actions[from..].find_where(name => name is "y" | "z") else actions.size - from)
    done = actions[at..max(at, end)].filter_map(name => Letter.from_name(name))
    actions[at] != "g" or model.can_do_with(job, done + [:a])
  }
}

test "whoever begins an optional job passes only with its critical steps, before moving on" (
  recipe: Recipe,
  seed: u64,
) {
  var rng = random.new(seed)
  job = model.shape_of(recipe)
  order = rng.choice(model.all_orders(4).filter(order => model.allows(job, order))) else return
  optional = "optional \{ g h {model.source_of(job)} }"
  rounds: List<Text> = ["x g h {model.actions_of(order)} y z", "x y z"]
  for (work, count) in [
    ("x {optional} y z", 1),
    ("during \{ x optional \{ {optional} } y } on alarm \{ k } z", 1),
    ("interleave \{ in order \{ x {optional} y } repeat 0 or more \{ k } } z", 1),
    ("repeat 3 \{ x {optional} y z }", 3),
  ] {
    for _ in 0..6 {
      var actions = words_of(List.filled_by(count, _ => copy rounds[rng.below(2)]).join(" "))
      if rng.below(2) == 0 { actions.insert(rng.below(actions.size + 1), "g") }
      for _ in 0..rng.below(3) { slip(edit rng, edit actions) }

      if not is_safe(job, actions, count > 1) and passes(work, actions.join(" ")) {
        panic("`{actions.join(" ")}` passes `{work}`")
      }
    }
  }
}

test "an optional job may be done again in its place, in any round" (recipe: Recipe) {
  job = model.shape_of(recipe)
  source = model.source_of(job)
  has_room = ["optional", "or more", " to ", "one of"].any(block => source.contains(block))
  round = "x optional \{ g {source} K } y"
  for order in model.all_orders(3).filter(order => model.allows(job, order)).last_items(3) {
    done = "g {model.actions_of(order)} K"
    for again in [done, "K"] {
      // A job with room for more work takes some of the second time in the first.
      if again == done and has_room { continue }

      expect passes(round, "x {done} {again} y")
      expect passes("repeat 3 \{ {round} z }", "x y z x {done} {again} y z x {done} y z")
    }
  }
}
