// The proofs rest on the definitions in orders.stet, so those are compared with the model too.
import ./fixtures { procedure_of }
import ./model { Letter, Recipe }
import ./procedure { Procedure }

fn steps_named(written: Procedure, names: Str) -> List<Step> {
  names.words().filter_map(name => if written.action_named(name) is some(:step(step)) {
    some(step)
  } else {
    none
  })
}

test "the claims allow the same orders as the model" (recipe: Recipe) {
  shape = model.shape_of(recipe)
  written = procedure_of("{model.source_of(shape)} optional \{ x a b c }")
  for order in model.all_orders(3) {
    steps = steps_named(written, model.actions_of(order))
    is_allowed = model.allows(shape, order)
    claim allows(:exact, written.work, steps) == is_allowed
    claim allows(:all_steps, written.work, steps) == is_allowed
    expect steps.size == order.size
  }
}

test "the critical lens sees just the critical steps, in their order" {
  written =
    procedure_of(`A b during { repeat 2 { C d } } on alarm { H } one of { E F } optional { G }`)
  for (names, is_allowed) in [
    ("A C C E", true),
    ("A C C F G", true),
    ("A C E", false),
    ("C A C E", false),
    ("A C C", false),
    ("A b C C E", false),
  ] {
    order = steps_named(written, names)
    claim allows(:critical_steps, written.work, order) == is_allowed
  }

  needed = steps_named(written, "A b C d")
  steps = written.work.steps()
  claim every step in steps { needs(written.work, step) == needed.has(step) }
}
