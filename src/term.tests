import ./fixtures { procedure_of }
import ./model { Letter, Recipe }
import ./procedure { Procedure }

fn after_letter(written: Procedure, rest: Term, letter: Letter) -> List<Term> {
  rest.after(written.step_named(letter.name) else return [])
}

fn rests_after(written: Procedure, order: [Letter]) -> List<Term> {
  var rests: List<Term> = [written.work]
  for letter in order {
    rests = Set.of(rests.flat_map(rest => after_letter(written, rest, letter))).keys()
  }

  rests
}

test "rewriting accepts exactly the orders that the model allows" (recipe: Recipe) {
  shape = model.shape_of(recipe)
  written = procedure_of(model.source_of(shape))
  for order in model.all_orders(4) {
    expect rests_after(written, order).any(rest => rest.can_end()) == model.allows(shape, order)
  }
}

test "the next steps are exactly those that rewriting accepts" (recipe: Recipe) {
  written = procedure_of(model.source_of(model.shape_of(recipe)))
  steps = Letter.all.filter_map(letter => written.step_named(letter.name))
  for order in model.all_orders(3) {
    for rest in rests_after(written, order) {
      expect rest.next_steps() == Set.of(steps.filter(step => not rest.after(step).is_empty()))
      expect rest.next_steps().is_empty() == (rest is :done)
    }
  }
}

test "a step that two alternatives begin with leaves both open" {
  written = procedure_of(`one of { in order { a b } in order { a c } }`)
  expect rests_after(written, [:a]) == [:step(Step { id: 1 }), :step(Step { id: 2 })]
}
