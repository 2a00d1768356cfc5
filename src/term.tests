import ./fixtures { procedure_of }
import ./model { Letter, Recipe }
import ./procedure { Procedure }

fn after_letter(written: Procedure, rest: Term, letter: Letter) -> List<Term> {
  rest.after(written.action_named(letter.name) else return [])
}

fn rests_after(written: Procedure, order: [Letter]) -> List<Term> {
  var rests: List<Term> = [written.work]
  for letter in order {
    rests = Set.of(rests.flat_map(rest => after_letter(written, rest, letter))).keys()
  }

  rests
}

test "rewriting accepts exactly the orders that the model allows" (recipe: Recipe) {
  shape = model.shape_of(recipe)
  written = procedure_of(model.source_of(shape))
  for order in model.all_orders(4) {
    expect rests_after(written, order).any(rest => rest.can_end()) == model.allows(shape, order)
  }
}

test "the next steps are exactly those that rewriting accepts" (recipe: Recipe) {
  written = procedure_of(model.source_of(model.shape_of(recipe)))
  steps = written.work.steps()
  for order in model.all_orders(3) {
    for rest in rests_after(written, order) {
      expect rest.next_steps()
        == Set.of(steps.filter(step => not rest.after(:step(step)).is_empty()))
      expect rest.next_steps().is_empty() == (rest is :done)
    }
  }
}

test "a step that two alternatives begin with leaves both open" {
  written = procedure_of(`one of { in order { a b } in order { a c } }`)
  expect rests_after(written, [:a]) == [:step(Step { id: 1 }), :step(Step { id: 2 })]
}

fn letters_of(written: Procedure, steps: [Step]) -> List<Letter> {
  steps.map(step => Letter.from_name(written.name_of(step)) else panic("not a letter"))
}

test "filling in the skipped steps gives an order that the model allows" (recipe: Recipe) {
  shape = model.shape_of(recipe)
  written = procedure_of(model.source_of(shape))
  for step in written.work.steps() {
    ways = written.work.ways_to(:step(step))
    expect not ways.is_empty()
    for way in ways {
      order = letters_of(written, way.skipped + [step] + way.rest.shortest_finish())
      if order.size <= 8 { expect model.allows(shape, order) }  // The model takes too long on more.
    }
  }
}

test "no allowed order is shorter than the shortest finish" (recipe: Recipe) {
  shape = model.shape_of(recipe)
  shortest = procedure_of(model.source_of(shape)).work.shortest_finish()
  for order in model.all_orders(4) {
    if order.size < shortest.size { expect not model.allows(shape, order) }
  }
}

test "a way leaves the other interleaved parts open" {
  written = procedure_of(`interleave { in order { a b } c }`)
  [a, b, c] = written.work.steps() else panic("three steps")
  expect written.work.ways_to(:step(b)) == [Way { skipped: [a], rest: :step(c) }]
}

test "a choice that was never made is finished without a critical step, if that's no longer" {
  written = procedure_of(`one of { A b }`)
  expect written.work.shortest_finish().map(step => written.name_of(step)) == ["b"]
}
