import ./model { Letter, Recipe, Shape }

fn step_of(letter: Letter) -> Step { Step { id: Int(letter) } }

fn term_of(shape: Shape) -> Term {
  match shape {
    :letter(letter) => :step(step_of(letter))
    :block(:in_order, parts) => in_order(parts.map(term_of))
    :block(:one_of, parts) => one_of(parts.map(term_of))
    :block(:any_order, parts) => any_order(parts.map(term_of))
    :block(:interleave, parts) => interleave(parts.map(term_of))
    :repeat(times, body) => repeat(term_of(body), Rounds { least: times.least, most: times.most })
  }
}

fn rests_after(whole: Term, order: [Letter]) -> List<Term> {
  var rests: List<Term> = [whole]
  for letter in order {
    rests = Set.of(rests.flat_map(rest => rest.after(step_of(letter)))).keys()
  }

  rests
}

test "rewriting accepts exactly the orders that the model allows" (recipe: Recipe) {
  shape = model.shape_of(recipe)
  whole = term_of(shape)
  for order in model.all_orders(4) {
    expect rests_after(whole, order).any(rest => rest.can_end()) == model.allows(shape, order)
  }
}

test "the next steps are exactly those that rewriting accepts" (recipe: Recipe) {
  whole = term_of(model.shape_of(recipe))
  for order in model.all_orders(3) {
    for rest in rests_after(whole, order) {
      step = Letter.all.map(step_of)
      expect rest.next_steps() == Set.of(step.filter(next => not rest.after(next).is_empty()))
      expect rest.next_steps().is_empty() == (rest is :done)
    }
  }
}

test "a step that two alternatives begin with leaves both open" {
  [a, b, c] = Letter.all.map(letter => Term.step(step_of(letter))) else panic("three letters")
  expect one_of([in_order([a, b]), in_order([a, c])]).after(step_of(:a)) == [b, c]
}
